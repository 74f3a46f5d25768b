// Helpers for checking where things are in the window.
import test_tabs { BoundingBox }

pub fn middle_of(box: BoundingBox) -> (F64, F64) {
  (box.x + box.width / 2.0, box.y + box.height / 2.0)
}

// A layout's sums can be out by a fraction of a pixel.
pub fn is_within(box: BoundingBox, frame: BoundingBox) -> Bool {
  -0.5 <= box.x - frame.x <= frame.width - box.width + 0.5
    and -0.5 <= box.y - frame.y <= frame.height - box.height + 0.5
}

pub fn expect_in_window_and_apart(boxes: [BoundingBox], width: Int, height: Int) {
  for k, box in boxes {
    expect 0.0 <= box.x <= F64(width) - box.width and 0.0 <= box.y <= F64(height) - box.height
    expect boxes[..k].filter(other => other.overlaps(box)) == []
  }
}
