// Where the plants' tags go along the top of the bed, in pixels from its left side.

const icon_width = 22
const full_width = 134

// A tag keeps this far from a stem, if it can.
const gap = 16

// A window that's no wider than this shows only the tags' icons.
const widest_phone = 720

const most_pixels = 100_000
pub type Pixels = Int where 0 <= it <= most_pixels

pub fn to_pixels(length: F32) -> Pixels { length.round().to_int_clamped(0, most_pixels) }

pub data Slot { left: Int, has_words: Bool }

pub fn Slot.width(self) -> Int {
  if @has_words { full_width } else { icon_width }
}

pub spec fn Slot.covers(self, x: Int) -> Bool { @left <= x <= @left + @width() }

// A slot for each stem, given those from left to right.
pub fn arrange(stems: [Pixels], width: Pixels) -> List<Slot> {
  claim result.size == stems.size

  // No tag hides another, and all are in the window unless it's too narrow even for their icons.
  claim every k in 1..result.size { result[k - 1].left + result[k - 1].width() <= result[k].left }
  claim if stems.size * icon_width <= width {
    every slot in result { 0 <= slot.left <= width - slot.width() }
  }

  var slots = List<Slot>(), start = 0
  for k, stem in stems {
    invariant if stems.size * icon_width <= width {
      0 <= start <= width - (stems.size - k) * icon_width
        and every placed in slots { 0 <= placed.left <= width - placed.width() }
    }

    // It stops short of the next stem, and leaves room for the icons that are still to come.
    end = width - (stems.size - 1 - k) * icon_width
    var slot = slot_by(stem, start, min(stems.get(k + 1) else end, end), width > widest_phone)
    slot.left = max(min(slot.left, end - slot.width()), start)
    start = slot.left + slot.width()
    slots.push(slot)
  }

  slots
}

// The best place for a tag that has the room from `start` to `end`. The last resort is on its stem.
fn slot_by(stem: Pixels, start: Int, end: Int, allows_words: Bool) -> Slot {
  if allows_words {
    for left in [stem + gap, stem - gap - full_width] {
      if start <= left and left + full_width <= end { return Slot { left, has_words: true } }
    }
  }

  is_beside = stem + gap + icon_width <= end
  Slot { left: if is_beside { stem + gap } else { stem - icon_width / 2 }, has_words: false }
}

expect arrange([100, 900], 1000)
  == [Slot { left: 116, has_words: true }, Slot { left: 750, has_words: true }]

expect arrange([100, 110, 160], 400).map(slot => slot.left) == [89, 126, 176]
