// What the herbarium shows of its sheets.
import test_tabs { BrowserTab, TestColor, css }
import ./specimens { sheet_after }
import ./tabs { open_herbarium }

with test_tabs

// The canvas is clear where the paper shows.
fn is_green(seen: TestColor) -> Bool { seen.a > 100 and seen.g > max(seen.r, seen.b) + 40 }

fn is_pink(seen: TestColor) -> Bool {
  seen.a > 100 and seen.r > seen.b + 40 and seen.b > seen.g + 30
}

// Every pixel of a level line, which is `down` of the way down a canvas.
fn row_of(tab: BrowserTab, canvas: Str, down: F64) -> List<TestColor> {
  box = tab.bounding_box(css(canvas))
  List.filled_by(
    box.width.to_int_clamped(0, 2000),
    x => tab.color_at(css(canvas), F64(x), box.height * down),
  )
}

test "each card has a small picture of its own sheet" {
  set_time_limit(240s)
  tab = open_herbarium([sheet_after(60), sheet_after(9)])
  (young, grown) =
    (row_of(tab, "li:first-of-type canvas", 0.4), row_of(tab, "li:last-of-type canvas", 0.4))
  expect young.any(is_green) and not young.any(is_pink) and grown.any(is_pink)
}
