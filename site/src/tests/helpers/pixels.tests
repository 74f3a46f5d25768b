// Helpers for looking at the bed's picture. Places are in millimeters, as `on_canvas` takes them.
import test_tabs { BrowserTab, TestColor, css, wait }
import ./tabs { on_canvas }

pub fn redraw(tab: BrowserTab) {
  tab.set_gpu_drawing(true)
  wait(200ms)
}

pub fn let_grow(tab: BrowserTab, time: Duration) {
  tab.set_gpu_drawing(false)
  wait(time)
}

pub fn color(tab: BrowserTab, x: Int, y: Int) -> TestColor {
  (across, down) = on_canvas(tab, x, y)
  tab.color_at(css("canvas"), across, down)
}

// Every pixel along a level line.
pub fn colors(tab: BrowserTab, left: Int, right: Int, y: Int) -> List<TestColor> {
  (start, down) = on_canvas(tab, left, y)
  count = (on_canvas(tab, right, y).0 - start).to_int_clamped(1, 400)
  List.filled_by(count, k => tab.color_at(css("canvas"), start + F64(k), down))
}

// A few lines across the square round a place, for finding small things.
pub fn colors_near(tab: BrowserTab, x: Int, y: Int, reach: Int = 24) -> List<TestColor> {
  [-3, -2, -1, 0, 1, 2, 3].flat_map(k => colors(tab, x - reach, x + reach, y + k * reach / 3))
}

// Every pixel of a rectangle, in rows that are `gap` millimeters apart.
pub fn colors_in(
  tab: BrowserTab,
  left: Int,
  right: Int,
  top: Int,
  bottom: Int,
  gap: Int = 2,
) -> List<TestColor> {
  List
    .filled_by((bottom - top) / gap, k => top + k * gap)
    .flat_map(y => colors(tab, left, right, y))
}

pub fn is_soil(seen: TestColor) -> Bool { seen.b < seen.g < seen.r < 95 }
pub fn is_living_root(seen: TestColor) -> Bool { seen.r > 130 and seen.g > 115 and seen.b > 90 }
pub fn is_leaf(seen: TestColor) -> Bool { seen.g > seen.r + 10 and seen.b < 100 }
pub fn is_stone(seen: TestColor) -> Bool { seen.b > 60 and (seen.r - seen.b).abs() < 40 }

// Unlike is_stone, this takes in a stone's shaded side.
pub fn is_gray(seen: TestColor) -> Bool { seen.b * 100 > seen.r * 78 }
