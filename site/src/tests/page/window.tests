// How the page fits windows of different sizes.
import test_tabs { BoundingBox, BrowserTab, css, wait }
import ../helpers/boxes { expect_in_window_and_apart, is_within }
import ../helpers/pixels { let_grow }
import ../helpers/specimens { greatest_sheet, sheet_after }
import ../helpers/tabs {
  open_empty_bed, open_garden, open_herbarium, press, press_on_card, use_tool,
}

with test_tabs

test "a tag isn't hidden by its neighbor's, or by the side of a middling window" {
  set_time_limit(480s)
  tab = open_empty_bed(width: 760, height: 500)
  for x in [0, 60, 680] { use_tool(tab, "Poppy", x, 100) }
  let_grow(tab, 11s)
  tags = tab.bounding_boxes(css(".tag"))
  expect (tags[0].overlaps(tags[1]), tags[2].x + tags[2].width > 760.0) == (false, false)
}

test "on a small phone, a plant's figures don't run over the buttons" {
  set_time_limit(480s)
  tab = open_garden()
  tab.resize(320, 640)
  wait(200ms)
  expect not tab.bounding_box(css(".readout p")).overlaps(tab.bounding_box(css(".toolbar")))
  expect Set.of(tab.bounding_boxes(css(".toolbar button")).map(box => box.y.to_fixed(0))).size == 2
}

test "in any window, every tag, line and button can be seen, clear of all the others" {
  set_time_limit(1920s)
  tab = open_empty_bed(width: 760, height: 500)

  // Some are as close as they can be sown, at each edge and in the middle, and some stand alone.
  // The first has all that it needs but phosphorus, which makes its figures the longest.
  for tool in ["Water", "Nitrogen"] { use_tool(tab, tool, 680, 30) }
  for x in [680, -950, -915, -400, 0, 26, 52, 889, 915, 950] { use_tool(tab, "Cornflower", x, 100) }
  let_grow(tab, 11s)
  tab.press("p")
  expect tab.has_text(css("h2"), "Cornflower, short of phosphorus")
  for width in 320..2000 by 45 {
    tab.resize(width, 500)
    wait(200ms)
    expect tab.count(css(".tag")) == 10
    boxes = tab.bounding_boxes(css(".tag, .sill :is(h1, h2, p, .gauge, button)"))
    expect_in_window_and_apart(boxes, width, 500)
    for line in ["h2", ".readout p"] { expect not tab.overflows_horizontally(css(line)) }
  }
}

const sideways_phones = [(568, 320), (667, 375), (800, 360), (844, 390), (1280, 400)]

// It has the longest heading, and was opened on a phone that was held upright.
fn open_hungry_cornflower() -> BrowserTab {
  tab = open_garden(width: 375, height: 667)
  press(tab, "New empty bed")
  for tool in ["Water", "Nitrogen", "Cornflower"] { use_tool(tab, tool, 0, 30) }
  let_grow(tab, 11s)
  tab.press("p")
  expect tab.has_text(css("h2"), "Cornflower, short of phosphorus")
  tab
}

fn expect_bed_to_fit(tab: BrowserTab, width: Int, height: Int) {
  tab.resize(width, height)
  wait(200ms)
  expect tab.bounding_box(css("canvas")).height >= F64(height) * 0.6

  // That's a tag, two lines of figures, three gauges, Make a sheet and the toolbar's 15 buttons.
  expect tab.bounding_boxes(css(".tag, .readout :is(h2, p), .gauge, .sill button")).size == 22
  boxes = tab.bounding_boxes(css(".tag, .sill :is(h1, h2, p, .gauge, button)"))
  expect_in_window_and_apart(boxes, width, height)
  expect not tab.overflows_horizontally(css("h2, .readout p, .sill button"))
}

test "on a phone that's turned sideways, the bed has 60% of the height, and the sill keeps all" {
  set_time_limit(960s)
  tab = open_hungry_cornflower()
  for (width, height) in sideways_phones { expect_bed_to_fit(tab, width, height) }
}

// Scrolls down from the top, over the first label. Each line has to show whole at some point.
fn expect_labels_to_be_readable(tab: BrowserTab, width: Int, height: Int) {
  tab.resize(width, height)
  wait(50ms)
  lines = css(".label :is(h3, .ending, .age, span), .caption .key li")
  var unread = Set.of(List.filled_by(tab.count(lines), k => k))
  for turn in [-1000.0, 60.0, 60.0, 60.0, 60.0] {
    tab.scroll_by(css("article:first-of-type .caption"), 0.0, turn)
    (frame, captions) = (tab.bounding_box(css(".sheets")), tab.bounding_boxes(css(".caption")))
    for k, line in tab.bounding_boxes(lines) {
      if is_within(line, frame) and captions.any(caption => is_within(line, caption)) {
        unread.swap_remove(k)
      }
    }

    if unread.is_empty() { break }
  }

  expect unread.is_empty() and not tab.overflows_horizontally(css(".sheets, .caption, .label p"))
  for box in tab.bounding_boxes(css(".sheets, .timeline :is(button, input, li), header button")) {
    expect is_within(box, BoundingBox { x: 0.0, y: 0.0, width: F64(width), height: F64(height) })
  }
}

test "on a phone that's held sideways, all of a sheet's label can be read, and it can be replayed" {
  set_time_limit(960s)
  tab = open_herbarium([sheet_after(320)])
  tab.click(css(".collection .paper"))
  wait(600ms)
  for (width, height) in sideways_phones {
    expect_labels_to_be_readable(tab, width, height)
    tab.click("Age")
    expect tab.texts(css(".age")) != ["Age 310.3 s"]
    for button in ["Play", "Stop"] { tab.click(button) }
    tab.press_in("Age", "end")
  }
}

// Windows that are wider than they're tall, on both sides of each size where the layout changes.
fn wide_windows() -> List<(Int, Int)> {
  heights = [320, 375, 450, 519, 520, 567, 800]
  [568, 640, 720, 721, 759, 760, 1001, 1221, 1271, 1920]
    .flat_map(width => heights.map(height => (width, height)))
    .filter(((width, height)) => width > height)
}

test "in any wide window, the bed has 60% of the height, and the sill keeps all" {
  set_time_limit(1920s)
  tab = open_hungry_cornflower()
  for (width, height) in wide_windows() { expect_bed_to_fit(tab, width, height) }
}

test "in any wide window, every line of a label and its key can be read, of one sheet or two" {
  set_time_limit(1920s)
  tab = open_herbarium([sheet_after(120), greatest_sheet()])
  if each(false, true) { press_on_card(tab, 2, "Compare") }
  tab.click(css(".collection li:first-of-type .paper"))
  for (width, height) in wide_windows() { expect_labels_to_be_readable(tab, width, height) }
}
