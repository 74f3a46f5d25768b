// How the page fits windows of different sizes.
import test_tabs { BrowserTab, css, wait }
import ./tabs { let_grow, open_garden, use_tool }

with test_tabs

fn open_wide_empty_bed() -> BrowserTab {
  tab = open_garden()
  tab.resize(760, 500)
  wait(200ms)
  tab.click("New empty bed")
  wait(200ms)
  tab
}

test "a tag isn't hidden by its neighbor's, or by the side of a middling window" {
  set_time_limit(480s)
  tab = open_wide_empty_bed()
  for x in [0, 60, 680] { use_tool(tab, "Poppy", x, 100) }
  let_grow(tab, 11s)
  tags = tab.bounding_boxes(css(".tag"))
  expect (tags[0].overlaps(tags[1]), tags[2].x + tags[2].width > 760.0) == (false, false)
}

test "on a small phone, a plant's figures don't run over the buttons" {
  set_time_limit(480s)
  tab = open_garden()
  tab.resize(320, 640)
  wait(200ms)
  expect not tab.bounding_box(css(".readout p")).overlaps(tab.bounding_box(css(".toolbar")))
  expect Set.of(tab.bounding_boxes(css(".toolbar button")).map(box => box.y.to_fixed(0))).size == 2
}

test "in any window, every tag, line and button can be seen, clear of all the others" {
  set_time_limit(1920s)
  tab = open_wide_empty_bed()

  // Some are as close as they can be sown, at each edge and in the middle, and some stand alone.
  // The first has all that it needs but phosphorus, which makes its figures the longest.
  for tool in ["Water", "Nitrogen"] { use_tool(tab, tool, 680, 30) }
  for x in [680, -950, -915, -400, 0, 26, 52, 889, 915, 950] { use_tool(tab, "Cornflower", x, 100) }
  let_grow(tab, 11s)
  tab.press("p")
  expect tab.has_text(css("h2"), "Cornflower, short of phosphorus")
  for width in 320..2000 by 45 {
    tab.resize(width, 500)
    wait(200ms)
    expect tab.count(css(".tag")) == 10
    boxes = tab.bounding_boxes(css(".tag, .sill :is(h1, h2, p, .gauge, button)"))
    for k, box in boxes {
      expect 0.0 <= box.x <= F64(width) - box.width and 0.0 <= box.y <= 500.0 - box.height
      expect boxes[..k].filter(other => other.overlaps(box)) == []
    }

    for line in ["h2", ".readout p"] { expect not tab.overflows_horizontally(css(line)) }
  }
}
