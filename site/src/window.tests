// How the page fits windows of different sizes.
import test_tabs { BrowserTab, css, wait }
import ./tabs { let_grow, open_garden, use_tool }

with test_tabs

fn open_wide_empty_bed() -> BrowserTab {
  tab = open_garden()
  tab.resize(760, 500)
  wait(200ms)
  tab.click("New empty bed")
  wait(200ms)
  tab
}

test "a tag isn't hidden by its neighbor's, or by the side of a middling window" {
  set_time_limit(480s)
  tab = open_wide_empty_bed()
  for x in [0, 60, 680] { use_tool(tab, "Poppy", x, 100) }
  let_grow(tab, 11s)
  tags = tab.bounding_boxes(css(".tag"))
  expect (tags[0].overlaps(tags[1]), tags[2].x + tags[2].width > 760.0) == (false, false)
}

test "on a small phone, a plant's figures don't run over the buttons" {
  set_time_limit(480s)
  tab = open_garden()
  tab.resize(320, 640)
  wait(200ms)
  expect not tab.bounding_box(css(".readout p")).overlaps(tab.bounding_box(css(".toolbar")))
}
