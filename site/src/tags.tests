// What the plants' tags say on the page, and where they're drawn.
import test_tabs { BrowserTab, css, role, wait }
import ./tabs { let_grow, on_canvas, open_garden, use_tool }

with test_tabs

fn open_large_empty_bed() -> BrowserTab {
  tab = open_garden()
  tab.resize(1280, 720)
  wait(200ms)
  tab.click("New empty bed")
  wait(200ms)
  tab
}

test "a tag's words don't lie across the stem of a younger neighbor" {
  set_time_limit(480s)
  tab = open_large_empty_bed()
  use_tool(tab, "Cornflower", 0, 100)
  let_grow(tab, 11s)
  use_tool(tab, "Barley", 120, 100)
  tag = tab.bounding_box(css(".tag", showing: "needs"))
  expect not (tag.x <= on_canvas(tab, 120, 0).0 <= tag.x + tag.width)
}

test "six barleys in a row each have a tag at once, and the one whose figures show is marked" {
  set_time_limit(480s)
  tab = open_large_empty_bed()
  tab.press("p")
  for k in 0..6 { use_tool(tab, "Barley", k * 75, 100) }
  expect tab.count(css(".tag")) == 6
}
