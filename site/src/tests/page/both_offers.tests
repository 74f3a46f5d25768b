// The offers of a bed and of a pull, when they show together.
import test_tabs { BrowserTab, css, role, wait }
import ../helpers/tabs { open_paused_bed, plants, press, press_keys, sow_and_pull_up, use_tool }

with test_tabs

// A poppy's bed has been set aside, and barley has been pulled up from the next.
fn open_with_both_offers(width: Int = 400, height: Int = 720) -> BrowserTab {
  tab = open_paused_bed(width: width, height: height)
  use_tool(tab, "Poppy", 0, 14)
  press(tab, "New empty bed")
  sow_and_pull_up(tab, "Barley", 0)
  expect offered(tab) == ["Bring it back", "Put it back"]
  tab
}

fn offered(tab: BrowserTab) -> List<Str> {
  ["Bring it back", "Put it back"].filter(button => tab.is_visible(role(:button, button)))
}

test "putting a plant back leaves the bed's offer, but bringing the bed back ends the plant's" {
  set_time_limit(480s)
  tab = open_with_both_offers()
  press(tab, "Put it back", then: 600ms)
  expect plants(tab) == ["Barley, sprouting"] and offered(tab) == ["Bring it back"]

  use_tool(tab, "Pull up", 0, 14)
  press(tab, "Bring it back")
  press_keys(tab, "z")
  expect plants(tab) == ["Poppy, sprouting"]
}

test "after the herbarium, a pull's offer has the time that it had left, and a bed's starts afresh" {
  set_time_limit(960s)
  tab = open_with_both_offers()
  wait(15s)
  press_keys(tab, "h")
  press_keys(tab, "escape", then: 4s)
  expect offered(tab) == ["Bring it back", "Put it back"]
  wait(2s)
  expect offered(tab) == ["Bring it back"]
  wait(13s)
  expect offered(tab) == ["Bring it back"]
  wait(2s)
  expect offered(tab) == []

  // Neither comes back once it's over.
  for key in ["h", "escape"] { press_keys(tab, key) }
  expect offered(tab) == []
}

test "on a phone, the help opens below both offers, and moves up when they've gone" {
  set_time_limit(960s)
  tab = open_with_both_offers(width: 375, height: 667)
  press_keys(tab, "?", then: 300ms)
  top = tab.bounding_box(css(".help h2")).y
  expect tab.bounding_boxes(css(".toast")).map(box => box.y + box.height <= top) == [true, true]

  wait(25s)
  moved = tab.bounding_box(css(".help"))
  expect tab.count(css(".toast")) == 0 and tab.bounding_box(css(".help h2")).y < top
  for key in ["escape", "?"] { press_keys(tab, key, then: 300ms) }
  expect tab.bounding_box(css(".help")) == moved
}
