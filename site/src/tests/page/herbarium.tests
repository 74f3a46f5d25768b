// The herbarium and the bed together.
import test_tabs { css, open_tab, role, wait }
import ../helpers/pixels { color, is_soil, redraw }
import ../helpers/tabs {
  cards, on_canvas, open_empty_bed, open_garden, open_paused_bed, press, press_keys, press_on_card,
  use_tool,
}

with test_tabs

test "the button or H opens the herbarium, which says how sheets are made, and Escape closes it" {
  tab = open_tab("/")
  tab.click("Herbarium")
  expect tab.has_text(role(:dialog), "A plant gets one when it dies or is pulled up alive")
  tab.press("escape")
  expect tab.count(role(:dialog)) == 0
  tab.press("h")
  tab.click("Back to the bed")
  expect tab.count(role(:dialog)) == 0
}

test "sheets are made by hand and by pulling up, and new beds neither make nor remove any" {
  set_time_limit(960s)
  tab = open_paused_bed()
  use_tool(tab, "Poppy", 0, 100)
  press(tab, "Make a sheet")
  expect tab.is_visible("It has no root to put on a sheet.")
  use_tool(tab, "Pull up", 0, 14)

  use_tool(tab, "Barley", 0, 100)
  for seconds in [2s, 1s] {
    tab.press("p")
    wait(seconds)
    tab.press("p")
    if seconds == 2s { tab.click("Make a sheet") } else { use_tool(tab, "Pull up", 0, 14) }
  }

  use_tool(tab, "Cornflower", 0, 100)
  tab.press("p")
  wait(2s)
  press(tab, "New wild bed")

  // The offer of the last bed waits too.
  tab.press("h")
  expect cards(tab) == ["Barley Pulled up at 3 s", "Barley Still living at 2 s"]
  expect tab.count(role(:button, "Bring it back")) == 0
  wait(25s)
  tab.press("escape")
  press(tab, "Bring it back")
  expect tab.has_text(css("h2"), "Cornflower")
  tab.press("h")
  press_on_card(tab, 1, "Discard")
  expect cards(tab) == ["Barley Still living at 2 s"]
}

test "while the herbarium is open the bed waits, and then goes on as it was" {
  set_time_limit(960s)
  tab = open_garden()
  tab.press("f")
  tab.click("Stone")
  for _ in 0..3 { tab.scroll_by(css("canvas"), 0.0, -100.0) }
  wait(200ms)
  (figures, tags) = (tab.texts(css(".readout")), tab.bounding_boxes(css(".tag")))

  tab.press("h")
  wait(1m)
  for key in ["1", "p", "0", "escape"] { tab.press(key) }
  expect (tab.texts(css(".readout")), tab.bounding_boxes(css(".tag"))) == (figures, tags)
  expect tab.texts(css(".toolbar [aria-pressed=true]")).size == 2
  for button in ["Stone", "Fast forward"] {
    expect tab.attribute(role(:button, button), "aria-pressed") == "true"
  }

  // The figures above were last drawn before it opened, so see that it hasn't grown unseen.
  press_keys(tab, "p", then: 200ms)
  expect (tab.texts(css(".readout")), tab.bounding_boxes(css(".tag"))) == (figures, tags)
  press_keys(tab, "p", then: 500ms)
  expect tab.texts(css(".readout")) != figures
}

test "opening the herbarium ends a drag that's under way" {
  set_time_limit(480s)
  tab = open_empty_bed()
  tab.click("Stone")
  (start, end) = (on_canvas(tab, -200, 300), on_canvas(tab, 200, 300))
  tab.point_at(css("canvas"), start.0, start.1)
  tab.pointer_down()
  press_keys(tab, "h", then: 200ms)
  tab.press("escape")
  tab.point_at(css("canvas"), end.0, end.1)
  tab.pointer_up()
  redraw(tab)
  expect not is_soil(color(tab, -200, 300)) and is_soil(color(tab, 0, 300))
}

test "a poppy that's singled out keeps its figures when it dies, and another sheet can be made" {
  set_time_limit(1920s)
  tab = open_paused_bed()
  use_tool(tab, "Poppy", 0, 14)
  tab.click(css(".tag"))
  tab.press("f")
  while tab.count(css(".tag")) > 0 { wait(2s) }
  tab.press("p")
  expect tab.texts(css("h2")) == ["Poppy, dead 0 tips"]

  press(tab, "Make a sheet", then: 3.9s)
  expect tab.is_visible("The sheet is in the herbarium.")
  wait(400ms)
  expect tab.count(css(".toast")) == 0
  press_keys(tab, "h")
  [by_hand, at_death] = cards(tab) else panic("there aren't two sheets")
  expect by_hand == at_death and at_death.starts_with("Poppy Died at")

  tab.press("escape")
  use_tool(tab, "Look", -250, -280)
  expect tab.is_visible("Nothing is growing. Sow a seed.")
}
