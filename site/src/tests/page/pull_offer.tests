// The offer to put back what was pulled up, as the page shows it.
import test_tabs { BrowserTab, css, role, wait }
import ../helpers/pixels { color, colors_near, is_living_root, is_soil, redraw }
import ../helpers/tabs {
  cards, open_paused_bed, plants, press, press_keys, sow_and_pull_up, use_tool,
}

with test_tabs

fn is_offered(tab: BrowserTab) -> Bool { tab.is_visible(role(:button, "Put it back")) }

test "a plant that's put back has its tag, figures and roots again, and its sheet stays" {
  set_time_limit(960s)
  tab = open_paused_bed()
  use_tool(tab, "Poppy", 0, 100)
  tab.press("f")
  wait(5s)
  tab.press("p")
  (figures, tags) = (tab.texts(css(".readout")), plants(tab))
  use_tool(tab, "Pull up", 0, 14)
  expect tab.is_visible("You pulled up the poppy.") and plants(tab) == []

  press(tab, "Put it back")
  expect (tab.texts(css(".readout")), plants(tab)) == (figures, tags) and not is_offered(tab)
  redraw(tab)
  expect colors_near(tab, 0, 60).any(is_living_root)
  tab.set_gpu_drawing(false)
  tab.press("h")
  expect cards(tab) == ["Poppy Pulled up at 20 s"]
}

test "Z puts a stone back just as it was, once, after a press that took nothing" {
  set_time_limit(960s)
  tab = open_paused_bed()
  use_tool(tab, "Stone", 0, 300)
  redraw(tab)
  picture = colors_near(tab, 0, 300, reach: 60)
  tab.set_gpu_drawing(false)
  for x in [0, 200] { use_tool(tab, "Pull up", x, 300) }
  expect tab.is_visible("You pulled up a stone.")
  for _ in 0..2 { press_keys(tab, "z") }
  redraw(tab)
  expect colors_near(tab, 0, 300, reach: 60) == picture and tab.count(css(".toast")) == 0

  // There's no second one under it.
  use_tool(tab, "Pull up", 0, 300)
  expect is_soil(color(tab, 0, 300))
}

test "only the last pull is offered, and not after a new bed, even once the old one is back" {
  set_time_limit(960s)
  tab = open_paused_bed()
  sow_and_pull_up(tab, "Poppy", -200)
  sow_and_pull_up(tab, "Barley", 200)
  expect tab.count(css(".toast")) == 1 and tab.is_visible("You pulled up the barley.")
  for _ in 0..2 { press_keys(tab, "z") }
  expect plants(tab) == ["Barley, sprouting"]

  use_tool(tab, "Pull up", 200, 14)
  for button in ["New empty bed", "Bring it back"] {
    press(tab, button, then: 200ms)
    expect not is_offered(tab)
    press_keys(tab, "z")
    expect plants(tab) == []
  }
}

type Meanwhile = paused | hurrying | hovering | hidden

test "the offer lasts 20 seconds by the clock, whatever goes on meanwhile" {
  set_time_limit(960s)
  tab = open_paused_bed()
  for meanwhile in Meanwhile.all {
    if meanwhile is :hurrying | :hovering { tab.press("f") }
    sow_and_pull_up(tab, "Barley", 0)
    if meanwhile == :hovering { tab.hover(role(:button, "Put it back")) }
    if meanwhile == :hidden { tab.hide() }
    wait(19.4s)
    if meanwhile == :hidden { tab.show() }
    wait(200ms)
    expect is_offered(tab)
    wait(600ms)
    expect not is_offered(tab)
    press_keys(tab, "z")
    expect plants(tab) == []
  }
}

test "the offer waits while the herbarium is open, and then has the time that it had left" {
  set_time_limit(960s)
  tab = open_paused_bed()
  for (delay, is_in_time) in [(5.5s, false), (4.5s, true)] {
    sow_and_pull_up(tab, "Poppy", 0)
    wait(15s)
    tab.press("h")
    wait(if is_in_time { 1m } else { 1s })
    expect not is_offered(tab)
    press_keys(tab, "z")
    press_keys(tab, "escape", then: 200ms)
    expect is_offered(tab) and plants(tab) == []
    wait(delay - 200ms)
    press_keys(tab, "z")
    expect plants(tab).size == if is_in_time { 1 } else { 0 }
  }
}

test "a full bed says so, keeps its ten plants, and still offers the one that's out" {
  set_time_limit(960s)
  tab = open_paused_bed()
  for k in 0..9 { use_tool(tab, "Barley", k * 60 - 300, 100) }
  sow_and_pull_up(tab, "Poppy", 240)
  use_tool(tab, "Cornflower", 320, 100)
  press(tab, "Put it back")
  expect tab.is_visible("The bed is full, so it can't go back.") and is_offered(tab)
  expect plants(tab) == List<Text>.filled(9, "Barley, sprouting") + ["Cornflower, sprouting"]
}

test "a full bed is the first reason that's given, then a close plant, and then a stone" {
  set_time_limit(960s)
  tab = open_paused_bed()
  use_tool(tab, "Poppy", 0, 14)
  press_keys(tab, "f", then: 5s)
  tab.press("p")
  use_tool(tab, "Pull up", 0, 14)
  for x in [-60, 0, 60] { use_tool(tab, "Stone", x, 110) }
  press_keys(tab, "z")
  expect tab.is_visible("A stone is in the way, so it can't go back.")

  use_tool(tab, "Barley", 10, 400)
  press_keys(tab, "z")
  expect tab.is_visible("Another plant is too close, so it can't go back.")

  for x in [-300, -240, -180, -120, -60, 70, 130, 190, 250] { use_tool(tab, "Barley", x, 400) }
  press_keys(tab, "z")
  expect tab.is_visible("The bed is full, so it can't go back.")
}

test "Z still works once the notice has been dismissed, and the next pull has a new one" {
  set_time_limit(480s)
  tab = open_paused_bed()
  for x in [-200, 0] {
    sow_and_pull_up(tab, "Poppy", x)
    press(tab, "Dismiss", then: 200ms)
    expect not is_offered(tab)
  }

  press_keys(tab, "z")
  expect plants(tab) == ["Poppy, sprouting"]
}

test "an offer that's pressed while the GPU is lost is still there afterward" {
  set_time_limit(480s)
  tab = open_paused_bed()
  sow_and_pull_up(tab, "Poppy", 0)
  tab.lose_gpu(missing_for: 1s)
  wait(500ms)
  press(tab, "Put it back")
  wait(5s)
  expect plants(tab) == []
  press(tab, "Put it back")
  expect plants(tab) == ["Poppy, sprouting"]
}

test "on a small phone, the offer can be read and pressed, and hides no tool" {
  set_time_limit(480s)
  tab = open_paused_bed()
  use_tool(tab, "Water", 0, 100)
  tab.resize(320, 568)
  wait(200ms)
  tab.click("New empty bed")  // This brings up the offer of the last bed too.
  wait(200ms)
  sow_and_pull_up(tab, "Cornflower", 0)
  expect tab.count(css(".toast")) == 2 and tab.is_visible("You pulled up the cornflower.")
  for box in tab.bounding_boxes(css(".toast, .toast button")) {
    expect 0.0 <= box.x <= 320.0 - box.width and box.y >= 0.0
    expect not box.overlaps(tab.bounding_box(css(".sill")))
  }

  expect not tab.overflows_horizontally(css(".toast", showing: "cornflower"))
  press(tab, "Put it back")
  expect plants(tab) == ["Cornflower, sprouting"]
}
