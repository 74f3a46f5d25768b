// A second press in the place of a button that the first one took away.
import test_tabs { BrowserTab, css, open_tab, role, wait }
import ../helpers/boxes { middle_of }
import ../helpers/specimens { sheet_after }
import ../helpers/tabs {
  Hand, cards, open_herbarium, open_paused_bed, plants, press, press_at, press_keys, press_on_card,
  press_twice, sow_and_pull_up, use_tool,
}

with test_tabs

test "a double press on Back to the bed, Bring it back or the help's Close sows nothing" {
  set_time_limit(960s)
  (tab, hand) = (open_paused_bed(width: 1280, height: 720), each(Hand.mouse, :finger))
  use_tool(tab, "Poppy", 0, 100)
  tab.press("h")
  _ = press_twice(tab, hand, "Back to the bed")
  expect plants(tab) == ["Poppy, sprouting"]

  tab.click("New empty bed")
  _ = press_twice(tab, hand, "Bring it back")
  expect plants(tab) == ["Poppy, sprouting"]

  tab.resize(1080, 1500)
  tab.click("Help")
  _ = press_twice(tab, hand, "Close")
  expect plants(tab) == ["Poppy, sprouting"] and tab.count(role(:dialog)) == 0
}

test "a double press on Put it back sows nothing, but a press that's later or elsewhere does" {
  set_time_limit(960s)
  (tab, hand) = (open_paused_bed(width: 1280, height: 720), each(Hand.mouse, :finger))
  sow_and_pull_up(tab, "Barley", 0)
  tab.click("Poppy")
  place = press_twice(tab, hand, "Put it back")
  expect plants(tab) == ["Barley, sprouting"]
  wait(850ms)
  press_at(tab, hand, place)
  wait(100ms)
  expect plants(tab) == ["Barley, sprouting", "Poppy, sprouting"]

  use_tool(tab, "Pull up", 0, 14)
  press(tab, "Poppy", then: 600ms)
  for spot in [place, (100.0, 300.0)] {
    press_at(tab, hand, spot)
    wait(150ms)
  }

  expect plants(tab) == ["Poppy, sprouting", "Barley, sprouting", "Poppy, sprouting"]
}

// Presses a button, and then all over its place for the rest of the half second.
fn expect_place_spared(tab: BrowserTab, hand: Hand, button: Str) {
  wait(600ms)
  box = tab.bounding_boxes(role(:button, button))[0]
  press_at(tab, hand, middle_of(box))
  wait(200ms)
  shown = tab.screen()
  for x in [box.x + 1.0, middle_of(box).0, box.x + box.width - 1.0] {
    for y in [box.y + 1.0, middle_of(box).1, box.y + box.height - 1.0] {
      wait(32ms)
      press_at(tab, hand, (x, y))
    }
  }

  wait(200ms)
  expect tab.screen() == shown
}

test "for half a second, no press in the place of any button that's gone works the bed" {
  set_time_limit(1920s)
  (tab, hand) = (open_paused_bed(width: 900, height: 600), each(Hand.mouse, :finger))
  use_tool(tab, "Barley", 0, 100)
  tab.press("p")
  wait(2s)
  tab.press("p")
  use_tool(tab, "Pull up", 0, 14)
  tab.press("1")
  expect_place_spared(tab, hand, "Put it back")
  tab.click("New empty bed")
  expect_place_spared(tab, hand, "Bring it back")
  for button in ["Dismiss", "Open it"] {
    tab.click("Make a sheet")
    expect_place_spared(tab, hand, button)
  }

  expect_place_spared(tab, hand, "Discard")
  expect cards(tab).size == 2
  expect_place_spared(tab, hand, "Back to the bed")

  // A press beside the help would close it.
  for button in ["Make a sheet", "Help"] { tab.click(button) }
  expect_place_spared(tab, hand, "Dismiss")
  tab.resize(700, 1500)
  expect_place_spared(tab, hand, "Close")
  expect plants(tab) == ["Barley, sprouting"]
}

test "for half a second, no press in the place of any button that's gone works the herbarium" {
  set_time_limit(960s)
  tab = open_herbarium([sheet_after(5), sheet_after(6), sheet_after(7)])
  hand = each(Hand.mouse, :finger)
  for answer in ["Cancel", "Discard it"] {
    press_on_card(tab, 1, "Discard")
    expect_place_spared(tab, hand, answer)
  }

  // In this window, Play and the slider come up under the foot of a card, and under its buttons.
  tab.resize(400, 400)
  expect_place_spared(tab, hand, "Poppy Still living at 6 s")
  expect_place_spared(tab, hand, "All sheets")
  tab.resize(400, 430)
  press_on_card(tab, 2, "Compare")
  expect_place_spared(tab, hand, "Compare")
  expect tab.texts(css(".age")) == ["Age 5 s", "Age 6 s"]
}

test "a button that stays takes every press, however quick" {
  set_time_limit(480s)
  tab = open_tab("/")
  tab.press("p")
  _ = press_twice(tab, each(Hand.mouse, :finger), "Fast forward")
  expect tab.attribute(role(:button, "Fast forward"), "aria-pressed") == "false"
  expect tab.attribute(role(:button, "Pause"), "aria-pressed") == "false"
}

test "the bed is spared though another button is pressed in between, and for half a second only" {
  set_time_limit(480s)
  (tab, hand) = (open_paused_bed(), each(Hand.mouse, :finger))
  tab.press("h")
  place = middle_of(tab.bounding_box("Back to the bed"))
  press_at(tab, hand, place)
  press(tab, "Barley", then: 480ms)
  press_at(tab, hand, place)
  press_keys(tab, "1", then: 40ms)
  press_at(tab, hand, place)
  wait(200ms)
  expect plants(tab) == ["Poppy, sprouting"]
}

test "a drag that starts in a card's place, just as it opens, doesn't pan the sheet" {
  set_time_limit(480s)
  tab = open_herbarium([sheet_after(20)])
  (x, y) = middle_of(tab.bounding_box(css(".collection .paper")))
  press_at(tab, :mouse, (x, y))
  tab.press_in(css(".plate canvas"), "+")
  for (delay, is_panned) in [(100ms, false), (500ms, true)] {
    wait(delay)
    ticks = tab.bounding_boxes(css(".ruler text"))
    tab.point_at(css("dialog"), x, y)
    tab.pointer_down()
    tab.point_at(css("dialog"), x, y + 40.0)
    tab.pointer_up()
    expect (tab.bounding_boxes(css(".ruler text")) != ticks) == is_panned
  }
}

test "a press beside the help still closes it" {
  tab = open_tab("/")
  tab.click("Help")
  press_at(tab, each(Hand.mouse, :finger), (20.0, 20.0))
  expect tab.count(role(:dialog)) == 0
}
