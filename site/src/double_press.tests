// A second press in the place of a button that the first one took away.
import test_tabs { BoundingBox, BrowserTab, css, role, wait }
import ./tabs { open_garden, plants, use_tool }

with test_tabs

type Hand = mouse | finger

fn open_paused_bed(width: Int, height: Int) -> BrowserTab {
  tab = open_garden()
  tab.resize(width, height)
  tab.press("p")
  tab.click("New empty bed")
  wait(600ms)
  tab
}

// Presses whatever is at a place in the window.
fn press_at(tab: BrowserTab, hand: Hand, place: (F64, F64)) {
  dialogs = tab.count(css("dialog"))
  surface = css(["body", "dialog", "dialog:not(.herbarium)"][dialogs])
  box = tab.bounding_box(surface)
  (x, y) = (place.0 - box.x, place.1 - box.y)
  match hand {
    :mouse => {
      tab.point_at(surface, x, y)
      tab.pointer_down()
      tab.pointer_up()
    }
    :finger => {
      tab.finger_down(surface, x, y)
      tab.finger_up()
    }
  }
}

fn middle_of(box: BoundingBox) -> (F64, F64) { (box.x + box.width / 2.0, box.y + box.height / 2.0) }

// Returns where it pressed.
fn press_twice(tab: BrowserTab, hand: Hand, button: Str) -> (F64, F64) {
  wait(600ms)
  place = middle_of(tab.bounding_box(role(:button, button)))
  for _ in 0..2 {
    press_at(tab, hand, place)
    wait(150ms)
  }

  place
}

test "a double press on Back to the bed, Bring it back or the help's Close sows nothing" {
  set_time_limit(960s)
  (tab, hand) = (open_paused_bed(1280, 720), each(Hand.mouse, :finger))
  use_tool(tab, "Poppy", 0, 100)
  tab.press("h")
  _ = press_twice(tab, hand, "Back to the bed")
  expect plants(tab) == ["Poppy, sprouting"]

  tab.click("New empty bed")
  _ = press_twice(tab, hand, "Bring it back")
  expect plants(tab) == ["Poppy, sprouting"]

  tab.resize(1080, 1500)
  tab.click("Help")
  _ = press_twice(tab, hand, "Close")
  expect plants(tab) == ["Poppy, sprouting"] and tab.count(role(:dialog)) == 0
}

test "a double press on Put it back sows nothing, but a press that's later or elsewhere does" {
  set_time_limit(960s)
  (tab, hand) = (open_paused_bed(1280, 720), each(Hand.mouse, :finger))
  for tool in ["Barley", "Pull up"] { use_tool(tab, tool, 0, 14) }
  tab.click("Poppy")
  place = press_twice(tab, hand, "Put it back")
  expect plants(tab) == ["Barley, sprouting"]
  wait(850ms)
  press_at(tab, hand, place)
  wait(100ms)
  expect plants(tab) == ["Barley, sprouting", "Poppy, sprouting"]

  use_tool(tab, "Pull up", 0, 14)
  tab.click("Poppy")
  wait(600ms)
  for spot in [place, (100.0, 300.0)] {
    press_at(tab, hand, spot)
    wait(150ms)
  }

  expect plants(tab) == ["Poppy, sprouting", "Barley, sprouting", "Poppy, sprouting"]
}
