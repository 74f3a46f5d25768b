// Opening, reading and closing the help.
import test_tabs { BoundingBox, BrowserTab, css, open_tab, role, wait }
import ./tabs { is_within, open_paused_bed, plants, press_twice, tab_to, use_tool }

with test_tabs

type Opening = click | tap | key

fn open_page(width: Int, height: Int) -> BrowserTab {
  tab = open_tab("/")
  tab.resize(width, height)
  tab
}

// It waits first, so that this is never half of a double press.
fn open_help(tab: BrowserTab, opening: Opening) {
  wait(1s)
  match opening {
    :click => tab.click("Help")
    :tap => tab.tap("Help")
    :key => tab.press("?")
  }

  wait(300ms)
}

// For each match, whether all of it is inside the dialog and the window.
fn in_view(tab: BrowserTab, target: Str) -> List<Bool> {
  frames = [tab.bounding_box(css("body")), tab.bounding_box(css("dialog"))]
  tab.bounding_boxes(target).map(box => frames.all(frame => is_within(box, frame)))
}

fn shows_beginning(tab: BrowserTab) -> Bool {
  in_view(tab, role(:heading, "How to read the bed")) == [true]
    and in_view(tab, css(".help p", showing: "A plant needs")) == [true]
}

fn shows_end(tab: BrowserTab) -> Bool {
  in_view(tab, css(".help dt", text: "Put it back")) == [true]
    and in_view(tab, role(:button, "Close")) == [true]
}

const named_windows = [
  (1366, 650), (1280, 720), (1536, 730), (390, 844), (375, 667), (320, 568), (844, 390), (568, 320),
]

test "on a laptop or a phone, the help opens at its heading, by a click, a tap or its key" {
  set_time_limit(480s)
  (tab, opening) = (open_tab("/"), each(Opening.click, :tap, :key))
  for (width, height) in named_windows {
    tab.resize(width, height)
    open_help(tab, opening)
    expect shows_beginning(tab)
    tab.press("escape")
  }
}

test "the help opens at its heading again, though it was closed at its end" {
  set_time_limit(480s)
  tab = open_page(375, 667)
  open_help(tab, :click)
  tab.scroll_by(css(".help"), 0.0, 2000.0)
  expect shows_end(tab) and not shows_beginning(tab)
  tab.click("Close")
  open_help(tab, :click)
  expect shows_beginning(tab)
}

test "the keys alone can open, read and close the help, and the tools' keys wait meanwhile" {
  set_time_limit(480s)
  tab = open_page(1366, 650)
  tab_to(tab, "Help")
  tab.press("enter")
  wait(300ms)
  expect shows_beginning(tab)
  tab.press("1")
  for _ in 0..10 { tab.press("down") }
  expect shows_end(tab)
  tab_to(tab, "Close")
  tab.press("enter")
  expect tab.count(role(:dialog)) == 0 and tab.is_focused("Help")

  tab.press("enter")
  wait(300ms)
  expect shows_beginning(tab)
  tab.press("escape")
  expect tab.count(role(:dialog)) == 0 and tab.is_focused("Help")
  expect tab.attribute(css(".toolbar [aria-pressed=true]"), "aria-label") == "Water"
}

test "a large window shows all of the help at once" {
  set_time_limit(480s)
  tab = open_page(1920, 1000)
  open_help(tab, :click)
  expect shows_beginning(tab) and shows_end(tab)
}

test "turning the wheel to the help's end, and clicking Close twice, neither zooms nor sows" {
  set_time_limit(480s)
  tab = open_paused_bed(1280, 720)

  // Its tag would move if the bed were zoomed.
  use_tool(tab, "Barley", -600, 100)
  tab.click("Poppy")
  tag = tab.bounding_box(css(".tag"))
  open_help(tab, :click)
  for _ in 0..5 { tab.scroll_by(css(".help"), 0.0, 100.0) }
  expect shows_end(tab)
  _ = press_twice(tab, :mouse, "Close")
  expect tab.count(role(:dialog)) == 0
  expect plants(tab) == ["Barley, sprouting"] and tab.bounding_box(css(".tag")) == tag
}
