// Opening, reading and closing the help.
import test_tabs { BrowserTab, css, open_tab, role, wait }
import ../helpers/boxes { is_within }
import ../helpers/pixels { color, is_soil, is_stone, redraw }
import ../helpers/specimens { sheet_after }
import ../helpers/tabs {
  Hand, on_canvas, open_herbarium, open_paused_bed, plants, press, press_at, press_keys,
  press_on_card, press_twice, sow_and_pull_up, tab_to, use_tool,
}

with test_tabs

type Opening = click | tap | key

fn open_page(width: Int, height: Int) -> BrowserTab {
  tab = open_tab("/")
  tab.resize(width, height)
  tab
}

// It waits first, so that this is never half of a double press.
fn open_help(tab: BrowserTab, opening: Opening) {
  wait(1s)
  match opening {
    :click => tab.click("Help")
    :tap => tab.tap("Help")
    :key => tab.press("?")
  }

  wait(300ms)
}

// For each match, whether all of it is inside the window and each dialog, and under no notice.
fn in_view(tab: BrowserTab, target: Str) -> List<Bool> {
  frames = tab.bounding_boxes(css("body, dialog"))
  notices = tab.bounding_box(css(".toasts"))
  tab.bounding_boxes(target)
    .map(box => frames.all(frame => is_within(box, frame)) and not box.overlaps(notices))
}

fn shows_beginning(tab: BrowserTab) -> Bool {
  in_view(tab, role(:heading, "How to read the bed")) == [true]
    and in_view(tab, css(".help p", showing: "A plant needs")) == [true]
}

fn shows_end(tab: BrowserTab) -> Bool {
  in_view(tab, css(".help dt", text: "Put it back")) == [true]
    and in_view(tab, role(:button, "Close")) == [true]
}

const named_windows = [
  (1366, 650), (1280, 720), (1536, 730), (390, 844), (375, 667), (320, 568), (844, 390), (568, 320),
]

test "on a laptop or a phone, the help opens at its heading, by a click, a tap or its key" {
  set_time_limit(480s)
  (tab, opening) = (open_tab("/"), each(Opening.click, :tap, :key))
  for (width, height) in named_windows {
    tab.resize(width, height)
    open_help(tab, opening)
    expect shows_beginning(tab)
    tab.press("escape")
  }
}

test "the help opens at its heading again, though it was closed at its end" {
  set_time_limit(480s)
  tab = open_page(375, 667)
  open_help(tab, :click)
  tab.scroll_by(css(".help"), 0.0, 2000.0)
  expect shows_end(tab) and not shows_beginning(tab)
  tab.click("Close")
  open_help(tab, :click)
  expect shows_beginning(tab)
}

test "the keys alone can open, read and close the help, and the tools' keys wait meanwhile" {
  set_time_limit(480s)
  tab = open_page(1366, 650)
  tab_to(tab, "Help")
  press_keys(tab, "enter", then: 300ms)
  expect shows_beginning(tab)
  tab.press("1")
  for _ in 0..10 { tab.press("down") }
  expect shows_end(tab)
  tab_to(tab, "Close")
  tab.press("enter")
  expect tab.count(role(:dialog)) == 0 and tab.is_focused("Help")

  press_keys(tab, "enter", then: 300ms)
  expect shows_beginning(tab)
  tab.press("escape")
  expect tab.count(role(:dialog)) == 0 and tab.is_focused("Help")
  expect tab.attribute(css(".toolbar [aria-pressed=true]"), "aria-label") == "Water"
}

test "a large window shows all of the help at once" {
  set_time_limit(480s)
  tab = open_page(1920, 1000)
  open_help(tab, :click)
  expect shows_beginning(tab) and shows_end(tab)
}

test "turning the wheel to the help's end, and clicking Close twice, neither zooms nor sows" {
  set_time_limit(480s)
  tab = open_paused_bed(width: 1280, height: 720)

  // Its tag would move if the bed were zoomed.
  use_tool(tab, "Barley", -600, 100)
  tab.click("Poppy")
  tag = tab.bounding_box(css(".tag"))
  open_help(tab, :click)
  for _ in 0..5 { tab.scroll_by(css(".help"), 0.0, 100.0) }
  expect shows_end(tab)
  _ = press_twice(tab, :mouse, "Close")
  expect tab.count(role(:dialog)) == 0
  expect plants(tab) == ["Barley, sprouting"] and tab.bounding_box(css(".tag")) == tag
}

// From the smallest up, upright and sideways. Only the tallest have room for all of the help.
fn windows() -> List<(Int, Int)> {
  [320, 390, 568, 844, 1366]
    .flat_map(width => [320, 450, 568, 730, 930, 1200].map(height => (width, height)))
    .filter(((width, height)) => max(width, height) >= 568)
}

type Scrolling = wheel | swipe | keys

fn scroll_down(tab: BrowserTab, scrolling: Scrolling) {
  match scrolling {
    :wheel => tab.scroll_by(css(".help"), 0.0, 120.0)
    :swipe => {
      tab.finger_down(css(".help"), 100.0, 200.0)
      tab.finger_move(css(".help"), 100.0, 70.0)
      tab.finger_up()
    }
    :keys => for _ in 0..3 { tab.press("down") }
  }
}

// Each part has to show whole at some point on the way down.
fn expect_help_to_be_readable(tab: BrowserTab, scrolling: Scrolling) {
  parts = css(".help :is(h2, p, dt, dd, footer button)")
  var unread = Set.of(List.filled_by(tab.count(parts), k => k))
  for _ in 0..12 {
    for k, is_in_view in in_view(tab, parts) {
      if is_in_view { unread.swap_remove(k) }
    }

    if unread.is_empty() { break }
    scroll_down(tab, scrolling)
  }

  expect unread.is_empty() and not tab.overflows_horizontally(css(".help"))
}

test "in any window, the help opens at its beginning, and the wheel, a swipe or keys reach all" {
  set_time_limit(960s)
  (opening, scrolling) = each((Opening.click, Scrolling.wheel), (:tap, :swipe), (:key, :keys))
  tab = open_tab("/")
  for (width, height) in windows() {
    tab.resize(width, height)
    open_help(tab, opening)
    expect shows_beginning(tab)
    expect_help_to_be_readable(tab, scrolling)
    tab.press("escape")
  }
}

test "in any window, the page's other dialogs open at their beginnings too" {
  set_time_limit(960s)
  tab = open_herbarium(List.filled(12, sheet_after(1)))
  for (width, height) in windows() {
    tab.press("escape")
    tab.resize(width, height)
    press_keys(tab, "h", then: 600ms)
    expect in_view(tab, css(".herbarium h2, .collection > p")) == [true, true]
    press_on_card(tab, 12, "Discard")
    expect in_view(tab, css(".confirm :is(h2, p)")) == [true, true]
    tab.press("escape")
  }
}

test "on a phone, a notice doesn't hide the help's heading, and its button still works" {
  set_time_limit(480s)
  tab = open_paused_bed(width: 375, height: 667)
  sow_and_pull_up(tab, "Barley", 0)
  open_help(tab, :tap)
  expect shows_beginning(tab)
  tab.tap("Put it back")
  wait(200ms)
  expect shows_beginning(tab)
  tab.press("escape")
  expect plants(tab) == ["Barley, sprouting"]
}

// The bed's offer is the longest notice. The barley's stays too, since a poppy has its place.
fn open_bed_with_two_offers() -> BrowserTab {
  tab = open_paused_bed()
  use_tool(tab, "Barley", 0, 14)
  for _ in 0..2 { press(tab, "New empty bed") }

  for tool in ["Barley", "Pull up", "Poppy"] { use_tool(tab, tool, 0, 14) }
  tab
}

test "no pile of notices hides the help's beginning or its end, and the newest is in view" {
  set_time_limit(960s)
  (tab, refusals) = (open_bed_with_two_offers(), each(0, 3))
  for (width, height) in named_windows[..] + [(1080, 600), (1135, 320), (1136, 320)] {
    tab.resize(width, height)
    for _ in 0..refusals { tab.press("z") }
    wait(100ms)
    press_keys(tab, "?", then: 300ms)
    notices = tab.bounding_boxes(css(".toast"))
    expect notices.size == 2 + refusals and is_within(notices[0], tab.bounding_box(css(".toasts")))
    expect shows_beginning(tab)

    // A notice might spill out of its list. Pointing fails if anything is in the way.
    for part in [css(".help h2"), css(".help p", showing: "A plant needs")] {
      tab.point_at(part, tab.bounding_box(part).width - 1.0, 10.0)
    }

    tab.scroll_by(css(".help"), 0.0, 2000.0)
    expect shows_end(tab)
    tab.press("escape")
  }
}

test "a double press beside the help closes it and sows nothing, but a later press sows" {
  set_time_limit(480s)
  (tab, hand) = (open_paused_bed(width: 700, height: 500), each(Hand.mouse, :finger))
  tab.press("1")
  open_help(tab, :key)
  for place in [(60.0, 200.0), (64.0, 197.0)] {
    press_at(tab, hand, place)
    wait(150ms)
  }

  expect tab.count(role(:dialog)) == 0 and plants(tab) == []
  wait(300ms)
  press_at(tab, hand, (60.0, 200.0))
  wait(200ms)
  expect plants(tab) == ["Poppy, sprouting"]

  // So does one that's elsewhere, however soon.
  open_help(tab, :key)
  for place in [(640.0, 200.0), (580.0, 200.0)] {
    press_at(tab, hand, place)
    wait(150ms)
  }

  expect plants(tab) == ["Poppy, sprouting", "Poppy, sprouting"]
}

test "opening the help ends a drag, so that no wall is laid behind it" {
  set_time_limit(480s)
  tab = open_paused_bed()
  tab.press("7")
  (start, end) = (on_canvas(tab, -200, 200), on_canvas(tab, 200, 200))
  tab.point_at(css("canvas"), start.0, start.1)
  tab.pointer_down()
  open_help(tab, :key)
  box = tab.bounding_box(css(".help"))
  tab.point_at(css(".help"), end.0 - box.x, end.1 - box.y)
  tab.pointer_up()
  tab.press("escape")
  redraw(tab)
  expect is_stone(color(tab, -200, 200))
  expect [-100, 0, 100].all(x => is_soil(color(tab, x, 200)))
}

type Closing = escape | enter_held | close_twice(Hand) | beside_twice(Hand)

const closings: List<Closing> = [
  :escape, :enter_held, :close_twice(:mouse), :close_twice(:finger), :beside_twice(:mouse),
  :beside_twice(:finger),
]

fn close_help(tab: BrowserTab, closing: Closing) {
  match closing {
    :escape => tab.press("escape")
    :enter_held => {
      tab_to(tab, "Close")
      tab.key_down("enter")

      // On Help, the repeat would only open it again.
      if tab.is_focused(css("canvas")) { tab.key_repeat("enter") }
      tab.key_up("enter")
    }
    :close_twice(hand) => _ = press_twice(tab, hand, "Close")
    :beside_twice(hand) => for _ in 0..2 {
      press_at(tab, hand, (40.0, 300.0))
      wait(150ms)
    }
  }

  wait(200ms)
  expect tab.count(role(:dialog)) == 0
}

// The view is zoomed in a little, so the barley's tag would move with any pan or zoom.
fn open_zoomed_barley() -> BrowserTab {
  tab = open_paused_bed(width: 560, height: 800)
  use_tool(tab, "Barley", 100, 100)
  tab.press_in(css("canvas"), "+")
  wait(200ms)
  tab
}

test "however the help is opened, scrolled and closed, the bed isn't sown, panned or zoomed" {
  set_time_limit(1920s)
  (opening, scrolling) = each((Opening.click, Scrolling.wheel), (:tap, :swipe), (:key, :keys))
  tab = open_zoomed_barley()
  tab.press("1")
  tags = tab.bounding_boxes(css(".tag"))
  for closing in closings {
    tab.focus(css("canvas"))
    open_help(tab, opening)
    for _ in 0..4 { scroll_down(tab, scrolling) }
    close_help(tab, closing)
    expect tab.bounding_boxes(css(".tag")) == tags
    expect tab.is_focused(if opening == :key { css("canvas") } else { "Help" })
  }
}

test "a mouse or a finger that's down as the help opens does no more, during it or after" {
  set_time_limit(960s)
  (tab, hand) = (open_zoomed_barley(), each(Hand.mouse, :finger))
  tab.press("9")
  tags = tab.bounding_boxes(css(".tag"))
  match hand {
    :mouse => {
      tab.point_at(css("canvas"), 300.0, 500.0)
      tab.pointer_down()
    }
    :finger => tab.finger_down(css("canvas"), 300.0, 500.0)
  }

  for (key, surface) in [("?", css(".help")), ("escape", css("canvas"))] {
    tab.press(key)
    match hand {
      :mouse => tab.point_at(surface, 200.0, 400.0)
      :finger => tab.finger_move(surface, 200.0, 400.0)
    }

    wait(200ms)
    expect tab.bounding_boxes(css(".tag")) == tags
  }
}
