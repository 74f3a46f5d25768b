// What the page makes of pointers and keys.
import test_tabs { BrowserTab, css, open_tab, role, wait }
import ../helpers/pixels { color, colors, is_soil, is_stone, redraw }
import ../helpers/tabs { on_canvas, open_empty_bed, open_garden, press_keys, use_tool }

with test_tabs

test "a press on the blank bed, while the GPU is lost, doesn't pull a plant up later" {
  set_time_limit(480s)
  tab = open_empty_bed()
  use_tool(tab, "Poppy", 0, 100)
  tab.lose_gpu(missing_for: 1s)
  wait(500ms)
  use_tool(tab, "Pull up", 0, 20)
  wait(5s)
  expect tab.count(css("h2", showing: "Poppy")) == 1
}

test "nothing that's done to a bed while it can't be seen changes it" {
  set_time_limit(480s)
  tab = open_garden()
  tab.press("p")
  redraw(tab)
  (figures, picture) = (tab.texts(css(".readout")), colors(tab, -340, 340, 14))
  tab.set_gpu_drawing(false)
  tab.lose_gpu(missing_for: 5s)
  wait(500ms)
  for button in ["New wild bed", "New empty bed", "Barley", "Water", "Stone", "Pull up", "Look"] {
    for x in [-200, 0, 200] { use_tool(tab, button, x, 14) }
  }

  wait(6s)
  redraw(tab)
  expect tab.texts(css(".readout")) == figures and colors(tab, -340, 340, 14) == picture
}

test "holding P down pauses the garden" {
  tab = open_tab("/")
  tab.key_down("p")
  tab.key_repeat("p")
  tab.key_up("p")
  expect tab.attribute(role(:button, "Pause"), "aria-pressed") == "true"
}

test "any key that's held does just what it does when it's tapped" {
  (tapped, held) = (open_tab("/"), open_tab("/"))
  for letter in "0123456789abcdefghijklmnopqrstuvwxyz?".chars {
    key = "{letter}"
    tapped.press(key)
    held.key_down(key)
    held.key_repeat(key)
    held.key_up(key)
    expect held.screen() == tapped.screen()

    // The later keys would do nothing while the herbarium was open.
    if key == "h" {
      for tab in [tapped, held] { tab.press("escape") }
    }
  }
}

test "a seed can be sown with only a keyboard" {
  set_time_limit(480s)
  tab = open_empty_bed()
  tab.press("2")
  for _ in 0..20 {
    if not tab.is_focused(css("canvas")) { tab.press("shift+tab") }
  }

  expect tab.is_focused(css("canvas"))
  press_keys(tab, "enter")
  expect tab.has_text(css("h2"), "Barley, sprouting")
}

fn press_times(tab: BrowserTab, key: Str, times: Int) {
  for _ in 0..times { tab.press(key) }
}

// The ring starts 200 mm down the middle of the bed, and an arrow moves it 20 mm up or down.
test "keys can do all that a pointer can: press, drag, single out, zoom and pan" {
  set_time_limit(1920s)
  tab = open_empty_bed()
  tab.focus(css("canvas"))
  press_keys(tab, "p 1 enter left left left 2 enter")
  press_times(tab, "up", 9)
  press_keys(tab, "9 enter")
  expect tab.has_text(css("h2"), "Barley")
  press_keys(tab, "8 enter right right right")
  expect tab.has_text(css("h2"), "Poppy")

  press_times(tab, "down", 9)
  press_keys(tab, "4 enter 7")
  press_times(tab, "down", 8)
  tab.key_down("enter")
  press_times(tab, "down", 7)
  tab.key_up("enter")
  press_times(tab, "down", 8)
  redraw(tab)
  expect color(tab, 0, 200).b > color(tab, 0, 200).r + 15
  expect is_stone(color(tab, 0, 500)) and is_soil(color(tab, 0, 600))

  // The ring is drawn where the tools act.
  (ring, bed) = (tab.bounding_box(css(".ring")), tab.bounding_box(css("canvas")))
  expect (ring.y + ring.height / 2.0 - bed.height * 0.96).abs() < 1.0

  // Close up on the bottom of the bed there's only soil, until the ring pushes the view up.
  tab.set_gpu_drawing(false)
  press_times(tab, "+", 12)
  redraw(tab)
  expect color(tab, 0, -250).b < 100 and not is_stone(color(tab, 0, 500))
  press_times(tab, "up", 90)
  redraw(tab)
  expect is_stone(color(tab, 0, 0))
}

test "a wall that the keys are laying isn't taken over by the pointer, and ends with the focus" {
  set_time_limit(480s)
  tab = open_empty_bed()
  tab.focus(css("canvas"))
  tab.press("7")
  tab.key_down("enter")
  (x, y) = on_canvas(tab, -250, 200)
  tab.point_at(css("canvas"), x, y)
  tab.pointer_down()
  tab.pointer_up()
  press_times(tab, "down", 5)
  tab.press("tab")
  tab.key_up("enter")
  tab.focus(css("canvas"))
  press_times(tab, "down", 10)
  redraw(tab)
  expect is_stone(color(tab, 0, 290))
  expect is_soil(color(tab, -250, 200)) and is_soil(color(tab, 0, 450))
}

test "a pinch zooms in on the place between the fingers, as far as they've spread" {
  set_time_limit(480s)
  tab = open_empty_bed()
  use_tool(tab, "Poppy", -200, 100)
  expect not tab.is_visible(css(".ring"))
  wait(11s)
  press_keys(tab, "p 9")
  before = tab.bounding_boxes(css(".tag"))[0]
  (x, y) = on_canvas(tab, 0, 14)
  for (finger, side) in [(1, -1.0), (2, 1.0)] {
    tab.finger_down(css("canvas"), x + side * 100.0, y, finger: finger)
  }

  for (finger, side) in [(1, -1.0), (2, 1.0)] {
    tab.finger_move(css("canvas"), x + side * 120.0, y, finger: finger)
  }

  for finger in [1, 2] { tab.finger_up(finger: finger) }
  wait(200ms)

  // A tag's icon is on its stem, and starts 11 pixels to the left.
  after = tab.bounding_boxes(css(".tag"))[0]
  expect ((after.x + 11.0 - x) - (before.x + 11.0 - x) * 1.2).abs() < 2.0
  expect after.y == before.y
}
