// What the page makes of pointers and keys.
import test_tabs { css, open_tab, role, wait }
import ./tabs { colors, open_empty_bed, open_garden, redraw, use_tool }

with test_tabs

test "a press on the blank bed, while the GPU is lost, doesn't pull a plant up later" {
  set_time_limit(480s)
  tab = open_empty_bed()
  use_tool(tab, "Poppy", 0, 100)
  tab.lose_gpu(missing_for: 1s)
  wait(500ms)
  use_tool(tab, "Pull up", 0, 20)
  wait(5s)
  expect tab.count(css("h2", showing: "Poppy")) == 1
}

test "nothing that's done to a bed while it can't be seen changes it" {
  set_time_limit(480s)
  tab = open_garden()
  tab.press("p")
  redraw(tab)
  (figures, picture) = (tab.texts(css(".readout")), colors(tab, -340, 340, 14))
  tab.set_gpu_drawing(false)
  tab.lose_gpu(missing_for: 5s)
  wait(500ms)
  for button in ["New wild bed", "New empty bed", "Barley", "Water", "Stone", "Pull up", "Look"] {
    for x in [-200, 0, 200] { use_tool(tab, button, x, 14) }
  }

  wait(6s)
  redraw(tab)
  expect tab.texts(css(".readout")) == figures and colors(tab, -340, 340, 14) == picture
}

test "holding P down pauses the garden" {
  tab = open_tab("/")
  tab.key_down("p")
  tab.key_repeat("p")
  tab.key_up("p")
  expect tab.attribute(role(:button, "Pause"), "aria-pressed") == "true"
}

test "any key that's held does just what it does when it's tapped" {
  (tapped, held) = (open_tab("/"), open_tab("/"))
  for letter in "0123456789abcdefghijklmnopqrstuvwxyz?".chars {
    key = "{letter}"
    tapped.press(key)
    held.key_down(key)
    held.key_repeat(key)
    held.key_up(key)
    expect held.screen() == tapped.screen()
  }
}

test "a slip from Fast forward onto the next button doesn't lose the gardener's bed" {
  set_time_limit(480s)
  tab = open_empty_bed()
  tab.press("p")
  use_tool(tab, "Barley", 0, 100)
  tab.click("New wild bed")
  wait(200ms)
  tab.click("Bring it back")
  wait(200ms)
  expect tab.texts(css("h2")) == ["Barley, sprouting 6 tips"]
}

test "whatever the gardener made can be brought back, after any number of new beds" {
  set_time_limit(480s)
  tab = open_empty_bed()
  tab.press("p")
  expect tab.count(role(:button, "Bring it back")) == 0
  for k, tool in ["Poppy", "Water", "Stone"] {
    use_tool(tab, tool, 0, 14)
    redraw(tab)
    picture = colors(tab, -60, 60, 14)
    tab.set_gpu_drawing(false)
    for button in ["New empty bed", "New empty bed", "New wild bed"][..=k] {
      tab.click(button)
      wait(100ms)
    }

    tab.click("Bring it back")
    redraw(tab)
    expect colors(tab, -60, 60, 14) == picture
    tab.set_gpu_drawing(false)
    tab.click("New empty bed")
  }
}

test "a seed can be sown with only a keyboard" {
  set_time_limit(480s)
  tab = open_empty_bed()
  tab.press("2")
  for _ in 0..20 {
    if not tab.is_focused(css("canvas")) { tab.press("shift+tab") }
  }

  expect tab.is_focused(css("canvas"))
  tab.press("enter")
  wait(200ms)
  expect tab.has_text(css("h2"), "Barley, sprouting")
}
