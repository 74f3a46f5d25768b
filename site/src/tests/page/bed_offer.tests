// The offer of a bed that has been set aside, as the page shows it.
import test_tabs { BrowserTab, css, role, wait }
import ../helpers/pixels { colors, redraw }
import ../helpers/tabs {
  open_empty_bed, open_garden, open_paused_bed, plants, press, press_at, press_keys, use_tool,
}

with test_tabs

const just_left = "Your bed has been set aside."
const earlier = "The last bed that you worked in is still set aside."

test "a slip from Fast forward onto the next button doesn't lose the gardener's bed" {
  set_time_limit(480s)
  tab = open_paused_bed()
  use_tool(tab, "Barley", 0, 100)
  press(tab, "New wild bed")
  press(tab, "Bring it back")
  expect tab.texts(css("h2")) == ["Barley, sprouting 6 tips"]
}

test "whatever the gardener made can be brought back, after any number of new beds" {
  set_time_limit(480s)
  tab = open_paused_bed()
  expect tab.count(role(:button, "Bring it back")) == 0
  for k, tool in ["Poppy", "Water", "Stone"] {
    use_tool(tab, tool, 0, 14)
    redraw(tab)
    picture = colors(tab, -60, 60, 14)
    tab.set_gpu_drawing(false)
    for button in ["New empty bed", "New empty bed", "New wild bed"][..=k] { press(tab, button) }

    tab.click("Bring it back")
    redraw(tab)
    expect colors(tab, -60, 60, 14) == picture
    tab.set_gpu_drawing(false)
    tab.click("New empty bed")
  }
}

test "the notice says whether it's the bed that was just left that's set aside" {
  set_time_limit(960s)
  tab = open_empty_bed()
  expect tab.count(css(".toast")) == 0
  tab.press("p")
  use_tool(tab, "Barley", 0, 100)
  press(tab, "New wild bed")
  expect tab.is_visible(just_left)
  press(tab, "Dismiss", then: 600ms)
  tab.click(css(".tag:first-of-type"))
  press(tab, "New empty bed")
  expect tab.is_visible(earlier) and not tab.is_visible(just_left)

  tab.press("h")
  press(tab, "Back to the bed", then: 600ms)
  expect tab.is_visible(earlier)
  press(tab, "Bring it back", then: 600ms)
  expect plants(tab) == ["Barley, sprouting"] and tab.count(css(".toast")) == 0

  // Bringing one back sets aside a bed that's been worked in, as starting a new one does.
  for _ in 0..2 { press(tab, "New empty bed") }
  use_tool(tab, "Poppy", 0, 100)
  for species in ["Barley", "Poppy"] {
    press(tab, "Bring it back", then: 600ms)
    expect plants(tab) == ["{species}, sprouting"] and tab.is_visible(just_left)
  }
}

test "a press that's refused doesn't count as working in a bed" {
  set_time_limit(480s)
  tab = open_garden()
  press_keys(tab, "p 1")
  string = tab.bounding_boxes(css(".strings line"))[0]
  press_at(tab, :mouse, (string.x, string.y + string.height))
  wait(100ms)
  expect tab.is_visible("That's too close to another plant.")
  press(tab, "New empty bed")
  expect tab.count(role(:button, "Bring it back")) == 0

  for tool in ["Stone", "Poppy"] { use_tool(tab, tool, 0, 0) }
  expect tab.is_visible("A seed can't be sown in a stone.") and plants(tab) == []
}

fn open_with_two_plants_set_aside() -> BrowserTab {
  tab = open_paused_bed()
  use_tool(tab, "Poppy", -100, 100)
  use_tool(tab, "Barley", 100, 100)
  press(tab, "New empty bed")
  tab
}

test "a bed that's asked for while the GPU is lost is still offered afterward, and comes back" {
  set_time_limit(480s)
  tab = open_with_two_plants_set_aside()
  tab.lose_gpu(missing_for: 1s)
  wait(400ms)
  tab.click("Bring it back")
  wait(6s)
  expect plants(tab) == [] and tab.is_visible(just_left)
  press(tab, "Bring it back", then: 600ms)
  expect plants(tab) == ["Poppy, sprouting", "Barley, sprouting"] and tab.count(css(".toast")) == 0
}

// Each of these can keep an order from being carried out, or cut the offer's notice short.
type Mishap = gpu_lost | pressed_again | long_loss | herbarium | gpu_returning | new_bed

test "whatever goes wrong round a press, the bed is back or is still offered" {
  set_time_limit(1920s)
  tab = open_with_two_plants_set_aside()
  for mishap in Mishap.all {
    if mishap == :new_bed {
      tab.click("New empty bed")
    } else {
      tab.lose_gpu(missing_for: if mishap == :long_loss { 25s } else { 1s })
      wait(if mishap == :gpu_returning { 2s } else { 400ms })
    }

    press(tab, "Bring it back", then: 600ms)
    match mishap {
      :pressed_again => tab.click("Bring it back")
      :long_loss => wait(25s)
      :herbarium => for key in ["h", "escape"] { tab.press(key) }
      else => {}
    }

    wait(3s)
    if plants(tab) == [] { press(tab, "Bring it back", then: 600ms) }
    expect plants(tab) == ["Poppy, sprouting", "Barley, sprouting"]
    expect tab.count(css(".toast")) == 0
    press(tab, "New empty bed")
  }
}

test "an offer that has waited for the GPU still ends, 20 seconds after the picture returns" {
  set_time_limit(960s)
  tab = open_with_two_plants_set_aside()
  tab.lose_gpu(missing_for: 1s)
  wait(400ms)
  tab.click("Bring it back")
  tab.hover("Pause")  // A notice's time stops under the pointer.
  wait(21s)
  expect tab.is_visible(just_left)
  wait(2s)
  expect not tab.is_visible(just_left)
}
