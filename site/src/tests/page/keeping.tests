// Keeping sheets in the browser's storage.
import test_tabs { BrowserTab, css, open_tab, role, wait }
import ../../herbarium/saving
import ../helpers/specimens { greatest_sheet, sheet_after, specimen_of }
import ../helpers/tabs {
  cards, open_empty_bed, open_herbarium, press, press_keys, press_on_card, reload_herbarium,
  use_tool,
}

with test_tabs

// A bed with one poppy, which has had a second to grow.
fn open_seedling() -> BrowserTab {
  tab = open_empty_bed()
  use_tool(tab, "Poppy", 0, 100)
  wait(1s)
  tab
}

// The bed goes on between them, so each is of a different age.
fn make_sheets(tab: BrowserTab, count: Int) {
  for _ in 0..count { press(tab, "Make a sheet", then: 200ms) }

  press(tab, "Open it")
}

fn kept_count(tab: BrowserTab) -> Int { tab.count(css("button", text: "Kept")) }

test "twelve kept sheets outlast thirteen more and a reload, until one is discarded" {
  set_time_limit(1920s)
  tab = open_seedling()
  make_sheets(tab, 12)
  expect tab.has_text(role(:dialog), "Only the sheets that you keep outlast a reload")
  for card in 1..=12 { press_on_card(tab, card, "Keep") }
  kept = cards(tab)
  expect Set.of(kept).size == 12 and kept_count(tab) == 12
  tab.press("escape")
  make_sheets(tab, 1)
  oldest_loose = cards(tab)[0]
  tab.press("escape")
  make_sheets(tab, 12)
  expect cards(tab).size == 24 and cards(tab)[12..] == kept and not cards(tab).has(oldest_loose)

  press_on_card(tab, 1, "Keep")
  expect tab.is_visible("You can keep 12 sheets. Discard a kept one to make room.")
  expect kept_count(tab) == 12

  reload_herbarium(tab)
  expect cards(tab) == kept
  press_on_card(tab, 1, "Discard")
  press(tab, "Discard it")
  reload_herbarium(tab)
  expect cards(tab) == kept[1..]
}

test "if the browser can't save a sheet, the gardener is told, and it stays loose" {
  set_time_limit(960s)
  tab = open_seedling()
  make_sheets(tab, 2)
  tab.set_storage_full(true)
  press_on_card(tab, 1, "Keep")
  expect tab.is_visible("The browser couldn't save that sheet, so it stays loose.")
  expect (cards(tab).size, kept_count(tab)) == (2, 0)

  tab.click("Dismiss")
  tab.set_storage_full(false)
  press_on_card(tab, 2, "Keep")
  kept = cards(tab)[1]
  reload_herbarium(tab)
  expect cards(tab) == [kept]
}

test "discarding a kept sheet asks first, and Escape only answers that question" {
  tab = open_herbarium([sheet_after(2)])
  press_on_card(tab, 1, "Discard")
  expect tab.is_visible("Discard this kept sheet?")
  press_keys(tab, "escape")
  expect cards(tab) == ["Poppy Still living at 2 s"] and tab.stored_file("sheets/0") is not none
}

test "a damaged sheet is left out with a notice, and the others open" {
  tab = open_herbarium([sheet_after(1), sheet_after(2), sheet_after(3)])
  notice = "The herbarium has left out 1 saved sheet that couldn't be read."
  expect cards(tab).size == 3 and not tab.is_visible(notice)
  var damaged = (tab.stored_file("sheets/1") else panic("it isn't saved")).body
  damaged[damaged.size / 2] ^= 1
  tab.store_file("sheets/1", damaged)
  tab.reload()
  wait(300ms)
  expect tab.has_text(css(".toast"), notice)
  press_keys(tab, "h")
  expect tab.count(css(".toast")) == 1 and tab.has_text(css(".collection"), notice)
  expect cards(tab) == ["Poppy Still living at 3 s", "Poppy Still living at 1 s"]
}

test "tabs share their kept sheets" {
  first = open_herbarium([sheet_after(1), sheet_after(2)])
  second = open_tab("/")
  reload_herbarium(second)
  for (tab, card) in [(first, 1), (second, 2)] { press_on_card(tab, card, "Discard") }
  for tab in [first, second] { tab.click("Discard it") }
  first.store_file("sheets/2", saving.pack(specimen_of(sheet_after(3), 2)))
  wait(500ms)
  for tab in [first, second] { expect cards(tab) == ["Poppy Still living at 3 s"] }
}

test "sheets that another tab kept at the same moment are never dropped for being too many" {
  expect cards(open_herbarium(List.filled(13, sheet_after(1)))).size == 13
}

// The first sheet's figures and a few hundred of its pixels, at some of its ages, and its band.
fn replay_first(tab: BrowserTab) -> List<Text> {
  tab.click(css(".collection li:first-of-type .paper"))
  var seen = tab.bounding_boxes(css(".band rect")).map(box => "{box.x} {box.width}")
  for seconds in [tab.value("Age"), "60", "5"] {
    tab.type("Age", seconds)
    wait(100ms)
    seen.extend(tab.texts(css(".label")))
    for k in 0..300 {
      color = tab.color_at(css(".plate canvas"), F64(k), F64(k + 50))
      seen.push("{color.r} {color.g} {color.b} {color.a}")
    }
  }

  seen
}

test "a plant that dies at the greatest size gets a sheet, which is the same after a reload" {
  set_time_limit(1920s)
  tab = open_empty_bed()
  for tool in ["Water", "Nitrogen", "Phosphorus"] {
    for (x, y) in [(-150, 80), (0, 80), (150, 80), (-150, 230), (0, 230), (150, 230), (0, 380)] {
      use_tool(tab, tool, x, y)
    }
  }

  use_tool(tab, "Barley", 0, 100)
  tab.press("f")
  while tab.count(css(".tag")) > 0 { wait(2s) }
  tab.press("h")
  press_on_card(tab, 1, "Keep")
  before = replay_first(tab)
  expect before.any(line => line.starts_with("Barley Died") and line.contains("42,000 in roots"))
  expect before.count(line => line != "0 0 0 0") > 200  // The pixels aren't all bare paper.
  reload_herbarium(tab)
  expect cards(tab).size == 1 and replay_first(tab) == before
}

test "twelve sheets of the greatest size, each among 200 stones, outlast a reload" {
  set_time_limit(960s)
  expect kept_count(open_herbarium(List.filled(12, greatest_sheet()))) == 12
}

test "of two Keeps that come at once for the last place, one is refused" {
  set_time_limit(960s)
  tab = open_seedling()
  for k in 0..11 {
    tab.store_file("sheets/{k}", saving.pack(specimen_of(sheet_after(1), k)))
  }

  make_sheets(tab, 2)
  for card in [1, 2, 1] {
    tab.fire_event(css("li:nth-of-type({card}) .actions button:nth-of-type(2)"), "click")
  }

  wait(200ms)
  expect tab.count(css(".toast", showing: "You can keep 12 sheets.")) == 1
  reload_herbarium(tab)
  expect cards(tab).size == 12
}
