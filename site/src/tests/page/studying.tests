// What the herbarium shows of its sheets.
import shading { vec2 }
import test_tabs { BrowserTab, TestColor, css, wait }
import ../../rules/point { Point }
import ../../rules/stone { Stone }
import ../helpers/boxes { expect_in_window_and_apart }
import ../helpers/specimens { greatest_sheet, sheet_after, sheet_of_first, sown_with }
import ../helpers/tabs { cards, open_herbarium, press_keys, press_on_card, tab_to }

with test_tabs

// The canvas is clear where the paper shows.
fn is_green(seen: TestColor) -> Bool { seen.a > 100 and seen.g > max(seen.r, seen.b) + 40 }

fn is_pink(seen: TestColor) -> Bool {
  seen.a > 100 and seen.r > seen.b + 40 and seen.b > seen.g + 30
}

// Every pixel of a level line, which is `down` of the way down a canvas.
fn row_of(tab: BrowserTab, canvas: Str, down: F64) -> List<TestColor> {
  box = tab.bounding_box(css(canvas))
  List.filled_by(
    box.width.to_int_clamped(0, 2000),
    x => tab.color_at(css(canvas), F64(x), box.height * down),
  )
}

test "each card has a small picture of its own sheet" {
  set_time_limit(240s)
  tab = open_herbarium([sheet_after(60), sheet_after(9)])
  (young, grown) =
    (row_of(tab, "li:first-of-type canvas", 0.4), row_of(tab, "li:last-of-type canvas", 0.4))
  expect young.any(is_green) and not young.any(is_pink) and grown.any(is_pink)
}

fn open_card(tab: BrowserTab, card: Int) {
  tab.click(css(".collection li:nth-of-type({card}) .paper"))
  wait(100ms)
}

// Where one of the ruler's numbers is, down its canvas. `sheet` counts from 1.
fn ruler_at(tab: BrowserTab, cm: Int, sheet: Int = 1) -> F64 {
  box = tab.bounding_box(css("article:nth-of-type({sheet}) .ruler text", text: "{cm}"))
  box.y + box.height / 2.0 - tab.bounding_box(css("article:nth-of-type({sheet}) canvas")).y
}

// The pixels along a level line that's so many centimeters down, going by the ruler.
fn row_at(tab: BrowserTab, cm: F64, sheet: Int = 1) -> List<TestColor> {
  numbers = tab.texts(css("article:nth-of-type({sheet}) .ruler text")).filter_map(n => n.to_int())
  (top, low) = (numbers[0], numbers[numbers.size - 1])
  (top_y, low_y) = (ruler_at(tab, top, sheet: sheet), ruler_at(tab, low, sheet: sheet))
  y = top_y + (low_y - top_y) * (cm - F64(top)) / F64(low - top)
  canvas = "article:nth-of-type({sheet}) canvas"
  row_of(tab, canvas, y / tab.bounding_box(css(canvas)).height)
}

fn is_blank(row: [TestColor]) -> Bool { row.all(seen => seen.a == 0) }

test "a sheet has its plant's figures and a key, and its roots are as deep as the ruler says" {
  set_time_limit(480s)
  tab = open_herbarium([sheet_after(320)])
  tab.resize(500, 900)
  open_card(tab, 1)
  expect tab.texts(css(".label > *")) == [
    "Poppy",
    "Died at 310.3 s",
    "Age 310.3 s",
    "27,761 sugar earned = 0 stored + 27,761 in roots",
    "68.5 m long 70 cm deep 55 cm across",
  ]
  expect tab.texts(css(".key li"))
    == ["Sprouting", "Short of water", "Short of nitrogen", "Short of phosphorus", "Gone to seed"]
  expect row_at(tab, 4.0).any(is_green) and row_at(tab, 69.0).any(is_pink)
  expect is_blank(row_at(tab, 71.0))

  tab.click("All sheets")
  expect cards(tab) == ["Poppy Died at 310.3 s"] and tab.is_focused(css(".collection .paper"))
}

test "a stone is outlined at its true size, with no ink in it" {
  set_time_limit(480s)
  var garden = sown_with(:barley)
  garden.bed.bury_stone(Stone { center: Point.near(vec2(900, 110)), reaches: [40 * 16; 12] })
  garden.run(40)
  tab = open_herbarium([sheet_of_first(garden)])
  tab.resize(500, 900)
  open_card(tab, 1)
  var (run, longest) = (0, 0)
  for seen in row_at(tab, 11.0) {
    run = if 28 <= seen.a <= 36 { run + 1 } else { 0 }
    longest = max(longest, run)
  }

  expect 7.4 < F64(longest) / (ruler_at(tab, 10) - ruler_at(tab, 0)) * 10.0 <= 8.0
}

test "the keys, the wheel, the buttons and a drag zoom and pan a sheet, and the ruler follows" {
  set_time_limit(480s)
  tab = open_herbarium([sheet_after(60)])
  tab.resize(500, 900)
  open_card(tab, 1)
  canvas = css(".plate canvas")
  whole = ruler_at(tab, 35) - ruler_at(tab, 30)
  tab.click("Zoom in")
  expect (ruler_at(tab, 35) - ruler_at(tab, 30) - whole * 2.0).abs() < 1.0

  before = ruler_at(tab, 30)
  tab.point_at(canvas, 100.0, 100.0)
  tab.pointer_down()
  tab.point_at(canvas, 100.0, 160.0)
  tab.pointer_up()
  expect (ruler_at(tab, 30) - before - 60.0).abs() < 1.0
  for _ in 0..10 { tab.press_in(canvas, "up") }
  expect row_at(tab, 4.0).any(is_green) and is_blank(row_at(tab, -0.5))

  tab.press("0")
  expect (ruler_at(tab, 35) - ruler_at(tab, 30) - whole).abs() < 1.0
  tab.scroll_by(canvas, 0.0, -100.0)
  expect ruler_at(tab, 35) - ruler_at(tab, 30) > whole + 2.0
}

fn slide_to(tab: BrowserTab, seconds: Int) {
  tab.type("Age", "{seconds}")
  wait(50ms)
}

// Each stretch of a band, as its ink and the turns that it covers.
fn band_of(tab: BrowserTab, sheet: Int = 1) -> List<Text> {
  rects = ".band:nth-of-type({sheet}) rect"
  List.filled_by(tab.count(css(rects)), k => {
    ["fill", "x", "width"]
      .map(name => tab.attribute(css("{rects}:nth-of-type({k + 1})"), name) else "")
      .join(" ")
  })
}

test "the slider starts at the end, and shows just the roots and figures of each age" {
  set_time_limit(480s)
  sheet = sheet_after(320)
  tab = open_herbarium([sheet])
  tab.resize(500, 900)
  open_card(tab, 1)
  expect tab.value("Age") == "311" and tab.attribute("Age", "max") == "311"
  expect band_of(tab) == ["#2b7d33 0 60", "#ad2468 60 1440", "#382a20 1500 362"]

  slide_to(tab, 30)
  expect tab.texts(css(".age, .sugar"))
    == ["Age 30 s", "1,618 sugar earned = 188 stored + 1,430 in roots"]
  depth = F64(sheet.roots.segments[..1430].map(segment => segment.to.y).max() else 0) / 160.0
  expect row_at(tab, depth - 1.0).any(is_pink) and is_blank(row_at(tab, depth + 1.0))

  tab.press_in("Age", "home")
  expect tab.texts(css(".age, .sugar, .extent"))
    == ["Age 0 s", "0 sugar earned = 0 stored + 0 in roots", "0.00 m long 0 cm deep 0 cm across"]
  expect not is_blank(row_at(tab, 1.4)) and is_blank(row_at(tab, 2.5))
}

test "Play runs through a life in 15 seconds, until it's stopped or the slider is moved" {
  set_time_limit(480s)
  tab = open_herbarium([sheet_after(60)])
  tab.set_frame_rate(10)
  open_card(tab, 1)
  tab.click("Play")
  wait(5s)
  tab.click("Stop")
  wait(2s)
  expect tab.value("Age").to_int() is some(19..=20)
  tab.click("Play")
  wait(9.5s)
  expect tab.value("Age").to_int() is some(56..=59)
  wait(1s)
  expect tab.texts(css(".age")) == ["Age 60 s"]

  tab.click("Play")
  wait(1s)
  slide_to(tab, 45)
  wait(1s)
  expect tab.texts(css(".age")) == ["Age 45 s"] and tab.is_visible("Play")
}

fn compare(tab: BrowserTab, first: Int, second: Int) {
  for card in [first, second] { press_on_card(tab, card, "Compare") }
}

fn pictures_agree(tab: BrowserTab, depths: [F64]) -> Bool {
  depths.all(cm => row_at(tab, cm, sheet: 1) == row_at(tab, cm, sheet: 2))
}

test "two sheets share a slider and a scale, and the shorter life holds at its end" {
  set_time_limit(960s)
  tab = open_herbarium([sheet_after(320), sheet_after(60)])
  tab.resize(500, 700)
  compare(tab, 1, 2)
  expect tab.texts(css(".ending")) == ["Still living at 60 s", "Died at 310.3 s"]
  expect tab.value("Age") == "311" and band_of(tab) == ["#2b7d33 0 60", "#ad2468 60 300"]
  expect band_of(tab, sheet: 2).size == 3 and tab.count(css(".key li")) == 5

  slide_to(tab, 60)
  expect tab.texts(css(".sugar"))
    == List.filled(2, Text("4,111 sugar earned = 408 stored + 3,703 in roots"))
  at_sixty = row_at(tab, 30.0)
  expect at_sixty.any(is_pink) and pictures_agree(tab, [10.0, 30.0])

  slide_to(tab, 90)
  expect tab.texts(css(".age, .sugar")) == [
    "Age 60 s",
    "4,111 sugar earned = 408 stored + 3,703 in roots",
    "Age 90 s",
    "7,222 sugar earned = 586 stored + 6,636 in roots",
  ]
  expect row_at(tab, 30.0) == at_sixty and row_at(tab, 30.0, sheet: 2) != at_sixty

  slide_to(tab, 45)
  whole = ruler_at(tab, 40) - ruler_at(tab, 20)
  for key in ["+", "+", "up"] { tab.press_in(css("article:last-of-type canvas"), key) }
  expect ruler_at(tab, 40) - ruler_at(tab, 20) > whole * 1.4
  expect row_at(tab, 30.0).any(is_pink) and pictures_agree(tab, [20.0, 30.0])
}

test "in any window, nothing hides the figures or the slider, of one sheet or two" {
  set_time_limit(960s)
  tab = open_herbarium([greatest_sheet(), sheet_after(30)])
  for is_pair in [true, false] {
    if is_pair { compare(tab, 1, 2) } else { open_card(tab, 2) }
    for (width, height) in [(320, 568), (600, 560), (760, 500), (768, 1024), (1280, 800)] {
      tab.resize(width, height)
      wait(50ms)
      boxes = tab.bounding_boxes(
        css(
          "dialog header button, .study :is(canvas, .ruler, h3, p, .key li, .band, input), .timeline button"
        )
      )
      expect_in_window_and_apart(boxes, width, height)
      expect not tab.overflows_horizontally(css(".study, .caption, .label p"))
      plates = tab.bounding_boxes(css(".plate canvas"))
      for plate in plates {
        expect (plate.width, plate.height) == (plates[0].width, plates[0].height)
        expect plate.width > 110.0 and plate.height > 200.0
      }
    }

    tab.click("All sheets")
    tab.resize(320, 568)
    expect not tab.overflows_horizontally(css(".collection"))
  }
}

test "the keys alone can compare, replay and discard sheets, and Escape goes back to the bed" {
  set_time_limit(480s)
  tab = open_herbarium([sheet_after(5), sheet_after(8)])
  tab_to(tab, css("li:first-of-type button", text: "Compare"))
  tab.press("enter")
  expect tab.is_visible("Choose a sheet to lay beside that poppy.")
  tab_to(tab, css("li:last-of-type .paper"))
  tab.press("enter")
  tab_to(tab, "Age")
  for key in ["left", "left", "1", "p"] { tab.press(key) }
  expect tab.texts(css(".age")) == ["Age 6 s", "Age 5 s"]

  for key in ["escape", "h"] { tab.press(key) }
  tab_to(tab, css("li:first-of-type button", text: "Discard"))
  tab.press("enter")
  tab_to(tab, "Discard it")
  press_keys(tab, "enter")
  expect cards(tab) == ["Poppy Still living at 5 s"]

  // The button that had the focus has gone, and the bed's keys still do nothing.
  for key in ["1", "p", "?", "escape"] { tab.press(key) }
  expect tab.count(css("dialog")) == 0
  expect tab.attribute(css(".toolbar [aria-pressed=true]"), "aria-label") == "Water"
}

test "nothing that's pressed in the herbarium makes it panic" {
  set_time_limit(960s)
  tab = open_herbarium([sheet_after(1), sheet_after(12, species: :barley), sheet_after(20)])
  tab.set_frame_rate(4)
  if each(true, false) { compare(tab, 1, 3) }
  expect tab.run_random_steps(40) succeeds
}
