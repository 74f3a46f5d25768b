// What the plants' tags say on the page, and where they're drawn.
import test_tabs { BrowserTab, css, wait }
import ../helpers/pixels { let_grow }
import ../helpers/tabs {
  cards, on_canvas, open_empty_bed, open_paused_bed, press, press_keys, use_tool,
}

with test_tabs

test "a tag's words don't lie across the stem of a younger neighbor" {
  set_time_limit(480s)
  tab = open_empty_bed(width: 1280, height: 720)
  use_tool(tab, "Cornflower", 0, 100)
  let_grow(tab, 11s)
  use_tool(tab, "Barley", 120, 100)
  tag = tab.bounding_box(css(".tag", showing: "needs"))
  expect not (tag.x <= on_canvas(tab, 120, 0).0 <= tag.x + tag.width)
}

test "six barleys in a row each have a tag at once, and the one whose figures show is marked" {
  set_time_limit(480s)
  tab = open_paused_bed(width: 1280, height: 720)
  for k in 0..6 { use_tool(tab, "Barley", k * 75, 100) }
  expect tab.count(css(".tag")) == 6
  for k in 0..6 { expect_tied(tab, k, k * 75) }
  expect marked(tab) == [0]

  // With only the fourth fed, its figures differ from the first's.
  for tool in ["Water", "Nitrogen", "Phosphorus"] { use_tool(tab, tool, 225, 60) }
  tab.press("p")
  let_grow(tab, 3s)
  press_keys(tab, "p")
  of_first = tab.texts(css(".readout"))
  tab.click(css(".tag:nth-of-type(4)"))
  wait(200ms)
  expect marked(tab) == [3] and tab.texts(css(".readout")) != of_first
  of_fourth = tab.texts(css(".readout"))

  // Looking at a seed is another way to ask for its figures.
  use_tool(tab, "Look", 0, 16)
  expect marked(tab) == [0] and tab.texts(css(".readout")) == of_first
  use_tool(tab, "Look", 225, 16)
  expect marked(tab) == [3] and tab.texts(css(".readout")) == of_fourth
}

// The tags that are marked, counting from the left.
fn marked(tab: BrowserTab) -> List<Int> {
  List
    .filled_by(tab.count(css(".tag")), k => k)
    .filter(k => tab.attribute(css(".tag:nth-of-type({k + 1})"), "aria-current") == "true")
}

// A tag's string runs from the tag to the seed that's at `x`.
fn expect_tied(tab: BrowserTab, k: Int, x: Int) {
  (tag, string) = (tab.bounding_boxes(css(".tag"))[k], tab.bounding_boxes(css(".strings line"))[k])
  (across, down) = on_canvas(tab, x, 14)
  (left, right) = (string.x, string.x + string.width)
  (at_seed, at_tag) = if (left - across).abs() < (right - across).abs() {
    (left, right)
  } else {
    (right, left)
  }

  expect (at_seed - across).abs() < 2.0 and (string.y + string.height - down).abs() < 2.0
  expect tag.x < at_tag < tag.x + tag.width and tag.y < string.y < tag.y + tag.height
  expect string.width < 45.0 and tag.y + tag.height < down - 5.0
}

test "a poppy's tag says that it's sprouting, what it needs, and that it's gone to seed, and then goes" {
  set_time_limit(1920s)
  tab = open_empty_bed(width: 1280, height: 720)
  use_tool(tab, "Poppy", 0, 100)
  expect_tied(tab, 0, 0)
  expect (tab.bounding_box(css(".tag")).x - 16.0 - on_canvas(tab, 0, 0).0).abs() < 2.0
  tab.press("f")
  var said = List<Text>()
  while tab.texts(css(".tag")).first() is some(words) {
    gist = if words.starts_with("needs ") { "needs" } else { words }
    if said.last() != gist { said.push(gist) }
    wait(1s)
  }

  expect said == ["sprouting", "needs", "gone to seed"] and tab.count(css(".strings line")) == 0
}

test "a poppy that has gone to seed shows its figures unasked, so that its sheet can be made" {
  set_time_limit(1920s)
  tab = open_paused_bed()
  use_tool(tab, "Poppy", 0, 100)
  tab.press("f")
  wait(65s)
  tab.press("p")
  expect tab.has_text(css("h2"), "Poppy, gone to seed") and marked(tab) == [0]
  expect tab.attribute(css(".tag"), "aria-pressed") == "false"
  press(tab, "Make a sheet")
  tab.press("h")
  expect cards(tab) == ["Poppy Still living at 260 s"]
}

test "three barleys that each lack another supply say so, in that supply's color" {
  set_time_limit(960s)
  tab = open_paused_bed(width: 1280, height: 720)
  supplies = ["Water", "Nitrogen", "Phosphorus"]
  for k, lacking in supplies {
    use_tool(tab, "Barley", k * 600 - 600, 14)
    for tool in supplies {
      if tool != lacking { use_tool(tab, tool, k * 600 - 600, 30) }
    }
  }

  press_keys(tab, "f", then: 3s)
  expect tab.texts(css(".tag")) == ["needs water", "needs nitrogen", "needs phosphorus"]
  for supply in ["water", "nitrogen", "phosphorus"] {
    expect tab.texts(css(".tag.tint-{supply}")) == ["needs {supply}"]
    expect tab.count(css(".strings line.tint-{supply}")) == 1
  }
}
