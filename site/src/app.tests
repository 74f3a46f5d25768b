import test_tabs { BrowserTab, TestColor, css, open_tab, role, wait }
import ./tests/helpers/pixels {
  color, colors, colors_in, colors_near, is_gray, is_leaf, is_living_root, is_soil, is_stone,
  let_grow, redraw,
}
import ./tests/helpers/tabs { on_canvas, open_empty_bed, open_garden, open_paused_bed, use_tool }

with test_tabs

test "a browser with no GPU is told so" {
  expect open_tab("/").is_visible("This page needs WebGPU.")
}

test "a tool is chosen by its button or its key, and says what it does" {
  tab = open_tab("/")
  expect tab.is_visible("Press or drag to bury water. It spreads and sinks.")
  tab.click("Barley")
  expect tab.is_visible("Press to sow barley, which lets down a fan of roots.")
  tab.press("7")
  expect tab.attribute(role(:button, "Stone"), "aria-pressed") == "true"
  expect tab.attribute(role(:button, "Barley"), "aria-pressed") == "false"
}

test "what's buried shows where it was put, in its own color, even while paused" {
  set_time_limit(480s)
  tab = open_paused_bed()
  use_tool(tab, "Water", -200, 200)
  use_tool(tab, "Nitrogen", 200, 200)
  use_tool(tab, "Phosphorus", -200, 500)
  use_tool(tab, "Stone", 200, 500)
  redraw(tab)

  // Any soil has a few specks of grit and minerals in it.
  expect colors(tab, -220, -180, 200).count(seen => seen.b <= seen.r + 15) <= 3
  expect colors_near(tab, 200, 200).any(seen => seen.g > 110 and seen.g > seen.b + 60)
  expect colors_near(tab, -200, 500).any(seen => seen.r > 130 and seen.b > seen.g + 20)
  expect is_stone(color(tab, 200, 500)) and is_soil(color(tab, 275, 500))
  expect is_soil(color(tab, 0, 350)) and is_soil(color(tab, 0, 15))
  expect color(tab, 0, -250).b > 150
  post = tab.color_at(css("canvas"), 2.0, 300.0)
  expect post.r > 100 and post.r > post.b + 40

  use_tool(tab, "Pull up", 200, 500)
  expect is_soil(color(tab, 200, 500))
}

// Pulling up goes by the same outline that stops the roots, so it can feel for that one's edge.
test "a stone's edge in the picture is its real edge" {
  set_time_limit(480s)
  tab = open_paused_bed()
  stones = [(-150, 200, 1, 0), (150, 200, 0, 1), (-150, 500, -1, 0), (150, 500, 0, -1)]
  for (x, y, _, _) in stones { use_tool(tab, "Stone", x, y) }
  redraw(tab)
  reaches = stones.map(((x, y, right, down)) => {
    var mm = 0
    while is_gray(color(tab, x + right * (mm + 1), y + down * (mm + 1))) { mm += 1 }
    mm
  })

  expect reaches.all(mm => 20 < mm < 56)
  for (beyond, stays) in [(6, true), (-3, false)] {
    tab.set_gpu_drawing(false)
    for k, (x, y, right, down) in stones {
      use_tool(tab, "Pull up", x + right * (reaches[k] + beyond), y + down * (reaches[k] + beyond))
    }

    redraw(tab)
    expect stones.map(((x, y, _, _)) => is_stone(color(tab, x, y))) == List.filled(4, stays)
  }
}

test "a drag lays a wall, which is still there after the GPU has been lost" {
  set_time_limit(480s)
  tab = open_empty_bed()
  tab.click("Stone")
  (start, end) = (on_canvas(tab, -200, 300), on_canvas(tab, 100, 300))
  tab.point_at(css("canvas"), start.0, start.1)
  tab.pointer_down()
  tab.point_at(css("canvas"), end.0, end.1)
  tab.pointer_up()
  tab.point_at(css("canvas"), 390.0, end.1)
  wait(200ms)
  tab.lose_gpu(missing_for: 1s)
  wait(5s)
  redraw(tab)
  expect is_stone(color(tab, 72, 300)) and is_soil(color(tab, 250, 300))
}

test "the gardener is told why a stone or a seed won't go in" {
  set_time_limit(480s)
  tab = open_empty_bed()
  use_tool(tab, "Poppy", 0, 100)
  use_tool(tab, "Barley", 10, 100)
  expect tab.is_visible("That's too close to another plant.")
  wait(2s)
  use_tool(tab, "Stone", 0, 22)
  expect tab.is_visible("Roots are in the way. Try bare soil.")
}

test "the tag of a plant at the bed's edge stays in the window" {
  set_time_limit(480s)
  tab = open_empty_bed()
  use_tool(tab, "Poppy", 370, 100)
  wait(11s)
  tag = tab.bounding_box(css(".tag"))
  expect 300.0 < tag.x and tag.x + tag.width < 400.0
}

test "a plant's tag and figures say what it lacks, and its sugar adds up" {
  set_time_limit(480s)
  tab = open_empty_bed()
  expect tab.is_visible("Nothing is growing. Sow a seed.")
  tab.press("p")
  use_tool(tab, "Water", 0, 30)
  use_tool(tab, "Phosphorus", 0, 30)
  use_tool(tab, "Barley", 0, 100)
  wait(1s)
  expect tab.texts(css("h2")) == ["Barley, sprouting 6 tips"]
  expect tab.texts(css(".readout p")) == ["0 sugar earned = 0 stored + 0 in roots"]

  // Sprouting takes ten of the garden's seconds.
  tab.press("f")
  wait(3s)
  tab.press("p")
  tag = tab.bounding_box(role(:button, "Barley, short of nitrogen"))
  expect (tag.x + tag.width / 2.0 - on_canvas(tab, 0, 0).0).abs() < 2.0
  expect tab.attribute(css(".gauge.tint-nitrogen"), "aria-valuenow")?.to_int() is some(1..=70)
  expect bar_width(tab, "nitrogen") < bar_width(tab, "water") * 0.8

  [earned, stored, in_roots] = numbers_in(tab.texts(css(".readout p"))[0]) else panic("no figures")
  expect earned == stored + in_roots and in_roots > stored > 0
}

fn bar_width(tab: BrowserTab, supply: Str) -> F64 {
  tab.bounding_box(css(".gauge.tint-{supply} div div")).width
}

fn numbers_in(text: Str) -> List<Int> {
  text.replace(",", "").words().list().filter_map(word => word.to_int())
}

test "pressing a plant's tag or root singles out its roots and its figures" {
  set_time_limit(480s)
  tab = open_empty_bed()
  use_tool(tab, "Poppy", -200, 100)
  use_tool(tab, "Barley", 200, 100)
  let_grow(tab, 20s)
  tab.press("p")
  redraw(tab)
  expect tab.has_text(css("h2"), "Poppy") and colors_near(tab, -200, 60).any(is_living_root)

  tab.click(css(".tag:last-of-type"))
  redraw(tab)
  expect tab.has_text(css("h2"), "Barley") and colors_near(tab, 200, 45).any(is_living_root)
  expect not colors_near(tab, -200, 60).any(is_living_root)

  use_tool(tab, "Look", -200, 40)
  expect tab.has_text(css("h2"), "Poppy") and not colors_near(tab, 200, 60).any(is_living_root)
}

test "a new bed is drawn with its own roots, and not the last bed's" {
  set_time_limit(480s)
  tab = open_garden()
  tab.press("p")
  tab.click("New empty bed")
  use_tool(tab, "Poppy", 0, 100)
  redraw(tab)
  expect not colors(tab, -340, 340, 50).any(is_living_root)

  tab.click("New wild bed")
  redraw(tab)
  expect colors(tab, -340, 340, 50).any(is_living_root) and tab.count(css(".tag")) == 2

  // The plants of these two beds have the same ids and ages, so a stale picture could pass for new.
  first_bed = colors(tab, -340, 340, 50).map(is_living_root)
  tab.click("New wild bed")
  redraw(tab)
  second_bed = colors(tab, -340, 340, 50).map(is_living_root)
  expect List
      .filled_by(first_bed.size, k => first_bed[k] != second_bed[k])
      .count(differs => differs)
    > 4
}

test "the wheel zooms in, a drag pans, and tools still work where they're pointed" {
  set_time_limit(480s)
  tab = open_empty_bed()
  use_tool(tab, "Stone", 0, 200)
  redraw(tab)
  expect is_soil(color(tab, 70, 200))

  for _ in 0..20 { tab.scroll_by(css("canvas"), 0.0, -100.0) }
  redraw(tab)
  expect is_stone(color(tab, 70, 200))

  tab.click("Look")
  tab.point_at(css("canvas"), 390.0, 200.0)
  tab.pointer_down()
  tab.point_at(css("canvas"), 190.0, 200.0)
  tab.pointer_up()
  redraw(tab)
  expect is_stone(color(tab, -350, 200)) and not is_stone(color(tab, 70, 200))

  use_tool(tab, "Pull up", -350, 200)
  expect is_soil(color(tab, -350, 200))
}

test "the help explains the colors, and lists the keys" {
  tab = open_tab("/")
  tab.click("Help")
  expect tab.has_text(role(:dialog), "A plant needs water, nitrogen and phosphorus, and earns")
  expect tab.has_text(role(:dialog), "Fast forward")
  tab.click("Close")
  expect tab.count(role(:dialog)) == 0
}

test "a seed shows where it's sown, and then has a green shoot and a spark at its tip" {
  set_time_limit(480s)
  tab = open_empty_bed()
  use_tool(tab, "Poppy", 100, 400)
  let_grow(tab, 3s)
  tab.press("p")
  redraw(tab)
  expect color(tab, 100, 14).r > 150 and is_soil(color(tab, -100, 14))
  expect colors_in(tab, 80, 120, -34, -24).any(is_leaf)
  expect not colors_in(tab, -120, -80, -34, -24).any(is_leaf)

  // The root itself is still too thin to be this bright.
  expect colors_in(tab, 70, 130, 40, 80).any(seen => seen.r > 190)
}

test "close up, an unbroken root leads from each spark back to the seed" {
  set_time_limit(480s)
  tab = open_paused_bed()
  use_tool(tab, "Poppy", 0, 100)
  for _ in 0..30 { tab.scroll_by(css("canvas"), 0.0, -100.0) }
  tab.click("Look")
  for _ in 0..2 {
    tab.point_at(css("canvas"), 200.0, 100.0)
    tab.pointer_down()
    tab.point_at(css("canvas"), 200.0, 380.0)
    tab.pointer_up()
  }

  tab.press("p")
  let_grow(tab, 2s)

  // These looks are a turn or so apart, so most of them fall between two surveys.
  for _ in 0..4 {
    redraw(tab)
    joined = bright_patch(tab, 200, 70)  // That's the foot of the seed.
    grid = List.filled_by(36 * 28, k => (110 + k % 36 * 5, 140 + k / 36 * 5))
    glowing = grid.filter(((x, y)) => tab.color_at(css("canvas"), F64(x), F64(y)).r > 200)
    expect not glowing.is_empty() and glowing.all(pixel => joined.has(pixel))
  }
}

// The pixels that can be reached from this one without going higher or crossing the dark soil.
fn bright_patch(tab: BrowserTab, x: Int, y: Int) -> Set<(Int, Int)> {
  var patch = Set<(Int, Int)>(), tried = Set<(Int, Int)>(), waiting: List<(Int, Int)> = [(x, y)]
  while waiting.pop() is some(pixel) {
    if tried.has(pixel) or pixel.1 < y { continue }
    tried.add(pixel)
    if tab.color_at(css("canvas"), F64(pixel.0), F64(pixel.1)).r < 110 { continue }
    patch.add(pixel)
    for k in 0..9 { waiting.push((pixel.0 + k % 3 - 1, pixel.1 + k / 3 - 1)) }
  }

  patch
}

test "well-fed plants flower in their own colors, and a root that carries water is blue" {
  set_time_limit(960s)
  tab = open_empty_bed()
  for (species, x) in [("Poppy", -250), ("Barley", 0), ("Cornflower", 250)] {
    for tool in ["Water", "Nitrogen", "Phosphorus", species] { use_tool(tab, tool, x, 60) }
  }

  let_grow(tab, 35s)
  for y in [60, 130, 200, 270] { use_tool(tab, "Water", -250, y) }
  let_grow(tab, 6s)
  tab.press("p")
  redraw(tab)
  expect colors_in(tab, -310, -190, -240, -110, gap: 10).any(seen => seen.r > 190 and seen.g < 80)
  expect colors_in(tab, -60, 60, -240, -110, gap: 10)
    .any(seen => seen.g > 140 and seen.r > seen.b + 100)
  expect colors_in(tab, 190, 310, -240, -110, gap: 10).any(seen => seen.b > 190 and seen.r < 90)
  expect colors(tab, -270, -230, 24).any(seen => seen.r > 110 and seen.b > max(seen.r, 170))
}

test "abandoned roots darken where they lie, as a shower passes and night falls" {
  set_time_limit(1920s)
  tab = open_empty_bed()

  // A pot of stones keeps the plant small, and so the test quick.
  for (x, y) in [(-90, 20), (-85, 55), (-65, 85), (-35, 105), (0, 115)] {
    for side in [-1, 1] { use_tool(tab, "Stone", x * side, y) }
  }

  use_tool(tab, "Poppy", 0, 0)
  tab.press("f")
  let_grow(tab, 8s)
  redraw(tab)
  root = colors(tab, -20, 20, 30).find_where(is_living_root) else panic("no living root")
  expect is_soil(color(tab, 250, 8))

  let_grow(tab, 28s)
  redraw(tab)
  expect [-280, -250, -220, -190, -160].any(y => has_streak(colors(tab, 100, 340, y)))
  expect color(tab, 250, 8).b > color(tab, 250, 8).r + 15

  // By now the plant has used up its pot, and died.
  darkened = colors(tab, -20, 20, 30)[root]
  expect 70 < darkened.r < 170 and darkened.r > darkened.b + 35
  expect tab.is_visible("Nothing is growing. Sow a seed.")

  let_grow(tab, 27s)
  redraw(tab)
  expect color(tab, 250, -250).r < 60
}

fn has_streak(line: [TestColor]) -> Bool {
  any k in 1..line.size { line[k].r > line[k - 1].r + 15 }
}
