import ../tests/helpers/specimens { bury_throughout, sheet_of_first, sown_with }

test "each root is inked by the state that its plant was in on the turn when it was laid" {
  var garden = sown_with(:poppy)
  garden.run(60)
  bury_throughout(edit garden, :phosphorus)
  garden.run(30)
  sheet = sheet_of_first(garden)
  states = marks_at(sheet, 540).map(mark => mark.state)
  sprouted = sheet.roots_at(59).size
  expect states[..3703]
    == List.filled(sprouted, State.sprouting) + List.filled(3703 - sprouted, State.phosphorus)
  expect states[states.size - 1000..].all(state => state == :nitrogen)

  // An earlier age has just its own roots, and is no thicker for those to come.
  early = marks_at(sheet, 180)
  expect early.map(mark => (mark.from, mark.to))
    == sheet.roots.segments[..1430].map(segment => (segment.from, segment.to))
  expect early.map(mark => mark.state) == states[..1430] and early[0].load == 1430
  expect marks_at(sheet, 0).is_empty()
}

test "the five inks differ" {
  expect Set.of(State.all.map(state => "{ink_of(state)}")).size == 5
}

test "a stone's outline is inside it, and close to its edge" (shape: u16, size: u8) {
  stone = Stone.new(vec2(0, 0), 8 + F32(size) / 4, shape)
  for offset in outline_of(stone) {
    expect stone.covers(Point.near(offset * 0.99)) and not stone.covers(Point.near(offset * 1.1))
  }
}

test "the whole view has every root and stone of its sheets" (width: u8, height: u8) {
  canvas = vec2(F32(width) * 8 + 100, F32(height) * 4 + 100)
  sheets = [(vec2(930, 25), 20), (vec2(850, 50), 45)].map(((at, radius)) => {
    var garden = sown_with(:barley)
    garden.bed.bury_stone(Stone.new(at, F32(radius), 1))
    garden.run(6)
    Frozen.of(sheet_of_first(garden))
  })

  view = bounds_of(sheets).whole_view(canvas)
  expect (view.size.x / canvas.x / (view.size.y / canvas.y) - 1).abs() < 0.001
  for sheet in sheets {
    [stone] = sheet.stones else panic("no stone")
    places = sheet.roots.segments.map(segment => place_on(sheet.value, segment.to))
      + outline_of(stone).map(offset => place_on(sheet.value, stone.center) + offset)
    for at in places {
      expect 0 < at.x - view.top_left.x < view.size.x and 0 < at.y - view.top_left.y < view.size.y
    }
  }
}
