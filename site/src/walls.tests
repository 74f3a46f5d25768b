// What the Stone tool does where there are stones already.
import shading { Vec2, vec2 }
import ./garden { Garden }
import ./tools { Stroke }

// Presses at the first place, and moves straight to each of the others in this many steps.
fn drag(edit garden: Garden, path: [Vec2], moves: Int) {
  var stroke = Stroke.begin(edit garden, :stone, path[0])
  for leg in 1..path.size {
    for k in 1..=moves {
      stroke.drag(edit garden.bed, path[leg - 1].mix(path[leg], F32(k) / F32(moves)))
    }
  }
}

test "five presses on one spot lay one stone, which one press pulls up" {
  var garden = Garden.empty(183, 1)
  apart: F32 = each(0, 1)
  for k in 0..5 {
    _ = Stroke.begin(edit garden, :stone, vec2(900 + F32(k) * apart, 300))
  }

  expect garden.bed.stones.size == 1
  _ = Stroke.begin(edit garden, :pull, vec2(900, 300))
  expect garden.bed.stones == []
}

test "a level wall that's traced twice more has no more stones" {
  var garden = Garden.empty(183, 1)
  for _ in 0..3 {
    drag(edit garden, [vec2(200, 300), vec2(1600, 300)], 1)
    expect garden.bed.stones.size == 42
  }
}
