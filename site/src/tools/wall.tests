import random as dice { Rng }
import shading { vec2 }
import ../garden { Garden }
import ../layout { between }
import ../rules/species { Species }
import ./stroke { Stroke }

// Presses at the first place, and moves straight to each of the others in this many steps.
fn drag(edit garden: Garden, path: [Vec2], moves: Int) {
  var stroke = Stroke.begin(edit garden, :stone, path[0])
  for leg in 1..path.size {
    for k in 1..=moves {
      stroke.drag(edit garden.bed, path[leg - 1].mix(path[leg], F32(k) / F32(moves)))
    }
  }
}

test "no root gets through a wall that's dragged across the bed" {
  var garden = Garden.empty(44, 1)
  var stroke = Stroke.begin(edit garden, :stone, vec2(0, 150))
  stroke.drag(edit garden.bed, vec2(440, 150))
  garden.bed.sow(each(Species.all), 220)
  garden.run(90)
  segments = garden.bed.plants[0].roots.segments
  expect segments.size > 2000 and segments.all(segment => segment.to.mm().y < 150)
}

test "no root gets round the end of a wall that's dragged past the side of the bed" {
  var garden = Garden.empty(44, 1)
  var stroke = Stroke.begin(edit garden, :stone, vec2(-10, 84))
  stroke.drag(edit garden.bed, vec2(450, 84))
  garden.bed.sow(:barley, 410)
  garden.run(60)
  expect garden.bed.plants[0].roots.segments.count(segment => segment.to.mm().y > 130) == 0
}

// Whether one of the places that divide this line into millimeters passes the test.
fn is_somewhere_on(from: Vec2, to: Vec2, passes: fn(Point) -> Bool) -> Bool {
  count = (to - from).length().to_int_clamped(1, 1000)
  any k in 0..=count { passes(Point.near(from.mix(to, F32(k) / F32(count)))) }
}

test "a wall that's dragged from any edge of the bed to any other is unbroken, and meets both" {
  set_time_limit(120s)
  corners = [vec2(0, 0), vec2(900, 0), vec2(900, 700), vec2(0, 700), vec2(0, 0)]
  var rng = dice.new(1)
  for _ in 0..20_000 {
    var garden = Garden.empty(90, 1)
    edges = List.filled_by(2, _ => rng.below(4))
    ends = edges.map(k => corners[k].mix(corners[k + 1], between(0, 1, edit rng)))
    bend = vec2(between(0, 900, edit rng), between(0, 700, edit rng))
    moves = 1 + rng.below(100)
    var stroke = Stroke.begin(edit garden, :stone, ends[0])
    for k in 1..=moves {
      along = F32(k) / F32(moves)
      stroke.drag(edit garden.bed, ends[0].mix(bend, along).mix(ends[1], along))
    }

    wall = garden.bed.stones
    expect ends.all(end => wall.any(stone => stone.covers(Point.near(end))))

    // A drag that turns back can run onto its own stones, and go on from any of them.
    if (bend + ends[1] - ends[0] * 2).dot(ends[1] - bend) < 0 {
      expect are_all_joined(wall)
    } else {
      for k in 1..wall.size { expect overlap(wall[k - 1], wall[k]) }
    }
  }
}

fn overlap(one: Stone, other: Stone) -> Bool {
  is_somewhere_on(one.center.mm(), other.center.mm(), at => one.covers(at) and other.covers(at))
}

fn are_all_joined(stones: [Stone]) -> Bool {
  var joined: List<Stone> = stones[..1], rest: List<Stone> = stones[1..]
  while rest.find_where(stone => joined.reversed().any(other => overlap(stone, other))) is some(k) {
    joined.push(rest.remove(k))
  }

  rest.is_empty()
}

test "a stone shrinks to fit beside a root, and is refused on top of one" {
  var garden = Garden.empty(44, 1)
  garden.bed.sow(:poppy, 200)
  expect Stroke.begin(edit garden, :stone, vec2(200, 14)) fails Refusal.roots_in_the_way
  _ = Stroke.begin(edit garden, :stone, vec2(216, 20))
  expect garden.bed.stones.size == 1 and garden.bed.stones[0].radius() < 30
}

// The rest are about what the tool does where there are stones already.
test "five presses on one spot lay one stone, which one press pulls up" {
  var garden = Garden.empty(183, 1)
  apart: F32 = each(0, 1)
  for k in 0..5 {
    _ = Stroke.begin(edit garden, :stone, vec2(900 + F32(k) * apart, 300))
  }

  expect garden.bed.stones.size == 1
  _ = Stroke.begin(edit garden, :pull, vec2(900, 300))
  expect garden.bed.stones == []
}

test "a level wall that's traced twice more has no more stones" {
  var garden = Garden.empty(183, 1)
  for _ in 0..3 {
    drag(edit garden, [vec2(200, 300), vec2(1600, 300)], 1)
    expect garden.bed.stones.size == 42
  }
}

test "a wall that's carried on from its last stone keeps barley above it" {
  set_time_limit(120s)
  var garden = Garden.empty(183, 1)
  moves = each(1, 300)
  drag(edit garden, [vec2(0, 150), vec2(915, 150)], moves)
  last = garden.bed.stones.last() else panic("no wall")
  drag(edit garden, [last.center.mm() + vec2(each(-15, 0, 15), 0), vec2(1830, 150)], moves)
  garden.bed.sow(:barley, 915)
  garden.run(80)
  segments = garden.bed.plants[0].roots.segments
  expect segments.size > 2000 and segments.all(segment => segment.to.mm().y < 150)
}

test "a wall that's dragged across a lone stone of any size is unbroken, and lays none in it" {
  set_time_limit(120s)
  var garden = Garden.empty(44, 1)
  lone = Stone.new(vec2(each(204, 215, 221), each(50, 54)), each(9, 20, 45, 69), 1)
  garden.bed.bury_stone(lone)
  expect has_way_down(garden.bed.stones)
  drag(edit garden, [vec2(0, 50), vec2(440, 50)], each(1, 200))
  expect not has_way_down(garden.bed.stones)
  expect not garden.bed.stones[1..].any(stone => lone.covers(stone.center))
}

test "tracing a wall with a stone pulled out of it mends it, with one stone at most" {
  var garden = Garden.empty(44, 1)
  path = [vec2(0, each(50, 60, 70)), vec2(440, 50)]
  drag(edit garden, path, 1)
  _ = Stroke.begin(edit garden, :pull, garden.bed.stones[each(1..12)].center.mm())
  count = garden.bed.stones.size
  drag(edit garden, path, 1)
  expect garden.bed.stones.size <= count + 1 and not has_way_down(garden.bed.stones)
}

test "a press on the part of a stone that stands above the soil lays nothing" (x: u8) {
  var garden = Garden.empty(44, 1)
  _ = Stroke.begin(edit garden, :stone, vec2(F32(x) + 90, -100))
  wall = garden.bed.stones
  for across in -55..=55 {
    for up in 0..55 by 5 {
      at = wall[0].center.mm() + vec2(F32(across), F32(-up))
      if wall[0].covers(Point.near(at)) { _ = Stroke.begin(edit garden, :stone, at) }
    }
  }

  expect garden.bed.stones == wall
}

fn somewhere(edit rng: Rng) -> Vec2 { vec2(between(0, 440, edit rng), between(0, 300, edit rng)) }

// A narrow bed with up to 40 stones in its top half, from the smallest size to the largest.
fn stony_garden(edit rng: Rng) -> Garden {
  var garden = Garden.empty(44, 1)
  for _ in 0..rng.below(41) {
    radius = 9 + between(0, 1, edit rng).powi(3) * 60
    garden.bed.bury_stone(Stone.new(somewhere(edit rng), radius, u16.wrap(rng.next())))
  }

  garden
}

test "any stroke that's made again adds nothing, whatever stones and roots it meets" (seed: u32) {
  set_time_limit(120s)
  var rng = dice.new(seed), garden = stony_garden(edit rng)
  if rng.chance(0.3) {
    garden.bed.sow(:barley, 220) catch _ { return }
    garden.run(rng.below(8))
  }

  path = List.filled_by(1 + rng.below(4), _ => somewhere(edit rng))
  moves = 1 + rng.below(each(3, 100))
  drag(edit garden, path, moves) catch :roots_in_the_way { return }
  wall = garden.bed.stones
  drag(edit garden, path, moves)
  expect garden.bed.stones == wall
}

// The rules can't tell stones that touch by less than a tick from a crack, and would rather seal
// it.
test "going over a straight wall, at any speed and either way, at most seals a hairline" (
  seed: u32,
) {
  (wall, added) = go_over_a_straight_wall(each(seed, 2_564_906_239))
  for extra in added {
    around = [vec2(-0.1, -0.1), vec2(-0.1, 0.1), vec2(0.1, -0.1), vec2(0.1, 0.1)].map(
      offset => Point.near(extra.center.mm() + offset)
    )
    expect wall.any(stone => around.any(at => stone.covers(at)))
    expect not wall.any(stone => around.all(at => stone.covers(at)))
  }
}

test "going over these straight walls adds nothing at all" {
  // The first has two stones that overlap by a fifth of a millimeter.
  for seed in [566_024_481] + List.filled_by(1000, k => k) {
    expect go_over_a_straight_wall(seed).1 == []
  }
}

// Returns the bed's stones after one drag, and those that later ones have added.
fn go_over_a_straight_wall(seed: Int) -> (List<Stone>, List<Stone>) {
  var rng = dice.new(seed), garden = stony_garden(edit rng)
  (start, end) = (somewhere(edit rng), somewhere(edit rng))
  moves = 1 + rng.below(100)
  var in_one_stroke = copy garden
  drag(edit in_one_stroke, [start, end, start, end], moves)
  drag(edit garden, [start, end], moves)
  wall = garden.bed.stones
  along = List.filled_by(4, _ => start.mix(end, between(0, 1, edit rng)))
  drag(edit garden, along, 1 + rng.below(100))
  (wall, garden.bed.stones[wall.size..] + in_one_stroke.bed.stones[wall.size..])
}

// Whether a root could get from the surface to below the stones, by steps of 2 mm.
fn has_way_down(stones: [Stone]) -> Bool {
  var reached = Set<(Int, Int)>(), waiting = List.filled_by(221, k => (k * 2, 0))
  while waiting.pop() is some((x, y)) {
    if y > 380 { return true }
    here = Point.near(vec2(F32(x), F32(y)))
    for next in [(x, y - 2), (x - 2, y), (x + 2, y), (x, y + 2)] {
      if not (0 <= next.0 <= 440 and next.1 >= 0) or reached.has(next) { continue }
      there = Point.near(vec2(F32(next.0), F32(next.1)))
      if stones.all(stone => stone.is_clear_of(here, there)) {
        reached.add(next)
        waiting.push(next)
      }
    }
  }

  false
}

test "a wall from side to side leaves no way down, whatever stones were there" (seed: u32) {
  set_time_limit(120s)
  var rng = dice.new(seed), garden = stony_garden(edit rng)
  var path = List.filled_by(2 + rng.below(3), _ => somewhere(edit rng))
  (path[0].x, path[path.size - 1].x) = (0, 440)
  drag(edit garden, path, 1 + rng.below(each(3, 100)))
  expect not has_way_down(garden.bed.stones)
}

test "a straight wall has no crack along its middle, whatever stones were there" (seed: u32) {
  var rng = dice.new(seed), garden = stony_garden(edit rng)
  (start, end) = (somewhere(edit rng), somewhere(edit rng))
  drag(edit garden, [start, end], 1 + rng.below(each(3, 100)))
  for k in 0..=2000 {
    expect garden.bed.stones.any(stone => stone.covers(Point.near(start.mix(end, F32(k) / 2000))))
  }
}
