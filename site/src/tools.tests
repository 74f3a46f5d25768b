import random as dice
import ./layout { between }
import ./rules/bed { Refusal }
import ./layout

fn two_plants() -> Garden {
  var garden = Garden.empty(100, 1)
  garden.bed.sow(:poppy, 200)
  garden.bed.sow(:barley, 800)
  garden.run(20)
  garden
}

test "a quick drag leaves an unbroken trail" {
  var garden = Garden.empty(100, 1)
  var stroke = Stroke.begin(edit garden, :bury(:nitrogen), vec2(100, 300))
  stroke.drag(edit garden.bed, vec2(900, 300))
  for x in 100..880 {
    expect garden.bed.soil.at(vec2(F32(x), 300)).nitrogen > 300_000
  }

  expect garden.bed.soil.at(vec2(500, 400)) == layout.poor_soil
}

test "water that's poured from the sky lands on the soil, and holding adds more" {
  var garden = Garden.empty(100, 1)
  stroke = Stroke.begin(edit garden, :bury(:water), vec2(500, -200))
  expect garden.bed.soil.at(vec2(500, 20)).water == 650_000
  stroke.hold(edit garden.bed, 0.5)
  expect garden.bed.soil.at(vec2(500, 20)).water == 900_000
}

test "no root gets through a wall that's dragged across the bed" {
  var garden = Garden.empty(44, 1)
  var stroke = Stroke.begin(edit garden, :stone, vec2(0, 150))
  stroke.drag(edit garden.bed, vec2(440, 150))
  garden.bed.sow(each(Species.all), 220)
  garden.run(90)
  segments = garden.bed.plants[0].roots.segments
  expect segments.size > 2000 and segments.all(segment => segment.to.mm().y < 150)
}

test "no root gets round the end of a wall that's dragged past the side of the bed" {
  var garden = Garden.empty(44, 1)
  var stroke = Stroke.begin(edit garden, :stone, vec2(-10, 84))
  stroke.drag(edit garden.bed, vec2(450, 84))
  garden.bed.sow(:barley, 410)
  garden.run(60)
  expect garden.bed.plants[0].roots.segments.count(segment => segment.to.mm().y > 130) == 0
}

// Whether one of the places that divide this line into millimeters passes the test.
fn is_somewhere_on(from: Vec2, to: Vec2, passes: fn(Point) -> Bool) -> Bool {
  count = (to - from).length().to_int_clamped(1, 1000)
  any k in 0..=count { passes(Point.near(from.mix(to, F32(k) / F32(count)))) }
}

test "a wall that's dragged from any edge of the bed to any other is unbroken, and meets both" {
  set_time_limit(120s)
  corners = [vec2(0, 0), vec2(900, 0), vec2(900, 700), vec2(0, 700), vec2(0, 0)]
  var rng = dice.new(1)
  for _ in 0..20_000 {
    var garden = Garden.empty(90, 1)
    edges = List.filled_by(2, _ => rng.below(4))
    ends = edges.map(k => corners[k].mix(corners[k + 1], between(0, 1, edit rng)))
    bend = vec2(between(0, 900, edit rng), between(0, 700, edit rng))
    moves = 1 + rng.below(100)
    var stroke = Stroke.begin(edit garden, :stone, ends[0])
    for k in 1..=moves {
      along = F32(k) / F32(moves)
      stroke.drag(edit garden.bed, ends[0].mix(bend, along).mix(ends[1], along))
    }

    wall = garden.bed.stones
    expect ends.all(end => wall.any(stone => stone.covers(Point.near(end))))

    // A drag that turns back can run onto its own stones, and go on from any of them.
    if (bend + ends[1] - ends[0] * 2).dot(ends[1] - bend) < 0 {
      expect are_all_joined(wall)
    } else {
      for k in 1..wall.size { expect overlap(wall[k - 1], wall[k]) }
    }
  }
}

fn overlap(one: Stone, other: Stone) -> Bool {
  is_somewhere_on(one.center.mm(), other.center.mm(), at => one.covers(at) and other.covers(at))
}

fn are_all_joined(stones: [Stone]) -> Bool {
  var joined: List<Stone> = stones[..1], rest: List<Stone> = stones[1..]
  while rest.find_where(stone => joined.reversed().any(other => overlap(stone, other))) is some(k) {
    joined.push(rest.remove(k))
  }

  rest.is_empty()
}

test "a stone shrinks to fit beside a root, and is refused on top of one" {
  var garden = Garden.empty(44, 1)
  garden.bed.sow(:poppy, 200)
  expect Stroke.begin(edit garden, :stone, vec2(200, 14)) fails Refusal.roots_in_the_way
  _ = Stroke.begin(edit garden, :stone, vec2(216, 20))
  expect garden.bed.stones.size == 1 and garden.bed.stones[0].radius() < 30
}

test "a plant is pulled up by its shoot or by a root, and bare soil gives nothing" {
  var garden = two_plants()
  pull_up(edit garden, vec2(500, 650))
  expect garden.bed.plants.size == 2
  on_barley = each(vec2(830, -80), garden.bed.plants[1].roots.segments[300].to.mm())
  pull_up(edit garden, on_barley)
  expect garden.bed.plants.map(plant => plant.species) == [:poppy]
}

// A grown cornflower, and a poppy seed that has just been sown under its leaves.
fn cornflower_and_seed() -> Garden {
  var garden = Garden.empty(60, 1)
  for supply in Supply.all { garden.bed.soil.bury(supply, vec2(300, 20), 300, 200_000) }
  garden.bed.sow(:cornflower, 300)
  garden.run(40)
  garden.bed.sow(:poppy, 340)
  garden
}

test "pulling a root that runs along the surface, or a leaf, takes its plant and not the next" {
  var garden = cornflower_and_seed()
  shallow = garden.bed.plants[0].roots.segments
      .map(segment => segment.to.mm())
      .first_where(at => at.x > 370 and at.y < 14)
    else panic("no shallow root")
  pull_up(edit garden, each(shallow, vec2(335, -90)))
  expect garden.bed.plants.map(plant => plant.species) == [:poppy]
}

test "a press on the empty sky pulls nothing up" {
  var garden = two_plants()
  pull_up(edit garden, vec2(280, -290))
  expect garden.bed.plants.size == 2
}
