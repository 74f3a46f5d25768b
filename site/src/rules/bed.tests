import ../tests/helpers/gardening { give_turns, try_to_bury, try_to_sow }
import ./supplies { Supplies }

fn fertile_bed() -> Bed { Bed(Soil(60, Supplies.of_each(100_000))) }

fn run(edit bed: Bed, turns: Int) {
  var rng = random.new(1)
  give_turns(edit bed, turns, edit rng)
}

test "a stone can't be buried on roots until their plant is pulled up" {
  var bed = fertile_bed()
  stone = Stone.new(vec2(300, 90), 60, 1)
  bed.sow(:poppy, 300)
  run(edit bed, 100)
  expect bed.bury_stone(stone) fails Refusal.roots_in_the_way
  _ = bed.uproot(0)
  expect bed.soil.crowding_at(vec2(300, 25)) == 0 and bed.soil.crowding_at(vec2(295, 25)) == 0
  bed.bury_stone(stone)
  expect bed.stones == [stone]
}

test "a seed can't be sown in a stone until that's lifted" {
  var bed = fertile_bed()
  bed.bury_stone(Stone.new(vec2(300, 20), 30, 1))
  expect bed.sow(:poppy, 300) fails Refusal.stone_in_the_way
  expect not bed.lift_stone(vec2(200, 20))
  expect bed.lift_stone(vec2(300, 20))
  bed.sow(:poppy, 300)
}

test "seeds need room, and the bed only holds so many" {
  var bed = fertile_bed()
  bed.sow(:barley, 30)
  expect bed.sow(:poppy, 40) fails Refusal.plant_in_the_way
  for k in 2..=max_living_plants { bed.sow(:barley, F32(k) * 30) }
  expect bed.sow(:poppy, 550) fails Refusal.too_many_plants
}

test "a plant earns less with rivals beside it" {
  var alone = fertile_bed()
  alone.sow(:poppy, 300)
  var crowded = copy alone
  crowded.sow(:barley, 270)
  crowded.sow(:poppy, 330)
  run(edit alone, 700)
  run(edit crowded, 700)
  expect crowded.plants[0].earned < alone.plants[0].earned * 19 / 20
}

type Event = sow(Species, u8) | stone(u8, u8, u16) | wait(u8)

// This checks the proved rules in another way, by measuring what has grown.
test "whatever the gardener does, the sugar adds up and the roots stay out of the stones" (
  events: List<Event>,
) {
  var bed = Bed(Soil(26, Supplies.of_each(30_000)))
  for event in events {
    match event {
      :sow(species, x) => try_to_sow(edit bed, species, x)
      :stone(x, y, shape) => try_to_bury(edit bed, x, y, shape)
      :wait(turns) => run(edit bed, turns / 8)
    }
  }

  for plant in bed.plants {
    expect plant.earned == plant.stored() + 2000 * plant.roots.segments.size
    for segment in plant.roots.segments {
      expect not bed.stones.any(stone => stone.covers(segment.to))
    }
  }
}

test "a diary has what its plant had after each turn, up to its death" {
  var bed = Bed(Soil(60, Supplies { water: 500_000, nitrogen: 500_000 }))
  bed.sow(each(Species.all), 300)
  var seen: List<(Int, Int, Int)> = [(0, 0, 0)], rng = random.new(1)
  while bed.plants[0].is_alive() {
    bed.grow(0, edit rng)
    plant = bed.plants[0]
    seen.push((plant.earned / 2000, plant.stored() / 2000, plant.roots.segments.size))
  }

  run(edit bed, 20)
  entries = bed.plants[0].diary.entries
  expect entries.map(entry => (entry.sugar.earned, entry.sugar.stored, entry.sugar.in_roots))
    == seen
  expect entries[..60].all(entry => entry.state == :sprouting)
  expect entries[60..].all(entry => entry.state == :phosphorus)
}
