import shading { vec2 }

fn seedling() -> Plant { Plant(1, :poppy, Point.near(vec2(50, 10))) }

// Its one tip has 4000 of the 16,000 that it has earned.
fn fed_seedling() -> Plant {
  var plant = Plant { ..seedling(), pantry: Supplies.of_each(256_000) }
  plant.earn()
  plant.feed_tips()
  plant
}

test "a plant earns from its scarcest supply" {
  var plant = Plant {
    ..seedling(),
    pantry: Supplies { water: 3200, nitrogen: 160, phosphorus: 800 },
  }

  plant.earn()
  expect plant.earned == 10 and plant.stored() == 10
}

test "a tip remembers what it drank, and passes it to the plant" {
  var plant = Plant { ..seedling(), age: seed_turns }
  var soil = Soil(10, Supplies { water: 30_000 })
  plant.drink(edit soil)
  expect plant.tips[0].found == Supplies { water: 100 } and plant.pantry == Supplies { water: 100 }
}

test "a tip that tastes the soil finds just what it would by drinking" (
  found: Supplies,
  water: u16,
) {
  var drinker = Plant { ..seedling(), tips: [Tip { found }] }, taster = copy drinker
  var soil = Soil(10, Supplies { water, nitrogen: 9000, phosphorus: 600_000 })
  taster.taste(soil)
  drinker.drink(edit soil)
  expect taster.tips[0].found == drinker.tips[0].found and taster.pantry == Supplies {}
}

test "a plant feeds best the tip that has found what it lacks" {
  lacking = each(Supply.all)
  var pantry = Supplies.of_each(999)
  for other in Supply.all {
    if other != lacking { pantry.add(Supplies.only(other, 9000)) }
  }

  tips = Supply.all.map(supply => Tip { found: Supplies.only(supply, 1000) })
  var plant = Plant { ..seedling(), pantry, tips, age: 1, earned: 4320, store: 4320 }
  plant.feed_tips()
  expect plant.tips.map(tip => Int(tip.purse))
    == Supply.all.map(supply => if supply == lacking { 1020 } else { 30 })
}

test "a step is paid for by the tip that takes it" {
  var plant = fed_seedling()
  expect plant.extend(0, pi / 2, [])
  expect (plant.earned, plant.stored(), plant.spent()) == (16_000, 14_000, 2000)
  expect plant.tips[0].purse == 2000 and plant.place_of(plant.tips[0]) == vec2(50, 13.1875)
}

test "a tip with no sugar can't move" {
  var plant = seedling()
  expect not plant.extend(0, pi / 2, [])
}

test "a step into a stone is refused, and costs nothing" {
  var plant = fed_seedling()
  expect not plant.extend(0, pi / 2, [Stone.new(vec2(50, 13), 2, 0)])
  expect plant.stored() == 16_000
}

test "an abandoned tip leaves its root, and gives back its savings" {
  var plant = fed_seedling()
  expect plant.extend(0, pi / 2, [])
  plant.abandon(0)
  expect not plant.is_alive() and plant.store == 14_000
  expect plant.roots.segments.size == 1 and plant.dead_ends == [DeadEnd { segment: 0, age: 1 }]
}
