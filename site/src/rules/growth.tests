import shading { vec2 }
import ./point { Point }
import ./species { Species }
import ./supplies { Supplies, Supply }

fn grown(species: Species, take soil: Soil, turns: Int, stones: [Stone] = []) -> Plant {
  var plant = Plant(1, species, Point.near(vec2(300, 14))), rng = random.new(1)
  for _ in 0..turns { take_turn(edit plant, edit soil, stones, edit rng) }
  plant
}

// Soil that's poor in one supply, and has plenty of the others.
fn soil_short_of(supply: Supply) -> Soil {
  var everywhere = Supplies.of_each(15_000)
  for other in Supply.all {
    if other != supply { everywhere.add(Supplies.only(other, 600_000)) }
  }

  Soil(60, everywhere)
}

// Both patches reach under the seed, since a plant can only back what it has found. The test stops
// before they're packed with roots and used up, when the plant rightly moves on.
test "a plant spends its sugar on the side that has what it lacks" {
  lacking = each(Supply.water, Supply.phosphorus)
  var soil = soil_short_of(lacking)
  soil.bury(:water, vec2(215, 130), 150, 300_000)
  soil.bury(:phosphorus, vec2(385, 130), 150, 300_000)
  segments = grown(each(Species.all), soil, 200).roots.segments
  on_wet_side = segments.count(segment => segment.to.mm().x < 300)
  on_needed_side = if lacking == :water { on_wet_side } else { segments.size - on_wet_side }
  expect on_needed_side > segments.size * 3 / 4
}

test "a plant in good soil comes to have thousands of tips" {
  expect grown(each(Species.all), Soil(60, Supplies.of_each(120_000)), 700).tips.size > 2000
}

test "without phosphorus, a plant gets no further than its seed takes it, and dies" {
  plant = grown(:poppy, Soil(60, Supplies { water: 500_000, nitrogen: 500_000 }), 700)
  expect 600 < plant.roots.segments.size <= 750 and not plant.is_alive()
}

test "a taproot finds its way round a stone" {
  stone = Stone.new(vec2(300, 110), 60, each(1, 2, 3))
  plant = grown(:poppy, Soil(60, Supplies.of_each(80_000)), 200, stones: [stone])
  expect plant.tips.any(tip => tip.rank == :main and plant.place_of(tip).y > 200)
}

test "water that's buried beside an old root brings new tips there" {
  var soil = soil_short_of(:water), rng = random.new(1)
  soil.bury(:water, vec2(300, 450), 200, 100_000)
  var plant = grown(:poppy, soil, 500)
  expect not plant.tips.any(tip => plant.place_of(tip).y < 120)

  soil.bury(:water, vec2(300, 60), 100, 900_000)
  for _ in 0..200 { take_turn(edit plant, edit soil, [], edit rng) }
  expect plant.tips.count(tip => plant.place_of(tip).y < 120) > 200
}

// A gardener can do this by holding each supply on a seed, and its store then grows very large.
test "a plant in saturated soil stays within bounds" {
  var plant = Plant(1, each(Species.all), Point.near(vec2(300, 14))), rng = random.new(1)
  var ground = Soil(160, Supplies.of_each(1_000_000))
  for _ in 0..700 { take_turn(edit plant, edit ground, [], edit rng) }
  expect full_size <= plant.roots.segments.size <= 42_000
}

// Its pantry used to fill up with all three supplies, and it then took itself to be short of water.
test "a large plant in rich soil still knows what it lacks" {
  ground = Soil(60, Supplies { water: 1_000_000, nitrogen: 900_000, phosphorus: 1_000_000 })
  plant = grown(:barley, ground, 150)
  expect plant.tips.size > 4000 and plant.pantry.scarcest() == :nitrogen
}

test "a thirsty plant is no more patient with a dry tip, and no readier to branch it" (
  water: u8,
  more: u8,
  idle: u8,
) {
  var plant = Plant(1, :barley, Point.near(vec2(5, 14))), ground = soil_short_of(:water)
  for _ in 0..260 {
    plant.drink(edit ground)
    plant.earn()
  }

  dry = Tip { found: Supplies { water }, moved_at: plant.age - idle }
  wet = Tip { ..dry, found: Supplies { water: Int(water) + more } }
  expect has_lost_patience(plant, dry) or not has_lost_patience(plant, wet)
  expect budding_chance(plant, dry) <= budding_chance(plant, wet)
}

test "a wet tip is steered just as a dry one is" (tip: Tip, more: Amount, seed: u16) {
  ground = soil_short_of(:water)
  stones = [Stone.new(vec2(300, 60), 20, seed)]
  plant = grown(:poppy, ground, 30, stones: stones)
  dry = Tip { ..tip, segment: seed % plant.roots.segments.size, heading: F32(seed) }
  var for_dry = random.new(seed), for_wet = random.new(seed)
  expect steering.choose_heading(plant, dry, ground, stones, edit for_dry)
    == steering.choose_heading(plant, wetter(dry, more), ground, stones, edit for_wet)
}

test "a bud is no weaker if its parent had found more water" {
  plant = grown(each(Species.all), soil_short_of(:water), each(100, 260))
  expect plant.tips.count(tip => tip.rank.branch is not none and tip.steps > 9) > 3
  for seed, tip in plant.tips {
    for more in [1, 30, 1000, 30_000, 1_000_000] {
      expect branches_a_wet_tip_as_well(plant, tip, more, random.new(seed + more))
    }
  }
}

type Plight = sprouting | thirsty | starving

const pairs = 2000

// A plant that's short of water, and whose tips are all in pairs that differ only in how much of it
// they've found.
fn plant_of_twins(species: Species, plight: Plight, dry: Tip, wet: Tip) -> Plant {
  var ground = Soil(60, Supplies { water: 300_000, nitrogen: 1_000_000, phosphorus: 1_000_000 })
  var plant = grown(species, ground, 85)

  // It saves up, so that it can pay for a few steps of each.
  while plant.age < if plight == :sprouting { 125 } else { 160 } {
    plant.drink(edit ground)
    plant.earn()
  }

  while plight == :starving and not plant.is_starving() { plant.earn() }
  while plant.is_alive() { plant.abandon(0) }
  for k in 0..pairs {
    segment = k % plant.roots.segments.size
    for twin in if k % 2 == 0 { [dry, wet] } else { [wet, dry] } {
      plant.add_tip(Tip { ..twin, segment, heading: F32(k) })
    }
  }

  plant
}

data Fate { kept: Int, steps: Int, buds: Int }

fn fate_of(family: [Tip], twin: Tip) -> Fate {
  kept = family.filter(tip => tip.rank == twin.rank)
  Fate {
    kept: kept.size,
    steps: kept.sum(tip => tip.steps - twin.steps),
    buds: family.size - kept.size,
  }
}

// The proofs take a plant's choices one at a time, and this sees what comes of them all together.
// Where the twins are treated alike, luck still differs, so each bound leaves some room for that.
test "over whole turns, dry tips fare no better than their wet twins" {
  set_time_limit(120s)
  (species, plight) = (each(Species.all), each(Plight.all))
  (little, much) = each((0, 40), (40, 400), (400, 4000), (4000, 40_000), (0, 40_000))
  dry = Tip { rank: :side, vigor: 9000, steps: 10, found: Supplies { water: little } }
  wet = Tip { ..dry, found: Supplies { water: much } }
  var plant = plant_of_twins(species, plight, dry, wet), rng = random.new(little + much)

  // There's nothing more to find here, so what a tip remembers tells which twin it came from.
  var sand = Soil(60, Supplies {}), most_buds = 0
  for _ in 0..24 {
    take_turn(edit plant, edit sand, [], edit rng)
    expect plant.pantry.scarcest() == :water and plant.is_starving() == (plight == :starving)
    of_dry = fate_of(plant.tips.filter(tip => tip.found.water <= little), dry)
    of_wet = fate_of(plant.tips.filter(tip => tip.found.water > little), wet)
    expect of_dry.kept <= of_wet.kept + pairs / 16
    expect of_dry.steps <= of_wet.steps * 9 / 8
    expect of_dry.buds <= of_wet.buds + pairs / 16
    most_buds = max(most_buds, of_wet.buds)
  }

  expect most_buds > 300
}

// A thirsty seedling with two bare roots, which are mirror images. They run along the surface from
// the middle of the bed, almost to its sides.
fn plant_with_twin_roots(species: Species) -> Plant {
  var plant = Plant(1, species, Point.near(vec2(300, 14))), ground = soil_short_of(:water)
  while plant.is_alive() { plant.abandon(0) }
  for heading in [F32(0), tau / 2] { plant.add_tip(Tip { heading, vigor: max_vigor }) }
  while plant.roots.segments.size < 170 {
    plant.drink(edit ground)
    plant.earn()
    plant.feed_tips()
    for index in 0..2 { _ = plant.extend(index, plant.tips[index].heading, []) }
  }

  plant
}

// Adds the same water to each cell near the surface, between these distances from the left side.
fn dampen(edit ground: Soil, left: Int, right: Int, water: Amount) {
  for x in left + 5..right by 10 {
    for y in 5..40 by 10 { ground.bury(:water, vec2(F32(x), F32(y)), 5, water) }
  }
}

test "a watered old root buds as readily behind a wet tip as behind a dry one" {
  var ground = soil_short_of(:water), rng = random.new(1)
  dampen(edit ground, 100, 600, 600_000)  // That leaves only the end of the left root dry.
  plant = plant_with_twin_roots(:cornflower)
  buds = List.filled_by(10_000, _ => scout(plant, ground, edit rng)).filter_map(bud => bud)
  behind_dry = buds.count(bud => plant.place_of(bud).x < 300)
  expect 300 < behind_dry <= (buds.size - behind_dry) * 6 / 5
}

// Water in a cell, in thousands.
type Wetness = Int where 0 <= it <= 330

// All that a plant has put into its roots on one side of the seed.
data Stake { tips: Int = 0, sugar: Int = 0 }

fn Stake.add_side(edit self, plant: Plant, is_left: Bool) {
  tips = plant.tips.filter(tip => (plant.place_of(tip).x < 300) == is_left)
  laid = plant.roots.segments[170..].count(segment => (segment.from.mm().x < 300) == is_left)
  @tips += tips.size
  @sugar += tips.sum(tip => tip.purse) + laid * segment_cost
}

// The twins above differ in what they remember, and these in the soil that they stand in. Whatever
// a turn does counts here, so the bounds leave some room for luck.
test "over whole turns, a root that ends in dry soil fares no better than its twin in wet" (
  species: Species,
  everywhere: Wetness,
  round_old_roots: Wetness,
  round_wet_tip: Wetness,
) {
  set_time_limit(120s)
  seedling = plant_with_twin_roots(species)
  var dry = Stake {}, wet = Stake {}, rng = random.new(everywhere)
  for is_wet_on_left in [true, false] {
    var ground =
      Soil(60, Supplies { water: everywhere * 1000, nitrogen: 1_000_000, phosphorus: 1_000_000 })
    wet_end = if is_wet_on_left { 0 } else { 500 }
    dampen(edit ground, 100, 500, round_old_roots * 1000)
    dampen(edit ground, wet_end, wet_end + 100, round_wet_tip * 1000)
    for _ in 0..400 {
      var plant = copy seedling, soil = copy ground
      for _ in 0..2 { take_turn(edit plant, edit soil, [], edit rng) }
      expect plant.pantry.scarcest() == :water
      wet.add_side(plant, is_wet_on_left)
      dry.add_side(plant, not is_wet_on_left)
    }
  }

  expect dry.tips <= wet.tips * 9 / 8 and dry.sugar <= wet.sugar * 9 / 8
}

// Soil that's dry but for its left half or its right.
fn half_wet_soil(is_wet_on_left: Bool, water: Amount) -> Soil {
  var ground = soil_short_of(:water)
  for x in 5..300 by 10 {
    across = F32(if is_wet_on_left { x } else { x + 300 })
    for y in 5..700 by 10 { ground.bury(:water, vec2(across, F32(y)), 5, water) }
  }

  ground
}

test "at any age, when the water moves, the tips that are in it come to have the best finds" (
  species: Species,
  wetness: Wetness,
  is_wet_on_left: Bool,
) {
  set_time_limit(120s)
  age = each(0, 800, lifespan - 15, lifespan - 5, lifespan)
  water = 100_000 + wetness * 1000
  var plant = plant_with_twin_roots(species), rng = random.new(wetness)
  while plant.age < age {
    var ground = half_wet_soil(not is_wet_on_left, water)
    for _ in 0..min(age - plant.age, 200) {
      plant.drink(edit ground)
      plant.earn()
    }
  }

  var ground = half_wet_soil(is_wet_on_left, water)
  for _ in 0..24 { take_turn(edit plant, edit ground, [], edit rng) }

  // A tip near the middle may only just have crossed it, or have budded from one on the other side.
  left = plant.tips.filter(tip => plant.place_of(tip).x < 200)
  right = plant.tips.filter(tip => plant.place_of(tip).x > 400)
  for wet in if is_wet_on_left { left } else { right } {
    for dry in if is_wet_on_left { right } else { left } {
      expect dry.found.water < wet.found.water
    }
  }
}
