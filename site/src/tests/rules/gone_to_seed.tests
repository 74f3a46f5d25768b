// The last of a plant's life, when it drinks no more and spends what it has left.
import random
import shading { vec2 }
import ../../garden { Garden }
import ../../rules/growth
import ../../rules/soil
import ../../rules/species { Species }
import ../../rules/supplies { Supply }

const bed_width = 1830
const stem = bed_width / 2

// One plant, which has just gone to seed with plenty of both minerals and little water.
fn thirsty_garden(species: Species) -> Garden {
  var garden = Garden.empty(bed_width / soil.cell_mm, 1), steps = 0
  garden.bed.sow(species, stem)
  while not growth.has_gone_to_seed(garden.bed.plants[0]) {
    if steps % 1200 == 0 {
      for mineral in [Supply.nitrogen, :phosphorus] {
        garden.bed.soil.bury(mineral, vec2(stem, 350), 10_000, soil.saturated)
      }
    }

    garden.step()
    steps += 1
  }

  expect garden.bed.plants[0].pantry.scarcest() == :water
  garden
}

// Saturates all that's 90 mm or more from the stem, on the left (-1) or the right (1).
fn soak(edit garden: Garden, side: F32) {
  for x in 5..bed_width by 10 {
    if F32(x - stem) * side < 90 { continue }
    for y in 5..700 by 10 {
      garden.bed.soil.bury(:water, vec2(F32(x), F32(y)), 5, soil.saturated)
    }
  }
}

test "a plant that has gone to seed short of water spends its last sugar where the water is" {
  set_time_limit(120s)
  var garden = thirsty_garden(each(Species.all))
  side: F32 = each(-1, 1)
  earlier = garden.bed.plants[0].roots.segments.size
  soak(edit garden, side)
  garden.run(20)
  laid = garden.bed.plants[0].roots.segments[earlier..]
  on_wet_side = laid.count(segment => (segment.to.mm().x - stem) * side > 0)
  expect on_wet_side > laid.size - on_wet_side
}

test "water that comes after a plant has gone to seed earns it nothing, and doesn't save it" {
  set_time_limit(120s)
  dry = thirsty_garden(each(Species.all))
  var soaked = copy dry
  for side in [F32(-1), 1] { soak(edit soaked, side) }
  expect earnings_to_the_end(soaked) == earnings_to_the_end(dry)
}

// Runs until the plant has died and rotted away, and returns all the sugar that it earned.
fn earnings_to_the_end(take garden: Garden) -> Int {
  var earned = 0
  for _ in 0..240 {
    plant = garden.bed.plants.first() else return earned
    earned = plant.earned

    // A turn by itself, with no rain or seeping, leaves the soil as it was.
    var bed = copy garden.bed, rng = random.new(earned)
    bed.grow(0, edit rng)
    expect bed.soil.cells == garden.bed.soil.cells
    garden.run(1)
  }

  panic("the plant is still there")
}
