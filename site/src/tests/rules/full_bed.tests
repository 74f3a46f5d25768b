// The most that a gardener can ask of the program: the widest bed, with as many plants and stones
// as it takes, in soil that's kept saturated.
import shading { vec2 }
import ../../garden { Garden }
import ../../page/report { Report }
import ../../rules/bed { Refusal }
import ../../rules/plant { Plant }
import ../../rules/soil
import ../../rules/species { Species }
import ../../rules/stone { Stone }
import ../../rules/supplies { Supplies, Supply }
import ../../scene/camera
import ../../scene/root_picture { RootPicture }
import ../../scene/shoot
import ../../weather { Weather }

fn full_garden() -> Garden {
  var garden = Garden.empty(camera.columns_for(vec2(100_000, 100)), 1)
  for k in 0..200 {
    (column, row) = (F32(k % 40), F32(k / 40))
    garden.bed.bury_stone(Stone.new(vec2(column * 65 + row * 16, row * 120 + 100), 24, u16(k)))
  }

  for k in 0..10 { garden.bed.sow(Species.all[k % 3], F32(k) * 260 + 130) }
  saturate(edit garden)
  garden
}

fn saturate(edit garden: Garden) {
  for supply in Supply.all {
    garden.bed.soil.bury(supply, vec2(1300, 350), 10_000, soil.saturated)
  }
}

test "a full bed takes no more plants or stones" {
  var garden = full_garden()
  expect garden.bed.soil.width() == 2600
  expect garden.bed.soil.cells.all(cell => cell == Supplies.of_each(1_000_000))
  expect garden.bed.sow(:poppy, 260) fails Refusal.too_many_plants
  expect garden.bed.bury_stone(Stone.new(vec2(260, 40), 10, 1)) fails Refusal.too_many_stones
}

test "a full bed grows to its limit, dies and rots away" {
  set_time_limit(240s)
  var garden = full_garden(), most_tips = 0, most_segments = 0
  for _ in 0..24 {
    garden.run(10)
    saturate(edit garden)
    for plant in garden.bed.plants { expect_within_bounds(plant, garden.weather()) }
    most_tips = max(most_tips, garden.bed.plants.sum(plant => plant.tips.size))
    most_segments = max(most_segments, garden.bed.plants.sum(plant => plant.roots.segments.size))
  }

  expect most_tips > 100_000 and most_segments == 10 * 42_000
  expect garden.bed.plants.is_empty()
  for x in 5..2600 by 10 {
    for y in 5..700 by 10 {
      expect garden.bed.soil.crowding_at(vec2(F32(x), F32(y))) == 0
    }
  }
}

// This also works out all that a frame would show of the plant.
fn expect_within_bounds(plant: Plant, weather: Weather) {
  // A pantry that had filled up would hide what its plant lacks.
  expect Supply.all.all(supply => plant.pantry.amount(supply) < 28_000_000)

  sugar = Report.of(plant).sugar
  expect sugar.earned == sugar.stored + plant.roots.segments.size and sugar.stored >= 0
  expect shoot.parts(plant, weather).all(part => (part.base + part.span).y > -camera.sky_height)
  _ = RootPicture(plant)
}
