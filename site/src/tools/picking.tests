import random
import shading { vec2, white }
import ../layout { between }
import ../rules/species { Species }
import ../rules/supplies { Supply }
import ../scene/part { Part }
import ../scene/quads { is_on }
import ../scene/strand { Strand, Style }

fn two_plants() -> Garden {
  var garden = Garden.empty(100, 1)
  garden.bed.sow(:poppy, 200)
  garden.bed.sow(:barley, 800)
  garden.run(20)
  garden
}

test "a plant is pulled up by its shoot or by a root, and bare soil gives nothing" {
  var garden = two_plants()
  pull_up(edit garden, vec2(500, 650))
  expect garden.bed.plants.size == 2
  on_barley = each(vec2(830, -80), garden.bed.plants[1].roots.segments[300].to.mm())
  pull_up(edit garden, on_barley)
  expect garden.bed.plants.map(plant => plant.species) == [:poppy]
}

// A grown cornflower, and a poppy seed that has just been sown under its leaves.
fn cornflower_and_seed() -> Garden {
  var garden = Garden.empty(60, 1)
  for supply in Supply.all { garden.bed.soil.bury(supply, vec2(300, 20), 300, 200_000) }
  garden.bed.sow(:cornflower, 300)
  garden.run(40)
  garden.bed.sow(:poppy, 340)
  garden
}

test "pulling a root that runs along the surface, or a leaf, takes its plant and not the next" {
  var garden = cornflower_and_seed()
  shallow = garden.bed.plants[0].roots.segments
      .map(segment => segment.to.mm())
      .first_where(at => at.x > 370 and at.y < 14)
    else panic("no shallow root")
  pull_up(edit garden, each(shallow, vec2(335, -90)))
  expect garden.bed.plants.map(plant => plant.species) == [:poppy]
}

test "a press on the empty sky pulls nothing up" {
  var garden = two_plants()
  pull_up(edit garden, vec2(280, -290))
  expect garden.bed.plants.size == 2
}

// What a press picks has to be what the gardener sees there, so the next test asks the shaders.
data Likeness { parts: List<Part>, strands: List<Strand> }

// Whether any of the plant is drawn in a pixel at this place. The shaders widen a shape by up to a
// pixel, so a large pixel finds whatever is near.
fn Likeness.shows_at(self, at: Vec2, leaf_pixel: F32, root_pixel: F32) -> Bool {
  style = Style { age: 1e6, seed: at, opacity: 1, pixel_size: root_pixel }
  @parts.any(
    part => is_on(part.quad(leaf_pixel), at) and part.color_at(at, white, leaf_pixel).a > 0
  ) or @strands.any(strand => (strand.to - at).length() < 50 and strand.color_at(at, style).a > 0)
}

// Four rivals of different ages, close enough for their leaves and their roots to mingle.
fn tangled_garden(edit rng: random.Rng) -> Garden {
  var garden = Garden.empty(60, rng.below(1000))
  for supply in Supply.all { garden.bed.soil.bury(supply, vec2(300, 0), 250, 100_000) }
  garden.run(rng.below(120))
  for k in [2, 0, 3, 1] {
    garden.bed.sow(Species.all[rng.below(3)], F32(k) * 70 + between(170, 210, edit rng))
    garden.run(rng.below(15))
  }

  garden
}

test "a press picks the plant that shows there, and none if no plant shows near it" {
  set_time_limit(120s)
  var rng = random.new(each(1..=6)), on_leaves = 0, on_roots = 0, on_nothing = 0
  garden = tangled_garden(edit rng)
  plants = garden.bed.plants.map(plant => Likeness {
    parts: shoot.parts(plant, garden.weather()),
    strands: survey.strands(plant),
  })

  for _ in 0..3000 {
    at = vec2(between(150, 450, edit rng), between(-150, 100, edit rng))
    seen = plants.find_where(plant => plant.shows_at(at, 0.01, 0.01)) else continue

    // Where two plants touch, it may pick either.
    if plants.count(plant => plant.shows_at(at, 8, 0.1)) > 1 { continue }
    expect plant_near(garden, at) == seen
    if at.y < 0 { on_leaves += 1 } else { on_roots += 1 }
  }

  for _ in 0..100 {
    at = vec2(between(0, 600, edit rng), between(-300, 400, edit rng))
    if plants.any(plant => plant.shows_at(at, 20, 28)) { expect plant_near(garden, at) is not none }
    if plants.any(plant => plant.shows_at(at, 80, 80)) { continue }
    expect plant_near(garden, at) is none
    on_nothing += 1
  }

  expect on_leaves > 20 and on_roots > 20 and on_nothing > 20
}
