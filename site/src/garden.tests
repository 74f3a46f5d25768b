import shading

test "a wild garden opens with rivals that already have roots" {
  plants = Garden.wild(each(44, 160, 260), 1).bed.plants
  expect plants.size >= 2 and plants.all(plant => plant.roots.segments.size > 300)
}

test "every plant gets six turns a second" {
  var garden = Garden.wild(160, 1)
  ages = garden.bed.plants.map(plant => plant.age + 6)
  garden.run(1)
  expect garden.bed.plants.map(plant => plant.age) == ages
}

test "a shower wets the top of the bed, which then dries" {
  var garden = Garden { bed: layout.empty_bed(44), rng: random.new(1) }
  top = shading.vec2(5, 5)
  garden.run(95)
  expect garden.bed.soil.at(top).water < 60_000
  garden.run(20)
  expect garden.bed.soil.at(top).water > 500_000
  garden.run(110)
  expect garden.bed.soil.at(top).water < 200_000
}
