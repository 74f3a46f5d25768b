test "a wild garden opens with rivals that already have roots" {
  plants = Garden.wild(each(44, 160, 260), 1).bed.plants
  expect plants.size >= 2 and plants.all(plant => plant.roots.segments.size > 300)
}

test "every plant gets six turns a second" {
  var garden = Garden.wild(160, 1)
  ages = garden.bed.plants.map(plant => plant.age + 6)
  garden.run(1)
  expect garden.bed.plants.map(plant => plant.age) == ages
}
