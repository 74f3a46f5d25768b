import shading

test "a wild garden opens with rivals that already have roots" {
  plants = Garden.wild(each(44, 160, 260), 1).bed.plants
  expect plants.size >= 2 and plants.all(plant => plant.roots.segments.size > 300)
}

test "every plant gets six turns a second" {
  var garden = Garden.wild(160, 1)
  ages = garden.bed.plants.map(plant => plant.age + 6)
  garden.run(1)
  expect garden.bed.plants.map(plant => plant.age) == ages
}

test "a shower wets the top of the bed, which then dries" {
  var garden = Garden.empty(44, 1)
  top = shading.vec2(5, 5)
  garden.run(125)
  expect garden.bed.soil.at(top).water < 60_000
  garden.run(20)
  expect garden.bed.soil.at(top).water > 500_000
  garden.run(110)
  expect garden.bed.soil.at(top).water < 200_000
}

test "left alone, a wild garden goes on for generations, and its dead rot away" {
  set_time_limit(120s)
  var garden = Garden.wild(60, 1)
  for _ in 0..15 {
    garden.run(60)
    expect garden.bed.plants.any(plant => plant.is_alive()) and garden.bed.plants.size <= 6
  }

  expect garden.bed.plants[0].id > 4
  expect garden.bed.plants.any(plant => plant.roots.segments.size > 10_000)
}

test "nothing comes up in an empty bed" {
  var garden = Garden.empty(44, 1)
  garden.run(60)
  expect garden.bed.plants.is_empty()
}
