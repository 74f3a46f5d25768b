fn totals(soil: Soil) -> List<Int> {
  Supply.all.map(supply => soil.cells.sum(cell => cell.amount(supply)))
}

test "a patch goes where it's buried, and holds only what was buried" (supply: Supply) {
  var soil = Soil(30, Supplies {})
  soil.bury(supply, vec2(105, 305), 50, 700)
  expect soil.at(vec2(105, 305)) == Supplies.only(supply, 700)
  expect soil.at(vec2(165, 305)) == Supplies {} and soil.at(vec2(105, 245)) == Supplies {}
}

test "seeping neither makes nor loses anything" (supply: Supply, x: u8, y: u8) {
  var soil = Soil(12, Supplies.of_each(500))
  soil.bury(supply, vec2(F32(x) - 60, F32(y) * 3 - 30), 80, saturated)
  before = totals(soil)
  for _ in 0..10 { soil.seep() }
  expect totals(soil) == before
}

test "water sinks, and phosphorus stays put" {
  var soil = Soil(30, Supplies {})
  soil.bury(:water, vec2(150, 300), 40, saturated)
  soil.bury(:phosphorus, vec2(150, 300), 40, saturated)
  for _ in 0..200 { soil.seep() }
  expect soil.at(vec2(150, 345)).water > 3 * soil.at(vec2(150, 255)).water
  expect soil.at(vec2(150, 345)).phosphorus == 0
}

test "nothing seeps out of one side of the bed and in at the other" {
  var soil = Soil(30, Supplies {})
  soil.bury(:water, vec2(295, 300), 40, saturated)
  soil.seep()
  expect soil.at(vec2(5, 305)).water == 0
}

test "what a tip sips leaves the soil" {
  var soil = Soil(1, Supplies { water: 10_000, nitrogen: 4000 })
  expect soil.sip(vec2(5, 5), 2000) == Supplies { water: 5, nitrogen: 2 }
  expect soil.at(vec2(5, 5)) == Supplies { water: 9995, nitrogen: 3998 }
}
