import shading { vec2 }
import ../garden { Garden }
import ../layout
import ./stroke { Stroke }

test "a quick drag leaves an unbroken trail" {
  var garden = Garden.empty(100, 1)
  var stroke = Stroke.begin(edit garden, :bury(:nitrogen), vec2(100, 300))
  stroke.drag(edit garden.bed, vec2(900, 300))
  for x in 100..880 {
    expect garden.bed.soil.at(vec2(F32(x), 300)).nitrogen > 300_000
  }

  expect garden.bed.soil.at(vec2(500, 400)) == layout.poor_soil
}

test "water that's poured from the sky lands on the soil, and holding adds more" {
  var garden = Garden.empty(100, 1)
  stroke = Stroke.begin(edit garden, :bury(:water), vec2(500, -200))
  expect garden.bed.soil.at(vec2(500, 20)).water == 650_000
  stroke.hold(edit garden.bed, 0.5)
  expect garden.bed.soil.at(vec2(500, 20)).water == 900_000
}
