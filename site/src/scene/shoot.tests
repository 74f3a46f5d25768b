import ../garden { Garden }
import ../rules/supplies { Supply }
import ./camera

fn top_of(garden: Garden) -> F32 {
  tops = parts(garden.bed.plants[0], garden.weather()).map(part => (part.base + part.span).y)
  -(tops.min() else 0)
}

test "a shoot grows with its earnings, and still fits under the top of the picture" {
  var garden = Garden.empty(80, 1)
  for supply in Supply.all { garden.bed.soil.bury(supply, vec2(400, 300), 600, 300_000) }
  garden.bed.sow(each(Species.all), 400)
  garden.run(10)
  expect 30 < top_of(garden) < 120
  for _ in 0..200 {
    if not growth.has_gone_to_seed(garden.bed.plants[0]) { garden.run(1) }
  }

  expect 200 < top_of(garden) < camera.sky_height
}
