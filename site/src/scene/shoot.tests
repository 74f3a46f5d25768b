import ../garden { Garden }
import ./camera

fn top_of(garden: Garden) -> F32 {
  tops = parts(garden.bed.plants[0], garden.weather()).map(part => (part.base + part.span).y)
  -(tops.min() else 0)
}

test "a shoot grows with its earnings, and still fits under the top of the picture" {
  var garden = Garden.wild(80, 1)
  young = top_of(garden)
  garden.run(100)
  expect 60 < young and young + 40 < top_of(garden) < camera.sky_height
}
