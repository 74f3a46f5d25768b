import ../garden { Garden }

test "each segment that's laid gets a spark" {
  var garden = Garden.wild(44, 1)
  laid_before = garden.bed.plants[0].roots.segments.size
  for _ in 0..10 { garden.step() }
  plant = garden.bed.plants[0]
  (laid, sparks) = (plant.roots.segments[laid_before..], sparks_of(plant))
  expect 0 < laid.size and sparks.size < plant.tips.size / 2
  expect laid.all(segment => sparks.any(spark => spark.to == segment.to.mm()))
}
