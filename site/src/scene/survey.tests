import ../garden { Garden }

fn grown_poppy() -> Plant {
  var garden = Garden.empty(44, 1)
  garden.bed.sow(:poppy, 220)
  garden.run(80)
  garden.bed.plants[0]
}

test "a segment is drawn alive just if it's on the way from a tip to the seed" {
  plant = grown_poppy()
  var is_used = List.filled(plant.roots.segments.size, false)
  for tip in plant.tips {
    var next = tip.segment
    while next is some(index) {
      is_used[index] = true
      next = plant.roots.segments[index].parent
    }
  }

  expect is_used.has(true) and is_used.has(false)
  expect strands(plant).map(strand => strand.is_alive()) == is_used
}

test "the top of a taproot bears every segment, and carries all that the tips have found" {
  plant = grown_poppy()
  top = strands(plant)[0]
  expect top.load == F32(plant.roots.segments.size)
  expect top.cargo.x == F32(plant.tips.sum(tip => tip.found.water))
}

test "a survey of just the newest segments agrees with a whole one" {
  plant = grown_poppy()
  expect strands(plant, first: 500) == strands(plant)[500..]
}
