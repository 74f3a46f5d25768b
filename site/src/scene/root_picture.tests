import ../garden { Garden }
import ../rules/point { Point }
import ../rules/species { Species }
import ./quads { is_on }

fn strands_in(picture: RootPicture) -> List<Strand> {
  var all = List<Strand>()
  all.extend(picture.settled.items())
  all.extend(picture.fresh.items())
  all
}

fn ends_of(strand: Strand) -> (Point, Point) { (Point.near(strand.from), Point.near(strand.to)) }

test "on every turn of a plant's life and after it, its picture has each of its segments once" {
  var garden = Garden.empty(6, 1), turns_with_fresh = 0
  garden.bed.sow(:poppy, 30)
  var picture = RootPicture(garden.bed.plants[0])
  while garden.bed.plants.first() is some(plant) {
    picture.update(plant)
    (strands, segments) = (strands_in(picture), plant.roots.segments)
    drawn = Set.of(strands.map(ends_of))
    expect strands.size == segments.size
    expect segments.all(segment => drawn.has((segment.from, segment.to)))
    if picture.fresh.size > 0 { turns_with_fresh += 1 }
    for _ in 0..10 { garden.step() }
  }

  expect turns_with_fresh > 100 and picture.is_final
}

// This runs the shaders along a strand. It has to show all the way, however thin it is.
fn shows_whole(strand: Strand, style: Style) -> Bool {
  [0.01, 0.5, 0.99].all(part => {
    at = strand.from.mix(strand.to, F32(part))
    is_on(strand.quad(style), at) and strand.color_at(at, style).a > 0.02
  })
}

// A tip's newest segment is still sliding out, so nothing may hang from that one.
test "in every frame, each strand hangs from the seed or from a strand that shows whole" {
  var garden = Garden.empty(44, 1)
  garden.bed.sow(each(Species.all), 220)
  var picture = RootPicture(garden.bed.plants[0])
  pixel_size = F32(each(0.1, 3.0))
  for _ in 0..200 {
    for _ in 0..7 { garden.step() }
    plant = garden.bed.plants[0]
    picture.update(plant)
    age = F32(plant.age) + garden.progress_of(plant)
    style = Style { age, seed: plant.roots.seed.mm(), opacity: 1, pixel_size }
    strands = strands_in(picture)
    var reached = Set.of([plant.roots.seed])
    for strand in strands {
      if shows_whole(strand, style) { reached.add(Point.near(strand.to)) }
    }

    expect strands.all(strand => reached.has(Point.near(strand.from)))
    expect picture.sparks.items().all(spark => reached.has(Point.near(spark.from)))
  }

  expect picture.settled.size > 500 and picture.sparks.size > 10
}
