import ../rules/point { Point }
import ./quads { is_on }

// From the smallest stone that a gardener can fit in to the largest in a wild bed.
type Radius = Int where 9 <= it <= 69

// The stone, with each of its faces moved out by this many millimeters.
fn swollen(rock: Stone, mm: F32) -> Stone {
  var reaches = rock.reaches
  for edit reach in reaches { reach += point.to_ticks(mm) }
  Stone { ..rock, reaches }
}

test "a stone is drawn just where it stops roots, but for its worn corners" (
  shape: u16,
  size: Radius,
  x: u8,
  y: u8,
) {
  (center, radius) = (vec2(F32(x) * 10.1, F32(y) * 2.7), F32(size))
  rock = Stone.new(center, radius, shape)
  (pebble, core) = (Pebble.of(rock), swollen(rock, radius * -0.1))
  quad = pebble.quad()
  for row in -30..=30 {
    for column in -30..=30 {
      place = Point.near(center + vec2(F32(column), F32(row)) * (radius / 24))
      color = pebble.color_at(place.mm(), 0.001)

      // Outside it there's only its shadow, through which a root still shows.
      if not swollen(rock, 0.07).covers(place) { expect color.rgb() == black and color.a < 0.9 }
      if core.covers(place) { expect color.a == 1 and color.r > 0 }
      if rock.covers(place) { expect is_on(quad, place.mm()) }
    }
  }
}
