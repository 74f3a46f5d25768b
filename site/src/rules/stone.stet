// Stones, and the test that keeps roots out of them.
import math { tau }
import shading { Vec2, direction, random, vec2 }
import ./point { Point, Ticks }

pub const face_count = 12
const normal_length = 1000

// The directions that a stone's faces look in, which are the hours of a clock.
const normals: [(Ticks, Ticks); face_count] = [
  (1000, 0), (866, 500), (500, 866), (0, 1000), (-500, 866), (-866, 500),
  (-1000, 0), (-866, -500), (-500, -866), (0, -1000), (500, -866), (866, -500),
]

type Face = Int where 0 <= it < face_count

// A stone is all that lies behind every one of its faces. `reaches` has their distances from the
// center.
pub data Stone { center: Point, reaches: [Ticks; face_count] }

// A tilted oval with chipped sides, which reaches at most `radius` millimeters in any face's
// direction. The same `shape` gives the same outline at any size.
pub fn Stone.new(center: Vec2, radius: F32, shape: u16) -> Stone {
  seed = Int(shape) * 16
  (tilt, flatness) = (random(seed) * tau, 0.55 + random(seed + 1) * 0.3)
  var reaches: [Ticks; face_count] = [0; face_count]
  for face in 0..face_count {
    oval = (direction(F32(face) * tau / face_count + tilt) * vec2(1, flatness)).length()
    reaches[face] = point.to_ticks(radius * oval * (1 - random(seed + 2 + face) * 0.16))
  }

  Stone { center: Point.near(center), reaches }
}

// How far its farthest face is from its center, in millimeters.
pub fn Stone.radius(self) -> F32 { point.to_mm(@reaches.max() else 0) }

// How far a point is in front of a face. It's negative behind it.
fn Stone.clearance(self, face: Face, at: Point) -> Int {
  (x, y) = normals[face]
  x * (at.x - @center.x) + y * (at.y - @center.y) - @reaches[face] * normal_length
}

// Whether both ends of a line are in front of the same face, and so all of the line is.
pub fn Stone.is_clear_of(self, from: Point, to: Point) -> Bool {
  claim result
    == any face in 0..face_count { @clearance(face, from) > 0 and @clearance(face, to) > 0 }

  for face in 0..face_count {
    if @clearance(face, from) > 0 and @clearance(face, to) > 0 { return true }
  }

  false
}

pub fn Stone.covers(self, at: Point) -> Bool { not @is_clear_of(at, at) }

const well_clear = 10 * point.ticks_per_mm * normal_length

// The stones that lie within the outline of these places, or about a centimeter outside it, as one
// that has stopped a root does. The outline has twelve sides, like a stone's.
pub fn among(stones: [Stone], places: [Point]) -> List<Stone> {
  proved require not places.is_empty()
  claim every stone in result { stones.has(stone) }

  // One is left out just if every place is well in front of the same one of its faces.
  claim every stone in stones {
    result.has(stone) != any face in 0..face_count {
      every at in places { stone.clearance(face, at) > well_clear }
    }
  }

  corners = corners_of(places)
  prove every stone in stones {
    every face in 0..face_count {
      (stone.clearance(face, corners[face]) > well_clear)
        == every at in places { stone.clearance(face, at) > well_clear }
    }
  }

  stones.filter(stone => not stone.is_well_clear_of(corners))
}

fn Stone.is_well_clear_of(self, corners: [Point; face_count]) -> Bool {
  any face in 0..face_count { @clearance(face, corners[face]) > well_clear }
}

// For each face, the place that's least far in front of it, wherever the stone is.
fn corners_of(places: [Point]) -> [Point; face_count] {
  proved require not places.is_empty()
  claim every face in 0..face_count {
    places.has(result[face])
      and every at in places { toward(face, result[face]) <= toward(face, at) }
  }

  var corners = [places[0]; face_count]
  for face in 0..face_count {
    for at in places {
      if toward(face, at) < toward(face, corners[face]) { corners[face] = at }
    }
  }

  corners
}

fn toward(face: Face, at: Point) -> Int { normals[face].0 * at.x + normals[face].1 * at.y }

// Whether the place (x / scale, y / scale) is in the stone or on its edge.
pub spec fn is_inside(stone: Stone, x: Int, y: Int, scale: Int) -> Bool {
  every face in 0..face_count {
    normals[face].0 * (x - stone.center.x * scale) + normals[face].1 * (y - stone.center.y * scale)
      <= stone.reaches[face] * normal_length * scale
  }
}

// No point of a line that's called clear is in the stone, however finely the line is divided.
pub proof fn clear_lines_stay_outside(stone: Stone, from: Point, to: Point, done: Int, left: Int) {
  require stone.is_clear_of(from, to)
  require done >= 0 and left >= 0 and done + left > 0
  claim not is_inside(stone, from.x * left + to.x * done, from.y * left + to.y * done, done + left)
}
