// Works out what's drawn on a sheet. Places are in millimeters, across from the seed and down from
// the surface.
import math { tau }
import shading { Camera2d, Vec2, direction, vec2 }
import ../rules/diary { State }
import ../rules/point { Point }
import ../rules/sheet { Sheet }
import ../rules/stone { Stone, face_count }

// These have the hues of the bed's tags, but are dark enough for pale paper.
pub table ink_of(state: State) -> Literal {
  :sprouting    => "#2b7d33"
  :water        => "#1b5fb4"
  :nitrogen     => "#a87400"
  :phosphorus   => "#ad2468"
  :gone_to_seed => "#382a20"
}

// One segment of root. `load` is how many hang from it, counting itself.
pub data Mark { from: Point, to: Point, state: State, load: F32 = 1 }

pub fn marks_at(sheet: Sheet, age: Size) -> List<Mark> {
  // There's a mark for just those segments that had been laid by then.
  spec entries = sheet.diary.entries
  claim result.size == entries[min(age, entries.size - 1)].sugar.in_roots
  claim every index, mark in result {
    (mark.from, mark.to) == (sheet.roots.segments[index].from, sheet.roots.segments[index].to)
  }

  // Each has the state of the turn on which it was laid.
  claim every index, mark in result {
    any turn in 1..entries.size {
      entries[turn - 1].sugar.in_roots <= index < entries[turn].sugar.in_roots
        and mark.state == entries[turn].state
    }
  }

  segments = sheet.roots_at(age)
  var marks = List<Mark>()
  for entry in sheet.diary.entries {
    while marks.size < min(entry.sugar.in_roots, segments.size) {
      segment = segments[marks.size]
      marks.push(Mark { from: segment.from, to: segment.to, state: entry.state })
    }
  }

  for index, segment in reverse segments {
    if segment.parent is some(parent) { marks[parent].load += marks[index].load }
  }

  marks
}

pub fn place_on(sheet: Sheet, at: Point) -> Vec2 { at.mm() - vec2(sheet.roots.seed.mm().x, 0) }

const roundness = 14
const bearings: List<Vec2> = List.filled_by(48, k => direction(F32(k) * tau / 48))

// For each bearing, how squarely it meets each face.
const slants: List<List<F32>> = bearings.map(
  way => List.filled_by(
    face_count,
    face => max(way.dot(direction(F32(face) * tau / face_count)), 0).powi(roundness),
  )
)

// Points round a stone, from its center. A soft minimum over its faces wears the corners round, and
// keeps the outline inside the stone.
pub fn outline_of(stone: Stone) -> List<Vec2> {
  nearness = stone.reaches.map(reach => (1 / point.to_mm(reach)).powi(roundness))
  List.filled_by(bearings.size, k => {
    var total: F32 = 0
    for face in 0..face_count { total += slants[k][face] * nearness[face] }
    bearings[k] / total.pow(1 / F32(roundness))
  })
}

// A rectangle that has the surface along its top.
pub data Bounds { left: F32, right: F32, bottom: F32 }

// What all of these sheets come to cover. A seedling isn't enlarged to fill its page.
pub fn bounds_of(sheets: [Frozen<Sheet>]) -> Bounds {
  var bounds = Bounds { left: -30, right: 30, bottom: 80 }
  for sheet in sheets {
    for segment in sheet.roots.segments { bounds.take_in(place_on(sheet.value, segment.to), 0) }
    for stone in sheet.stones {
      bounds.take_in(place_on(sheet.value, stone.center), stone.radius() * 1.04)
    }
  }

  bounds
}

fn Bounds.take_in(edit self, at: Vec2, radius: F32) {
  (@left, @right) = (min(@left, at.x - radius), max(@right, at.x + radius))
  @bottom = max(@bottom, at.y + radius)
}

// Shows all of it, with a margin, in the middle of a canvas of this size.
pub fn Bounds.whole_view(self, canvas: Vec2) -> Camera2d {
  size = canvas * max((@right - @left) * 1.06 / canvas.x, @bottom * 1.1 / canvas.y)
  Camera2d { top_left: (vec2(@left + @right, @bottom) - size) / 2, size }
}
