// Places in the bed. The rules keep them in whole numbers, so that nothing slips by through
// rounding. Steering and drawing use Vec2s, in millimeters.
import shading { Vec2, vec2 }

pub const ticks_per_mm = 16
const farthest = 1_000_000

pub type Ticks = Int where -farthest <= it <= farthest

// x is measured from the bed's left side, and y down from the surface.
pub data Point { x: Ticks, y: Ticks }

pub fn to_ticks(mm: F32) -> Ticks {
  (mm * ticks_per_mm).round().to_int_clamped(-farthest, farthest)
}

pub fn to_mm(ticks: Ticks) -> F32 { F32(ticks) / ticks_per_mm }

pub fn Point.near(at: Vec2) -> Point { Point { x: to_ticks(at.x), y: to_ticks(at.y) } }

pub fn Point.mm(self) -> Vec2 { vec2(to_mm(@x), to_mm(@y)) }

expect Point.near(vec2(2.5, -1.01)) == Point { x: 40, y: -16 }
expect Point { x: 40, y: -16 }.mm() == vec2(2.5, -1)
