// Where a drag leaves its patches or its stones.
import shading { Vec2, vec2 }
import ../rules/bed { Bed }
import ../rules/soil

// It leaves one each time that it has gone this far. A stone reaches over half as far in every
// direction, unless roots have made it shrink.
pub const spacing: F32 = 34

pub fn step(from: Vec2, goal: Vec2) -> Vec2 {
  way = goal - from
  if way.length() <= spacing { goal } else { from + way.normalize_or_zero() * spacing }
}

// The nearest place that's in the bed, and at least `top` below the surface.
pub fn underground(bed: Bed, at: Vec2, top: F32) -> Vec2 {
  vec2(at.x.clamp(0, bed.soil.width()), at.y.clamp(top, soil.depth))
}
