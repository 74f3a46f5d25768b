// Burying water or a mineral, as a trail of patches.
import shading { Vec2 }
import ../rules/bed { Bed }
import ../rules/soil
import ../rules/supplies { Supply }
import ./dabs

const patch_radius: F32 = 85

// A patch goes a little way into the soil.
const least_depth: F32 = 20

// `end` is the middle of its latest patch.
pub type Trail { supply: Supply, end: Vec2 }

pub fn Trail.begin(edit bed: Bed, supply: Supply, at: Vec2) -> Trail {
  end = dabs.underground(bed, at, least_depth)
  bed.soil.bury(supply, end, patch_radius, 600_000)
  Trail { supply, end }
}

pub fn Trail.drag(edit self, edit bed: Bed, to: Vec2) {
  goal = dabs.underground(bed, to, least_depth)
  while (goal - @end).length() >= dabs.spacing {
    @end = dabs.step(@end, goal)
    bed.soil.bury(@supply, @end, patch_radius * 0.8, 380_000)
  }
}

// A patch goes on filling for as long as the pointer is held on it.
pub fn Trail.hold(self, edit bed: Bed, seconds: F64) {
  amount = (seconds * 500_000.0).to_int_clamped(0, soil.saturated)
  bed.soil.bury(@supply, @end, patch_radius * 1.3, amount)
}
