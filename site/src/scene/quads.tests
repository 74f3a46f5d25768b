// A helper for the tests that run shaders without a GPU.
import shading { Quad, Vec2 }

// Whether a rectangular quad has this place, so that its shader would be asked about it.
pub fn is_on(quad: Quad, at: Vec2) -> Bool {
  [quad.across, quad.down].all(half => (at - quad.center).dot(half).abs() < half.length_squared())
}
