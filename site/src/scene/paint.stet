// Colors and patterns that the shaders share.
import shading { Rgb, Vec2, Vec3, floor, noise, random, saturate, srgb, vec2, vec3 }

pub const water_blue = srgb(0x58c4ff)
pub const nitrogen_gold = srgb(0xe4dc4e)
pub const phosphorus_pink = srgb(0xff78b9)

// How much of a pixel a shape covers, given how far the pixel is outside it.
pub fn coverage(outside: F32, pixel_size: F32) -> F32 { saturate(0.5 - outside / pixel_size) }

// Noise at three scales. Each is turned, which hides the grid that it's made on.
pub fn rough_noise(at: Vec2) -> F32 {
  noise(at) * 0.56
    + noise(at.rotate(vec2(1.7, 1.3))) * 0.29
    + noise(at.rotate(vec2(2.1, 4.4))) * 0.15
}

// Three random numbers from 0.0 to 1.0 for the unit square that holds this place.
pub fn dice(at: Vec2) -> Vec3 {
  seed =
    (floor(at.x).to_int_clamped(-9999, 9999) + floor(at.y).to_int_clamped(-9999, 9999) * 7919) * 3
  vec3(random(seed), random(seed + 1), random(seed + 2))
}
