// The pane that holds the soil, and the wooden posts that hold the pane.
import shading { Rgba, Vec2, black, noise, smoothstep, srgb, vec2 }
import ./camera { post_width }
import ./paint { coverage, rough_noise }

const rim_y: F32 = -20
const sheen = srgb(0xd5f2ee)
const oak = srgb(0x9a7048)

// The color is premultiplied.
pub fn color_at(at: Vec2, bed_width: F32, pixel_size: F32) -> Rgba {
  past_side = max(-at.x, at.x - bed_width)
  on_wood = coverage(max(-past_side, rim_y - 8 - at.y), pixel_size)
  behind = pane(at, past_side, pixel_size)
  if on_wood == 0 { behind } else { behind.mix(wood(at, past_side), on_wood) }
}

fn pane(at: Vec2, past_side: F32, pixel_size: F32) -> Rgba {
  streaks = smoothstep(0.5, 0.75, noise(vec2((at.x + at.y * 0.55) / 130, 3)))
  rim = coverage(at.y - rim_y - 1.6, pixel_size)
  glare =
    streaks * 0.011 * smoothstep(750, -100, at.y) + smoothstep(0, rim_y, at.y) * 0.2 + rim * 0.6
  shadow = smoothstep(-22, 4, past_side) * 0.5
  (sheen.opaque() * glare + black.with_alpha(shadow * (1 - glare)))
    * coverage(rim_y - at.y, pixel_size)
}

// If the window is wider than the bed, darker planks fill the space beyond the posts.
fn wood(at: Vec2, past_side: F32) -> Rgba {
  grain = 0.55 + rough_noise(at / vec2(2.5, 110)) * 0.6
  bevel = 0.55 + 0.45 * smoothstep(0, 3, past_side)
  (
    oak * (grain * bevel * (1 - 0.75 * smoothstep(post_width + 4, post_width + 6, past_side)))
  ).opaque()
}
