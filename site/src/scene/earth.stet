// The soil as it looks through the glass. Water darkens it and beads on the pane, and minerals are
// grains, which vanish one by one as the roots use them up.
import graphics { Sampler, Texture }
import shading { Rgb, Vec2, floor, noise, rgba, saturate, smoothstep, sqrt, srgb, vec2 }
import ../rules/soil { Soil }
import ./paint { coverage, dice, rough_noise }

const topsoil = srgb(0x2c1e17)
const loam = srgb(0x35241a)
const clay = srgb(0x281c16)
const wet_earth = srgb(0x10293c)
const grit = srgb(0x74604c)

// Red is water, green is nitrogen and blue is phosphorus. They're square roots, so that poor soil
// has more than a few shades.
pub fn supply_map(ground: Soil) -> Texture {
  pixels = ground.cells.map(
    cell => rgba(level(cell.water), level(cell.nitrogen), level(cell.phosphorus), 1).to_bytes()
  )
  graphics.create_texture(pixels, ground.columns, sampler: Sampler {
    repeats: false,
    srgb: false,
    mipmaps: false,
  })
}

fn level(amount: Int) -> F32 { sqrt(F32(amount) / soil.saturated) }

// The crumbs at the top stand a little above the part that roots can reach.
pub fn surface_at(x: F32) -> F32 { -1 - noise(vec2(x / 60, 0)) * 5 - noise(vec2(x / 5, 7)) * 3 }

pub fn color_at(at: Vec2, supplies: Texture, bed_width: F32, pixel_size: F32) -> Rgb {
  // Reading the map a little to one side hides its square cells.
  nudge = vec2(noise(at / 9), noise(at / 9 + 40)) * 12 - 6
  held = supplies.sample((at + nudge) / vec2(bed_width, soil.depth))
  wetness = smoothstep(0.26, 0.72, held.r)
  (nitrogen, phosphorus) = (smoothstep(0.17, 0.9, held.g), smoothstep(0.17, 0.9, held.b))

  var color = strata(at).mix(wet_earth, wetness * (0.5 + wetness * 0.5))
  color += paint.nitrogen_gold * (nitrogen * 0.022) + paint.phosphorus_pink * (phosphorus * 0.028)
  color = color * crumbs(at)
  color = color.mix(grit, grain(at + 500, 5, 0.22, pixel_size) * 0.3)
  color = color.mix(
    paint.nitrogen_gold,
    grain(at, 6, nitrogen * 0.8, pixel_size) * (0.25 + nitrogen * 0.5),
  )
  color = color.mix(
    paint.phosphorus_pink,
    grain(at + 200, 6.5, phosphorus * 0.8, pixel_size) * (0.25 + phosphorus * 0.5),
  )
  color + paint.water_blue * bead(at, wetness * wetness * 0.7, pixel_size)
}

fn strata(at: Vec2) -> Rgb {
  depth = at.y + rough_noise(at / vec2(330, 120)) * 130 - 65
  bands = 0.82 + noise(vec2(at.x / 400, depth / 16)) * 0.36
  topsoil.mix(loam, smoothstep(120, 170, depth)).mix(clay, smoothstep(400, 480, depth)) * bands
}

// The light and shade of small clods that are lit from above.
fn crumbs(at: Vec2) -> F32 {
  height = rough_noise(at / 8)
  0.55 + height * 0.6 + (height - rough_noise((at - vec2(0.6, 1.1)) / 8)) * 1.3
}

// One square in each 1 / `density` has a grain somewhere in it. This is how much it lights a pixel.
fn grain(at: Vec2, spacing: F32, density: F32, pixel_size: F32) -> F32 {
  square = at.rotate(vec2(0.8, 0.6)) / spacing
  roll = dice(square)
  offset = (square - square.map(floor) - 0.25 - roll.xy() * 0.5) * spacing
  radius = spacing * (0.1 + shading.fract(roll.x * 37) * 0.14)
  facet = offset.rotate(shading.direction(roll.y * 90))
  outside = max(facet.abs().x, (facet.abs().x + facet.abs().y) * 0.8) - radius * 0.85
  coverage(outside, pixel_size) * saturate((density - roll.z) * 30)
    * (0.55 + 0.45 * coverage(facet.y, pixel_size))
}

// A drop on the glass gathers light along its lower rim, and has a glint at the top.
fn bead(at: Vec2, density: F32, pixel_size: F32) -> F32 {
  square = at.rotate(vec2(0.96, 0.28)) / 10
  roll = dice(square)
  radius = 0.8 + shading.fract(roll.x * 37).powi(2) * 2
  offset = (square - square.map(floor) - 0.3 - roll.xy() * 0.4) * 10
  inside = coverage(offset.length() - radius, pixel_size)
  rim = smoothstep(0.7, 1.5, (offset / radius + 0.3).length())
  glint = coverage((offset + radius * 0.35).length() - radius * 0.2, pixel_size)
  inside * (0.04 + rim * 0.42 + glint * 0.6) * saturate((density - roll.z) * 12)
}
