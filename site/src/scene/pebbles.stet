// Stones are drawn from the same faces that stop the roots, with the corners worn round.
import math { tau }
import shading {
  Quad, Rgba, Vec2, black, direction, exp, ln, noise, random, saturate, smoothstep, srgb, vec2,
}
import ../rules/point
import ../rules/stone { Stone, face_count }
import ./paint { coverage, rough_noise }

const slate = srgb(0x666c74)
const sandstone = srgb(0x8a7763)
const quartz = srgb(0xb9b2a4)
const toward_light = vec2(-0.5, -0.86)

pub data Pebble { center: Vec2, radius: F32, reaches: [F32; face_count], variety: F32 }

pub fn Pebble.of(rock: Stone) -> Pebble {
  claim identical(result.center, rock.center.mm())
  claim every face, reach in rock.reaches { identical(result.reaches[face], point.to_mm(reach)) }

  var reaches: [F32; face_count] = [0; face_count]
  for face, reach in rock.reaches { reaches[face] = point.to_mm(reach) }
  Pebble {
    center: rock.center.mm(),
    radius: rock.radius(),
    reaches,
    variety: random(rock.center.x + rock.center.y),
  }
}

pub fn Pebble.quad(self) -> Quad { Quad.square(@center, @radius * 1.3 + 6) }

// How far a place is outside the stone, and which way its surface faces there. This is a soft
// maximum over the faces. It's never less than the true one, so what's drawn is inside the stone.
fn Pebble.outline(self, offset: Vec2) -> (F32, Vec2) {
  softness = @radius * 0.055
  var total: F32 = 0, facing = Vec2.zero()
  for face in 0..face_count {
    normal = direction(F32(face) * tau / face_count)
    weight = exp((offset.dot(normal) - @reaches[face]) / softness)
    total += weight
    facing += normal * weight
  }

  (ln(total) * softness, facing / total)
}

pub fn Pebble.color_at(self, at: Vec2, pixel_size: F32) -> Rgba {
  (outside, facing) = @outline(at - @center)
  edge = smoothstep(@radius * -0.6, 0, outside)
  bumps = rough_noise(at / 11) - rough_noise((at + toward_light) / 11)
  light = 0.62 + facing.dot(toward_light) * edge * 0.55 - edge.powi(6) * 0.14 + bumps * 1.1

  along_layers = (at - @center).rotate(direction(@variety * 40)) / @radius
  vein =
    smoothstep(0.03, 0, (rough_noise(along_layers * vec2(0.25, 1.3) + @variety * 90) - 0.5).abs())
  rock = slate.mix(sandstone, @variety).mix(quartz, vein * 0.22) * (0.85 + noise(at * 0.9) * 0.3)

  solid = coverage(outside, pixel_size)
  shadow =
    smoothstep(@radius * 0.2 + 4, -2, outside) * saturate(0.5 - facing.dot(toward_light) * 0.35)
  (rock * (max(light, 0.05) * solid)).with_alpha(max(solid, shadow))
}
