// One piece of a shoot. Every piece is a shape along a line, and they differ in their outlines.
import math { pi }
import shading { Quad, Rgb, Rgba, Vec2, cos, saturate, sin, smoothstep, sqrt }
import ./paint { coverage }

pub type Outline = stem | blade | lobed | petal | floret | oval

// `radius` is half of its greatest width, and its middle is `bow` to one side of the straight line.
pub data Part { outline: Outline, base: Vec2, span: Vec2, radius: F32, bow: F32 = 0, color: Rgb }

pub fn Part.quad(self, pixel_size: F32) -> Quad {
  Quad.stroke(@base, @base + @span, @radius * 1.2 + @bow.abs() + pixel_size)
}

fn Part.bow_at(self, along: F32) -> F32 { @bow * 4 * along * (1 - along) }

// The share of its radius that it has at a point from 0.0 at its base to 1.0 at its end.
fn Part.width_at(self, along: F32) -> F32 {
  round = sqrt(max(4 * along * (1 - along), 0))
  match @outline {
    :stem => 1
    :blade => (1 - along * along) * (0.45 + 0.75 * smoothstep(0, 0.4, along))
    :lobed => round * round * (0.45 + 0.55 * sin(along * 5 * pi).abs()) + 0.1 * (1 - along)
    :petal => round * (0.45 + along * 0.85)
    :floret => 0.12 + along * along
    :oval => round
  }
}

// Roughly how far a place is outside it. That's negative inside.
pub fn Part.distance_to(self, at: Vec2) -> F32 {
  along = saturate((at - @base).dot(@span) / (@span.length_squared() + 0.001))
  bend = @span.normalize_or_zero().perpendicular() * @bow_at(along)
  (at - @base - @span * along - bend).length() - @radius * @width_at(along)
}

pub fn Part.color_at(self, at: Vec2, light: Rgb, pixel_size: F32) -> Rgba {
  length = @span.length() + 0.001
  forward = (at - @base).dot(@span) / length
  along = saturate(forward / length)
  across = @span.cross(at - @base) / length - @bow_at(along)
  width = @radius * @width_at(along)
  side = (across / (width + 0.01)).clamp(-1, 1)

  // Stems overlap a little at their joints, and a floret's end is cut into points.
  overlap = if @outline == :stem { @radius * 0.3 + pixel_size } else { 0 }
  notch = if @outline == :floret { sin(side * 4).abs() * length * 0.22 } else { 0 }
  outside = max(across.abs() - width, max(-forward, forward - length + notch) - overlap)
  shade = match @outline {
    :stem | :oval => 1 - side * 0.3 - side * side * 0.25
    :blade | :lobed => 0.62 + along * 0.4 + coverage(across, pixel_size) * 0.3
    :petal | :floret => 0.15 + smoothstep(0.05, 0.75, along) * 0.85 + cos(side * 13) * 0.06
  }

  (@color * light * shade).with_alpha(
    coverage(outside, pixel_size) * saturate(2 * @radius / pixel_size)
  )
}
