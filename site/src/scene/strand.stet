// How one segment of root is drawn. A living one is ivory, tinted by what it carries, and an
// abandoned one darkens to rust.
import shading { Quad, Rgb, Rgba, Vec2, Vec3, fract, mix, saturate, smoothstep, sqrt, srgb, vec2 }
import ./paint { coverage }

const ivory = srgb(0xfff1d4)
const rust = srgb(0xb97a45)
const umber = srgb(0x8a5634)

// An age that no plant reaches.
pub const still_alive: F32 = 1e9

pub data Strand {
  from: Vec2,
  to: Vec2,
  load: F32 = 1,              // How many segments hang from this one, counting itself.
  cargo: Vec3 = Vec3.zero(),  // The water, nitrogen and phosphorus that the tips beyond have found.
  laid_at: F32 = -1,          // The plant's age when it was laid, if that was lately.
  left_at: F32 = 0,           // The plant's age when the last tip beyond it was abandoned.
}

// What all of one plant's strands have in common in one frame.
pub data Style { age: F32, seed: Vec2, opacity: F32, pixel_size: F32 }

pub fn Strand.is_alive(self) -> Bool { @left_at == still_alive }

fn Strand.radius(self) -> F32 { 0.05 + 0.062 * @load.pow(0.39) }

// A new segment slides out over one turn, so that tips move smoothly.
fn Strand.end(self, style: Style) -> Vec2 { @from.mix(@to, (style.age - @laid_at).clamp(0.05, 1)) }

// Round ends would overlap and make beads of a thread that's thinner than a pixel, so such a
// thread's quad stops short of them.
pub fn Strand.quad(self, style: Style) -> Quad {
  (radius, half) = (@radius(), (@end(style) - @from) * 0.5)
  along = half.normalize_or_zero()
  Quad {
    center: @from + half,
    across: half + along * max(radius - style.pixel_size * 0.4, 0),
    down: along.perpendicular() * (radius + style.pixel_size),
  }
}

// The way to a place from the nearest point of the strand, when that has grown by `span`.
fn Strand.offset_of(self, at: Vec2, span: Vec2) -> Vec2 {
  at - @from - span * saturate((at - @from).dot(span) / span.length_squared())
}

// How far a place is outside it. That's negative inside.
pub fn Strand.distance_to(self, at: Vec2) -> F32 {
  @offset_of(at, @to - @from).length() - @radius()
}

pub fn Strand.color_at(self, at: Vec2, style: Style) -> Rgba {
  (radius, span) = (@radius(), @end(style) - @from)
  offset = @offset_of(at, span)

  // A thread is drawn at least a pixel wide, and fainter to make up for it.
  drawn_radius = max(radius, style.pixel_size * 0.5)
  alpha =
    coverage(offset.length() - drawn_radius, style.pixel_size) * (radius / drawn_radius).pow(1.25)
  sideways = span.normalize_or_zero().perpendicular()
  slope = sideways * (offset.dot(sideways) / (radius + style.pixel_size))
  light = sqrt(saturate(1 - slope.length_squared())) * (0.85 + slope.dot(vec2(-0.4, -0.35)))

  // Darkening starts after a delay, since the news of a dead end waits for the next survey.
  neglect = style.age - @left_at
  color = @living_color(at, style)
    .mix(rust.mix(umber, smoothstep(20, 300, neglect)), smoothstep(16, 50, neglect))
  (color * light).with_alpha(alpha * style.opacity)
}

// A root that carries mostly one supply takes on its color, in pulses that run toward the seed.
fn Strand.living_color(self, at: Vec2, style: Style) -> Rgb {
  parts = @cargo / (@cargo.x + @cargo.y + @cargo.z + 1)
  excess = parts.map(part => smoothstep(0.36, 0.75, part))
  total = excess.x + excess.y + excess.z
  tint = (
    paint.water_blue * excess.x + paint.nitrogen_gold * excess.y + paint.phosphorus_pink * excess.z
  ) / (total + 0.001)
  pulse =
    smoothstep(0.22, 0, (fract((at - style.seed).length() / 130 + style.age * 0.06) - 0.5).abs())
  ivory.mix(tint * (1 + pulse * 0.4), saturate(total) * mix(0.55, 1, pulse))
}
