// A tip glows each time that it spends sugar, so the sparks show what a plant is betting on.
import shading { Quad, Rgba, Vec2, exp, saturate, smoothstep, srgb }
import ../rules/plant { Plant }
import ./strand { Style }

const glowing_turns = 5
const honey = srgb(0xffe2a0)

pub data Spark { from: Vec2, to: Vec2, radius: F32, lit_at: F32 }

pub fn sparks_of(plant: Plant) -> List<Spark> {
  plant.tips.filter_map(tip => {
    if tip.steps == 0 or plant.age - tip.moved_at >= glowing_turns { return none }
    segment = plant.roots.segments[try tip.segment]
    radius = 2 + F32(tip.vigor).pow(0.25) * 0.36
    Spark { from: segment.from.mm(), to: segment.to.mm(), radius, lit_at: F32(tip.moved_at) }
  })
}

pub fn Spark.quad(self, style: Style) -> Quad {
  Quad.square(@from.mix(@to, saturate(style.age - @lit_at)), @radius)
}

pub fn Spark.color_at(self, uv: Vec2, style: Style) -> Rgba {
  distance = (uv - 0.5).length() * 2
  glow = exp(distance * distance * -26) * 0.9 + smoothstep(1, 0, distance) * 0.06
  honey.with_alpha(glow * smoothstep(glowing_turns, 1, style.age - @lit_at) * style.opacity)
}
