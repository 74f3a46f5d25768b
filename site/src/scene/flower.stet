// What's at the top of a stem: a bud, then a flower, and then a dry head of seeds.
import shading { Rgb, Vec2, direction, srgb }
import ../rules/species { Species }
import ./part { Outline, Part }

const scarlet = srgb(0xf2381f)
const cornflower_blue = srgb(0x4468f5)
const violet = srgb(0x47278f)
const ripe_barley = srgb(0xe3b24a)

// `size`, `bloom` and `wither` run from 0.0 to 1.0.
pub data Flower { at: Vec2, angle: F32, size: F32, bloom: F32, wither: F32, green: Rgb }

pub fn Flower.add_to(self, edit parts: List<Part>, species: Species) {
  match species {
    :poppy => @add_poppy(edit parts)
    :barley => @add_ear(edit parts)
    :cornflower => @add_cornflower(edit parts)
  }
}

// A part that starts `rise` beyond the end of the stem, and is turned from its direction.
fn Flower.part(
  self,
  outline: Outline,
  rise: F32,
  turn: F32,
  length: F32,
  radius: F32,
  color: Rgb,
) -> Part {
  base = @at + direction(@angle) * (rise * @size)
  Part {
    outline,
    base,
    span: direction(@angle + turn) * (length * @size),
    radius: radius * @size,
    color,
  }
}

fn Flower.openness(self) -> F32 { @bloom * (1 - @wither) }

fn Flower.add_poppy(self, edit parts: List<Part>) {
  open = @openness()
  for k in 0..4 {
    turn = (F32(k) - 1.5) * 0.72 * @bloom
    parts.push(@part(:petal, 0, turn, 29 * open, 14 * open, scarlet * (0.72 + F32(k % 2) * 0.22)))
  }

  parts.push(@part(:oval, -1, 0, 14, 4.6 + @wither * 1.6, @green * (1 - open * 0.88)))
  for k in 0..2 {
    parts.push(@part(:petal, 0, (F32(k) - 0.5) * 3.1 * @bloom, 25 * open, 8 * open, scarlet * 1.1))
  }
}

fn Flower.add_cornflower(self, edit parts: List<Part>) {
  open = @openness()
  parts.push(@part(:oval, -2, 0, 12, 4.2, @green))
  for k in -5..=5 {
    shade = 0.75 + F32(k.abs() % 2) * 0.4
    parts.push(
      @part(:floret, 9, F32(k) * 0.45 * @bloom, 21 * open, 4.6 * open, cornflower_blue * shade)
    )
  }

  for k in -3..=3 {
    parts.push(
      @part(:blade, 7, F32(k) * 0.36, 11 * @bloom, 1.3 * @bloom, violet.mix(@green, @wither))
    )
  }
}

// Two rows of grains, each with a long bristle.
fn Flower.add_ear(self, edit parts: List<Part>) {
  color = @green.mix(ripe_barley, @openness())
  for k in reverse 0..12 {
    (rise, side) = (F32(k) * 2.9 * @bloom, F32(k % 2) * 2 - 1)
    parts.push(
      @part(:blade, rise, side * (0.3 - F32(k) * 0.018), 40 * @bloom, 0.45 * @bloom, color)
    )
    parts.push(@part(:oval, rise - 2, side * 0.42, 11 * @bloom, 2.4 * @bloom, color))
  }
}
