// The half of a plant that's above the ground. It has no state of its own: it's as tall as the
// sugar that the plant has earned, and withers as the plant starves.
import math { pi }
import shading { Rgb, Vec2, direction, noise, random, saturate, sin, smoothstep, srgb, vec2 }
import ../rules/growth
import ../rules/plant { Plant, segment_cost }
import ../rules/species { Species }
import ../weather { Weather }
import ./flower { Flower }
import ./part { Outline, Part }

const joints = 12
const straw = srgb(0xb8975a)
const husk = srgb(0xc08a4e)

data Habit { stems: Int, leaf: Outline, leaf_length: F32, leaf_radius: F32, green: Rgb }

table habit_of(species: Species) -> Habit {
  :poppy      => Habit { stems: 4, leaf: :lobed, leaf_length: 78, leaf_radius: 10, green: srgb(0x4f8a48) }
  :barley     => Habit { stems: 7, leaf: :blade, leaf_length: 96, leaf_radius: 2.8, green: srgb(0x6f9f36) }
  :cornflower => Habit { stems: 5, leaf: :blade, leaf_length: 58, leaf_radius: 4, green: srgb(0x4d8463) }
}

// `size` and `wither` run from 0.0 to 1.0.
data Shoot { species: Species, habit: Habit, color: Rgb, size: F32, wither: F32, wind: F32 }

pub fn parts(plant: Plant, weather: Weather) -> List<Part> {
  (seed, habit) = (plant.roots.seed.mm(), habit_of(plant.species))
  wither = smoothstep(0, 220, F32(plant.hunger))
  remains = 1 - growth.rot(plant)
  size = saturate(F32(plant.earned) / F32(segment_cost * growth.full_size)).pow(0.26) * remains
  gust = noise(vec2(weather.seconds * 0.5 - seed.x / 500, 0)) - 0.4
  shoot = Shoot {
    species: plant.species,
    habit,
    color: habit.green.mix(straw, wither),
    size,
    wither,
    wind: gust * (0.3 + weather.cloud * 0.5),
  }

  var all = List<Part>()
  for stem in reverse 0..habit.stems {
    shoot.add_stem(edit all, seed, stem, Int(plant.id) *% 1000 +% stem *% 50)
  }

  all.push(Part {
    outline: :oval,
    base: seed - vec2(6, 3) * remains,
    span: vec2(12, 6) * remains,
    radius: 4.4 * remains,
    color: husk,
  })

  all
}

// The first stem is upright, and later ones are shorter and lean out to each side in turn.
// `luck` is only ever hashed, so it may wrap.
fn Shoot.add_stem(self, edit all: List<Part>, base: Vec2, stem: Int, luck: Int) {
  lateness = F32(stem) / F32(@habit.stems)
  size = @size * smoothstep(lateness * 0.6 - 0.25, lateness * 0.6 + 0.1, @size)
  if size < 0.01 { return }

  side: F32 = if stem % 2 == 0 { -1 } else { 1 }
  lean = side * lateness * 0.62 + (random(luck) - 0.5) * 0.14
  curl = @wind + sin(random(luck +% 1) * 9) * 0.2 - lean * 0.55 + side * @wither * 0.7
  step = (14 + size * (218 - lateness * 75)) / joints
  var at = base, angle: F32 = 0
  for joint in 0..joints {
    height = F32(joint) / joints
    angle = lean + curl * height * height - pi / 2
    span = direction(angle) * step
    all.push(Part {
      outline: :stem,
      base: at,
      span,
      radius: 0.5 + size * (1.5 - height),
      color: @color,
    })

    at += span
    if joint % 2 == 1 and joint < 8 {
      all.push(@leaf(at, angle, size * (1.1 - height), luck +% stem +% joint / 2))
    }
  }

  bloom = smoothstep(0.46, 0.62, @size - lateness * 0.28)
  Flower {
    at,
    angle,
    size: 0.3 * saturate(size * 4) + size * 0.7,
    bloom,
    wither: @wither,
    green: @color,
  }.add_to(edit all, @species)
}

// Leaves with odd and even `luck` are on opposite sides.
fn Shoot.leaf(self, base: Vec2, stem_angle: F32, size: F32, luck: Int) -> Part {
  side: F32 = if luck % 2 == 0 { -1 } else { 1 }
  length = @habit.leaf_length * size * (1 - @wither * 0.35)
  Part {
    outline: @habit.leaf,
    base,
    span: direction(stem_angle + side * (0.5 + random(luck +% 9) * 0.45 + @wither * 0.45)) * length,
    radius: @habit.leaf_radius * size * (1 - @wither * 0.5),
    bow: -side * length * (0.11 + @wither * 0.12),
    color: @color * (0.75 + random(luck +% 20) * 0.55),
  }
}
