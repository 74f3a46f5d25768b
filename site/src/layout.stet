// How a new bed is laid out.
import random { Rng }
import shading { Vec2, mix, vec2 }
import ./rules/bed { Bed }
import ./rules/soil { Columns, Soil }
import ./rules/stone { Stone }
import ./rules/supplies { Supplies, Supply }

const poor_soil = Supplies { water: 60_000, nitrogen: 45_000, phosphorus: 45_000 }

pub fn empty_bed(columns: Columns) -> Bed { Bed(Soil(columns, poor_soil)) }

// A bed with stones to get round, and patches of each supply to find.
pub fn wild_bed(columns: Columns, edit rng: Rng) -> Bed {
  var wild = empty_bed(columns)
  patches = 3 + columns / 18
  for k in 0..patches {
    at = scattered(k, patches, wild.soil, edit rng)
    bury_seam(edit wild.soil, Supply.all[k % 3], at, edit rng)
  }

  for _ in 0..columns / 6 {
    at = vec2(between(0, wild.soil.width(), edit rng), between(110, soil.depth, edit rng))
    radius = 11 + between(0, 1, edit rng).powi(2) * 58
    stone = Stone.new(at, radius, u16.wrap(rng.next()))
    if wild.stones.any(other => (other.center.mm() - at).length() < other.radius() + radius) {
      continue
    }

    wild.bury_stone(stone) catch _ { break }
  }

  wild
}

// A patch that's drawn out sideways, and tapers at both ends.
fn bury_seam(edit ground: Soil, supply: Supply, middle: Vec2, edit rng: Rng) {
  (length, slope, bend) =
    (between(70, 150, edit rng), between(-0.45, 0.45, edit rng), between(-0.35, 0.35, edit rng))
  for k in -5..=5 {
    along = F32(k) / 5
    at = middle + vec2(along, (slope + bend * along) * along) * length
    ground.bury(supply, at, 100 - along.abs() * 50, 190_000)
  }
}

// The place of one among `count` things that are spread across the bed. Stepping by the golden
// ratio keeps neighbors at different depths.
fn scattered(k: Int, count: Int, ground: Soil, edit rng: Rng) -> Vec2 {
  across = (F32(k) + between(0.2, 0.8, edit rng)) / F32(count)
  down = 0.14 + shading.fract(F32(k) * 0.618) * 0.62 + between(0, 0.12, edit rng)
  vec2(across * ground.width(), down * soil.depth)
}

pub fn between(low: F32, high: F32, edit rng: Rng) -> F32 { mix(low, high, F32(rng.float())) }
