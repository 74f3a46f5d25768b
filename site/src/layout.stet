// How a new bed is laid out.
import random { Rng }
import shading { Vec2, fract, mix, vec2 }
import ./rules/bed { Bed }
import ./rules/soil { Columns, Soil }
import ./rules/stone { Stone }
import ./rules/supplies { Supplies, Supply }

pub const poor_soil = Supplies { water: 50_000, nitrogen: 42_000, phosphorus: 42_000 }

pub fn empty_bed(columns: Columns) -> Bed { Bed(Soil(columns, poor_soil)) }

// A bed with stones to get round, and seams of each supply to find.
pub fn wild_bed(columns: Columns, edit rng: Rng) -> Bed {
  var wild = empty_bed(columns)
  bury_seams(edit wild.soil, edit rng)
  scatter_stones(edit wild, edit rng)
  wild
}

// Stepping by the golden ratio keeps neighbors at different depths.
fn bury_seams(edit ground: Soil, edit rng: Rng) {
  (count, first) = (3 + ground.columns / 18, rng.below(100))
  for k in 0..count {
    across = (F32(k) + between(0.2, 0.8, edit rng)) / F32(count)
    down = 0.14 + fract(F32(first + k) * 0.618) * 0.62 + between(0, 0.12, edit rng)
    var seam =
      Seam(Supply.all[(first + k) % 3], vec2(across * ground.width(), down * soil.depth), edit rng)
    while not seam.is_complete() { seam.add_dose(edit ground) }
  }
}

fn scatter_stones(edit wild: Bed, edit rng: Rng) {
  for _ in 0..wild.soil.columns / 6 {
    at = vec2(between(0, wild.soil.width(), edit rng), between(110, soil.depth, edit rng))
    radius = 11 + between(0, 1, edit rng).powi(2) * 58
    is_apart = wild.stones.all(other => (other.center.mm() - at).length() > other.radius() + radius)
    if is_apart {
      wild.bury_stone(Stone.new(at, radius, u16.wrap(rng.next()))) catch _ { return }
    }
  }
}

// A patch that's drawn out sideways and tapers at both ends. It's laid down a dose at a time, so
// that it can well up gradually.
pub type Seam { supply: Supply, middle: Vec2, reach: F32, slope: F32, bend: F32, doses: Size = 0 }

pub fn Seam.new(supply: Supply, middle: Vec2, edit rng: Rng) -> Seam {
  Seam {
    supply,
    middle,
    reach: between(70, 150, edit rng),
    slope: between(-0.45, 0.45, edit rng),
    bend: between(-0.35, 0.35, edit rng),
  }
}

pub fn Seam.is_complete(self) -> Bool { @doses >= 44 }

pub fn Seam.add_dose(edit self, edit ground: Soil) {
  along = fract(F32(@doses) * 0.618) * 2 - 1
  at = @middle + vec2(along, (@slope + @bend * along) * along) * @reach
  ground.bury(@supply, at, 100 - along.abs() * 50, 45_000)
  @doses += 1
}

pub fn between(low: F32, high: F32, edit rng: Rng) -> F32 { mix(low, high, F32(rng.float())) }
