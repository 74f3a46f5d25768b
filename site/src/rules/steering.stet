// Which way a tip turns. This only makes proposals, and none of the proved rules depends on it.
import random { Rng }
import shading { Vec2, cos, direction, noise }
import ./plant { Plant }
import ./point { Point }
import ./soil { Soil }
import ./stone { Stone }
import ./supplies { Supply }
import ./tip { Rank, Tip }

// A tip that meets something tries these turns, to one side and then the other.
const swerves: [F32; _] = [0, 0.3, -0.3, 0.6, -0.6, 0.9, -0.9, 1.25, -1.25, 1.6, -1.6, 2.1, -2.1]
const swerve_rotations: List<Vec2> = swerves.map(direction)

table pull_of_gravity(rank: Rank) -> F32 {
  :main => 0.1
  :side => 0.022
  :fine => 0.02
  :hair => 0.0
}

// How many segments a cell can hold before a root of this rank can't squeeze in.
table room_for(rank: Rank) -> Int {
  :main => 90
  :side => 36
  :fine => 24
  :hair => 18
}

// The heading of a tip's next step, or none if it's hemmed in.
pub fn choose_heading(plant: Plant, tip: Tip, soil: Soil, stones: [Stone], edit rng: Rng) -> F32? {
  proved require plant.roots.has(tip.segment)

  at = plant.place_of(tip)
  wiggle =
    (F32(rng.float()) - 0.5) * (0.3 + F32(Int(tip.rank)) * 0.13) + (noise(at / 14) - 0.5) * 0.26
  wanted = tip.heading
    + cos(tip.heading) * pull_of_gravity(tip.rank) * plant.species.plunge
    + turn_toward(plant.pantry.scarcest(), at, tip.heading, soil)
    + wiggle * plant.species.wander

  step = direction(wanted) * tip.rank.step
  for k, swerve in swerves {
    to = at + step.rotate(swerve_rotations[k])
    if not soil.contains(to) or soil.crowding_at(to) >= room_for(tip.rank) { continue }
    (start, end) = (Point.near(at), Point.near(to))
    if stones.all(stone => stone.is_clear_of(start, end)) { return wanted + swerve }
  }

  none
}

// A tip tastes the soil ahead on each side, and bends toward the side that has more of the supply
// and fewer roots.
fn turn_toward(supply: Supply, at: Vec2, heading: F32, soil: Soil) -> F32 {
  (left, right) = (at + direction(heading - 0.7) * 22, at + direction(heading + 0.7) * 22)
  richer = lean(F32(soil.at(left).amount(supply)), F32(soil.at(right).amount(supply)), 20_000)
  busier = lean(F32(soil.crowding_at(left)), F32(soil.crowding_at(right)), 6)
  richer * 0.3 - busier * 0.14
}

// Runs from -1.0 to 1.0, as the balance goes from all on the left to all on the right. Each side
// also carries the `ballast`, so that small amounts barely tip it.
fn lean(left: F32, right: F32, ballast: F32) -> F32 {
  (right - left) / (right + left + 2 * ballast)
}
