// One turn in a plant's life.
import random { Rng }
import ./plant { Plant, segment_cost }
import ./soil { Soil }
import ./steering
import ./stone { Stone }
import ./tip { Rank, Tip, max_vigor }

// A plant gives up on a tip that hasn't moved for this many turns.
const patience = 220

// At either of these limits a plant goes to seed. It drinks no more, so its tips soon starve.
pub const lifespan = 1900
pub const full_size = 30_000

// A bud forms this many segments behind the tip, which leaves the end of each root bare.
table bare_length(rank: Rank) -> Int {
  :main => 9
  :side => 4
  else  => 2
}

pub fn has_gone_to_seed(plant: Plant) -> Bool {
  plant.age >= lifespan or plant.roots.segments.size >= full_size
}

pub fn is_starving(plant: Plant) -> Bool { plant.pantry.amount(plant.pantry.scarcest()) < 2000 }

pub fn take_turn(edit plant: Plant, edit soil: Soil, stones: [Stone], edit rng: Rng) {
  claim every stone in stones {
    if (old plant.roots).are_clear_of(stone) { plant.roots.are_clear_of(stone) }
  }

  if not has_gone_to_seed(plant) { plant.drink(edit soil) }
  plant.earn()
  plant.feed_tips()
  is_dying = is_starving(plant)

  // Going backward leaves the tips that are still to come in place, as others are added or removed.
  for index in reverse 0..plant.tips.size {
    if plant.tips[index].purse >= segment_cost {
      grow_tip(edit plant, index, edit soil, stones, edit rng)
    }

    is_idle = plant.age - plant.tips[index].moved_at > patience
    if is_idle or (is_dying and rng.chance(0.03)) { plant.abandon(index) }
  }
}

fn grow_tip(edit plant: Plant, index: Size, edit soil: Soil, stones: [Stone], edit rng: Rng) {
  heading = steering.choose_heading(plant, plant.tips[index], soil, stones, edit rng)
  if heading is some(angle) and plant.extend(index, angle, stones) {
    soil.crowd(plant.place_of(plant.tips[index]), 1)
    if bud_behind(plant, plant.tips[index], edit rng) is some(bud) { plant.add_tip(bud) }
  }

  plant.reclaim_surplus(index)
}

// A tip that brings in more than its share of what the plant lacks branches more, so that roots
// thicken into a tuft wherever they strike lucky.
fn budding_chance(plant: Plant, tip: Tip) -> F64 {
  lacking = plant.pantry.scarcest()
  average = F64(plant.pantry.amount(lacking) + 1) / F64(plant.tips.size)
  min(0.24 + 0.15 * F64(tip.found.amount(lacking)) / average, 0.8)
}

// Now and then a tip leaves a bud behind it, which starts out knowing what its parent has found.
fn bud_behind(plant: Plant, tip: Tip, edit rng: Rng) -> Tip? {
  rank = try tip.rank.branch
  if tip.steps <= bare_length(tip.rank) or not rng.chance(budding_chance(plant, tip)) {
    return none
  }

  var segment = try tip.segment
  for _ in 0..bare_length(tip.rank) { segment = try plant.roots.segments[segment].parent }

  // A few buds are far stronger than the rest, so that the branches aren't all one length.
  luck = 0.3 + rng.float().powi(4) * 4.0
  angle = F32((0.85 + rng.float() * 0.55) * (if rng.chance(0.5) { 1.0 } else { -1.0 }))
  Tip {
    segment,
    rank,
    heading: tip.heading + angle,
    vigor: (F64(rank.vigor) * luck).to_int_clamped(1, max_vigor),
    found: tip.found,
  }
}
