// One turn in a plant's life.
import math { tau }
import random { Rng }
import shading { smoothstep }
import ./plant { Plant, lifespan, segment_cost }
import ./sharing
import ./soil { Soil }
import ./steering
import ./stone { Stone }
import ./tip { Rank, Tip, max_vigor }

// At this size, or at the end of its lifespan, a plant goes to seed. It drinks no more, so its tips
// soon starve.
pub const full_size = 36_000

// A rich plant could go on growing for a long time on its store, so it's stopped here.
const greatest_size = 42_000

// A bud forms this many segments behind the tip, which leaves the end of each root bare.
table bare_length(rank: Rank) -> Int {
  :main => 9
  :side => 4
  else  => 2
}

pub fn has_gone_to_seed(plant: Plant) -> Bool {
  plant.age >= lifespan or plant.roots.segments.size >= full_size
}

// How far a dead plant has rotted, from 0.0 to 1.0, when nothing is left.
pub fn rot(plant: Plant) -> F32 {
  if plant.is_alive() { 0 } else { smoothstep(400, 800, F32(plant.hunger)) }
}

pub fn take_turn(edit plant: Plant, edit soil: Soil, stones: [Stone], edit rng: Rng) {
  proved require plant.has_room_to_drink()
  claim plant.has_room_to_drink()
  claim every stone in stones {
    if (old plant.roots).are_clear_of(stone) { plant.roots.are_clear_of(stone) }
  }

  if not has_gone_to_seed(plant) { plant.drink(edit soil) }
  plant.earn()
  if scout(plant, soil, edit rng) is some(bud) { plant.add_tip(bud) }
  plant.feed_tips()
  is_dying = plant.is_starving()

  // Going backward leaves the tips that are still to come in place, as others are added or removed.
  for index in reverse 0..plant.tips.size {
    if plant.tips[index].purse >= segment_cost {
      grow_tip(edit plant, index, edit soil, stones, edit rng)
    }

    if has_lost_patience(plant, plant.tips[index]) or (is_dying and rng.chance(0.03)) {
      plant.abandon(index)
    }
  }
}

fn grow_tip(edit plant: Plant, index: Size, edit soil: Soil, stones: [Stone], edit rng: Rng) {
  require index < plant.tips.size

  if plant.roots.segments.size >= greatest_size { return }
  heading = steering.choose_heading(plant, plant.tips[index], soil, stones, edit rng)
  if heading is some(angle) and plant.extend(index, angle, stones) {
    soil.crowd(plant.place_of(plant.tips[index]))
    if bud_behind(plant, plant.tips[index], edit rng) is some(bud) { plant.add_tip(bud) }
  }

  plant.reclaim_surplus(index)
}

// How useful a tip has lately been, where 1.0 is the average of the plant's tips.
fn usefulness(plant: Plant, tip: Tip) -> F64 {
  if plant.lives_on_its_seed() { return 1.0 }
  average = F64(sharing.worth(plant.pantry, plant.pantry) + 1) / F64(plant.tips.size)
  F64(sharing.worth(plant.pantry, tip.found)) / average
}

// A plant gives up on a tip that has stopped moving, and gives up sooner on a useless one.
fn has_lost_patience(plant: Plant, tip: Tip) -> Bool {
  idle_turns = F64(plant.age - tip.moved_at)
  idle_turns > 16.0 and idle_turns > min(150.0 * usefulness(plant, tip).powi(3), 400.0)
}

// A useful tip branches more, so that roots thicken into a tuft wherever they strike lucky.
fn budding_chance(plant: Plant, tip: Tip) -> F64 { min(0.24 + 0.17 * usefulness(plant, tip), 0.75) }

// Now and then a tip leaves a bud behind it, which starts out knowing what its parent has found.
fn bud_behind(plant: Plant, tip: Tip, edit rng: Rng) -> Tip? {
  proved require plant.roots.has(tip.segment)

  rank = try tip.rank.branch
  if tip.steps <= bare_length(tip.rank) or not rng.chance(budding_chance(plant, tip)) {
    return none
  }

  segment = try plant.roots.ancestor(tip.segment, bare_length(tip.rank))

  // A few buds are far stronger than the rest, so that the branches aren't all one length. A tired
  // root has weaker buds.
  freshness = (F64(tip.vigor) / F64(tip.rank.vigor)).pow(0.25)
  luck = 0.3 + rng.float().powi(4) * 4.0
  angle = F32((0.85 + rng.float() * 0.55) * (if rng.chance(0.5) { 1.0 } else { -1.0 }))
  Tip {
    segment,
    rank,
    heading: tip.heading + angle,
    vigor: (F64(rank.vigor) * luck * freshness).to_int_clamped(1, max_vigor),
    found: tip.found,
  }
}

// An old root that's still alive can bud again if the soil around it has become rich, as it does
// when a gardener buries something there.
fn scout(plant: Plant, soil: Soil, edit rng: Rng) -> Tip? {
  if has_gone_to_seed(plant) or plant.is_starving() { return none }
  tip = try rng.choice(plant.tips)
  segment = try plant.roots.ancestor(tip.segment, rng.below(200))

  lacking = plant.pantry.scarcest()
  here = soil.at(plant.roots.end_of(segment).mm()).amount(lacking)
  if here < 3 * soil.at(plant.place_of(tip)).amount(lacking) + 50_000 { return none }
  Tip {
    segment,
    rank: :side,
    heading: F32(rng.float()) * tau,
    vigor: Rank.side.vigor / 4,
    found: tip.found,
  }
}
