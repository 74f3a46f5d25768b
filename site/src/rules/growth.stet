// One turn in a plant's life.
import math { tau }
import random { Rng }
import shading { smoothstep }
import ./diary { State }
import ./plant { Plant, has_found_only, lifespan, segment_cost }
import ./sharing
import ./soil { Soil }
import ./steering
import ./stone { Stone }
import ./supplies { Amount, Supplies, Supply }
import ./tip { Rank, Tip, max_vigor }

part fairness

// A plant is called sprouting for this many turns. That only decides its tag and its ink, and its
// seed goes on feeding it for longer, until `seed_turns`.
const sprouting_turns = 60

// At this size, or at the end of its lifespan, a plant goes to seed. Its tips then only taste the
// soil, so they soon starve.
pub const full_size = 36_000

// A rich plant could go on growing for a long time on its store, so it's stopped here.
const greatest_size = 42_000

// A bud forms this many segments behind the tip, which leaves the end of each root bare.
table bare_length(rank: Rank) -> Int {
  :main => 9
  :side => 4
  else  => 2
}

pub fn has_gone_to_seed(plant: Plant) -> Bool {
  plant.age >= lifespan or plant.roots.segments.size >= full_size
}

// On the turn when it dies, this is the state that it died in.
pub fn state_of(plant: Plant) -> State {
  if has_gone_to_seed(plant) { return :gone_to_seed }
  if plant.age < sprouting_turns { :sprouting } else { diary.short_of(plant.pantry.scarcest()) }
}

// How far a dead plant has rotted, from 0.0 to 1.0, when nothing is left.
pub fn rot(plant: Plant) -> F32 {
  if plant.is_alive() { 0 } else { smoothstep(400, 800, F32(plant.hunger)) }
}

pub fn take_turn(edit plant: Plant, edit soil: Soil, stones: [Stone], edit rng: Rng) {
  proved require plant.has_room_to_drink()
  claim plant.has_room_to_drink()
  claim every stone in stones {
    if (old plant.roots).are_clear_of(stone) { plant.roots.are_clear_of(stone) }
  }

  claim plant.roots.grew_from(old plant.roots)
  claim plant.age == old plant.age + 1 and identical(plant.diary, old plant.diary)
  claim if not (old plant).is_alive() { not plant.is_alive() and plant.roots == old plant.roots }
  claim Plant.earn.calls.size == 1 and Plant.feed_tips.calls.size == 1

  // At every stage of life, sugar goes by finds that are recent, and from the soil that a tip is
  // in.
  claim before Plant.feed_tips(fed) {
    every i, tip in old plant.tips {
      i < fed.tips.size
        and has_found_only(fed.tips[i].found, tip.found, (old soil).at((old plant).place_of(tip)))
    }
  }

  // A plant that has gone to seed leaves the soil as it is, and lives on what it had in hand.
  claim if has_gone_to_seed(old plant) {
    soil.cells == old soil.cells and every supply: Supply {
      plant.pantry.amount(supply) <= (old plant.pantry).amount(supply)
    }
  }

  // Tips are only moved or dropped by tend_tip, and a plant is dying for all of them or for none.
  claim never uses Plant.abandon except [tend_tip]
  claim never uses Plant.extend except [tend_tip]
  claim before tend_tip(tended, _, is_dying) { is_dying == tended.is_starving() }

  if has_gone_to_seed(plant) { plant.taste(soil) } else { plant.drink(edit soil) }
  plant.earn()
  if scout(plant, soil, edit rng) is some(bud) { plant.add_tip(bud) }
  plant.feed_tips()
  is_dying = plant.is_starving()

  // Going backward leaves the tips that are still to come in place, as others are added or removed.
  for index in reverse 0..plant.tips.size {
    tend_tip(edit plant, index, is_dying, edit soil, stones, edit rng)
  }
}

fn tend_tip(
  edit plant: Plant,
  index: Size,
  is_dying: Bool,
  edit soil: Soil,
  stones: [Stone],
  edit rng: Rng,
) {
  require index < plant.tips.size

  // Any tip that can pay gets its try, and only the choice that's proved fair decides if it's kept.
  claim (grow_tip called) == (old plant.tips[index].purse >= segment_cost)
  claim gives_up_on.calls.size == 1
  claim (Plant.abandon called) == (gives_up_on returned true)
  claim before gives_up_on(whole, judged, is_shedding) {
    identical(whole.tips.get(index), some(judged)) and is_shedding == is_dying
  }

  claim before Plant.abandon(_, dropped) { dropped == index }

  if plant.tips[index].purse >= segment_cost {
    grow_tip(edit plant, index, edit soil, stones, edit rng)
  }

  if gives_up_on(plant, plant.tips[index], is_dying, edit rng) { plant.abandon(index) }
}

fn grow_tip(edit plant: Plant, index: Size, edit soil: Soil, stones: [Stone], edit rng: Rng) {
  require index < plant.tips.size

  // Every step has its one chance of a bud, which is added just as it comes.
  claim bud_behind.calls.size <= 1 and (bud_behind called) == (Plant.extend returned true)
  claim (Plant.add_tip called) == (bud_behind returned some(_))
  claim before Plant.add_tip(_, bud) {
    last bud_behind returned left and identical(left, some(bud))
  }

  if plant.roots.segments.size >= greatest_size { return }
  heading = steering.choose_heading(plant, plant.tips[index], soil, stones, edit rng)
  if heading is some(angle) and plant.extend(index, angle, stones) {
    soil.crowd(plant.place_of(plant.tips[index]))
    if bud_behind(plant, plant.tips[index], edit rng) is some(bud) { plant.add_tip(bud) }
  }

  plant.reclaim_surplus(index)
}

// How useful a tip has lately been, where 1.0 is the average of the plant's tips.
fn usefulness(plant: Plant, tip: Tip) -> F64 {
  if plant.lives_on_its_seed() { return 1.0 }
  total = sharing.worth(plant.pantry, plant.pantry) + 1
  times_the_average(sharing.worth(plant.pantry, tip.found), total, plant.tips.size)
}

// No choice tells apart the tips that are over four times the average.
fn times_the_average(part: Int, total: Int, count: Size) -> F64 {
  min(F64(part) / (F64(total) / F64(count)), 4.0)
}

// A dying plant also sheds tips at random, whatever they've found.
fn gives_up_on(plant: Plant, tip: Tip, is_dying: Bool, edit rng: Rng) -> Bool {
  has_lost_patience(plant, tip) or (is_dying and rng.chance(0.03))
}

// A plant gives up on a tip that has stopped moving, and gives up sooner on a useless one.
fn has_lost_patience(plant: Plant, tip: Tip) -> Bool {
  idle_turns = F64(plant.age - tip.moved_at)
  idle_turns > 16.0 and idle_turns > patience(usefulness(plant, tip))
}

fn patience(merit: F64) -> F64 { min(150.0 * merit.powi(3), 400.0) }

// A useful tip branches more, so that roots thicken into a tuft wherever they strike lucky.
fn budding_chance(plant: Plant, tip: Tip) -> F64 { min(0.24 + 0.17 * usefulness(plant, tip), 0.75) }

// Now and then a tip leaves a bud behind it, which starts out knowing what its parent has found.
fn bud_behind(plant: Plant, tip: Tip, edit rng: Rng) -> Tip? {
  proved require plant.roots.has(tip.segment)

  rank = try tip.rank.branch
  if tip.steps <= bare_length(tip.rank) or not rng.chance(budding_chance(plant, tip)) {
    return none
  }

  segment = try plant.roots.ancestor(tip.segment, bare_length(tip.rank))

  // A few buds are far stronger than the rest, so that the branches aren't all one length. A tired
  // root has weaker buds.
  freshness = (F64(tip.vigor) / F64(tip.rank.vigor)).pow(0.25)
  luck = 0.3 + rng.float().powi(4) * 4.0
  angle = F32((0.85 + rng.float() * 0.55) * (if rng.chance(0.5) { 1.0 } else { -1.0 }))
  Tip {
    segment,
    rank,
    heading: tip.heading + angle,
    vigor: (F64(rank.vigor) * luck * freshness).to_int_clamped(1, max_vigor),
    found: tip.found,
  }
}

// An old root that's still alive can bud again if the soil around it has become rich, as it does
// when a gardener buries something there.
fn scout(plant: Plant, soil: Soil, edit rng: Rng) -> Tip? {
  // All such buds are equally strong, and each is in soil that has what the plant lacks.
  claim if result is some(bud) {
    (bud.rank, bud.vigor) == (:side, Rank.side.vigor / 4)
      and plant.roots.has(bud.segment)
      and soil.at(plant.place_of(bud)).amount(plant.pantry.scarcest()) >= 50_000
  }

  if has_gone_to_seed(plant) or plant.is_starving() { return none }
  bud_on_old_root(plant, try rng.choice(plant.tips), soil, edit rng)
}

// Tries one place on the way from a tip to the seed.
fn bud_on_old_root(plant: Plant, tip: Tip, soil: Soil, edit rng: Rng) -> Tip? {
  proved require plant.roots.has(tip.segment)

  segment = try plant.roots.ancestor(tip.segment, rng.below(200))

  // Rich means far richer than at a tip that's chosen afresh. Going by the root's own tip would set
  // a lower bar behind a dry tip than behind a wet one.
  yardstick = try rng.choice(plant.tips)
  lacking = plant.pantry.scarcest()
  here = soil.at(plant.roots.end_of(segment).mm()).amount(lacking)
  if here < 3 * soil.at(plant.place_of(yardstick)).amount(lacking) + 50_000 { return none }
  Tip {
    segment,
    rank: :side,
    heading: F32(rng.float()) * tau,
    vigor: Rank.side.vigor / 4,
    found: tip.found,
  }
}
