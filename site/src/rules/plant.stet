// A plant, and its accounts. Other modules can only change a Plant through these methods, so the
// sugar adds up wherever they steer its roots.
import math { pi }
import shading { Vec2, direction }
import ./diary { Accounts, Diary, Entry, State }
import ./point { Point }
import ./roots { Roots, Segment }
import ./sharing
import ./soil { Soil, saturated }
import ./species { Species }
import ./stone { Stone }
import ./supplies { Supplies, Supply }
import ./tip { Rank, Tip }

pub const segment_cost = 2000

// Each turn, a plant uses up one part in this many of its pantry, and a tip forgets as much of what
// it has found.
const memory = 16

// A seed feeds its plant for this many turns.
const seed_turns = 150
const seed_ration = Supplies.of_each(10_000)

// A plant drinks for at most this many turns.
pub const lifespan = 1500

// Where a tip was when the plant gave up on it, and the plant's age then.
pub data DeadEnd { segment: Size, age: Int }

// `pantry` is what the tips have brought in, and `store` is the sugar that no tip has been given.
// `age` counts turns, and `hunger` rises on each one that it starves and falls on the others.
pub type Plant {
  pub readonly id: Size,
  pub readonly species: Species,
  pub readonly roots: Roots,
  pub readonly tips: List<Tip>,
  pub readonly dead_ends: List<DeadEnd> = [],
  pub readonly pantry: Supplies = Supplies {},
  pub readonly earned: Int = 0,
  store: Size = 0,
  pub readonly age: Size = 0,
  pub readonly hunger: Size = 0,
  pub readonly diary: Diary = Diary(),
}
  // Sugar earned always equals sugar stored plus the cost of the roots laid.
  claim @earned == @store + @tips.sum(tip => tip.purse) + segment_cost * @roots.segments.size
  // What it can earn in a lifetime is limited, so its accounts never overflow.
  claim @earned <= @age * supplies.most
  claim @earned + @pantry.water <= (lifespan + 1) * supplies.most
  claim @hunger <= @age
  // Every tip, living or abandoned, is on the plant's own roots.
  claim every tip in @tips { @roots.has(tip.segment) }
  claim every end in @dead_ends { end.segment < @roots.segments.size }
  claim @diary.latest().sugar.in_roots <= @roots.segments.size
  // There's no other way to come by sugar, and a root that's been laid stays where it is.
  claim every method except [earn] { @earned == old @earned }
  claim every method { @roots.grew_from(old @roots) }
  claim every method except [note_turn] { identical(@diary, old @diary) }

pub fn Plant.new(id: Size, species: Species, seed: Point) -> Plant {
  claim result.earned == 0 and result.roots == Roots(seed)

  count = species.main_roots
  tips = List.filled_by(count, k => Tip {
    heading: pi / 2 + species.fan * ((F32(k) + 0.5) / F32(count) - 0.5),
    vigor: Rank.main.vigor * 2 / (count + 1),
  })

  Plant { id, species, roots: Roots(seed), tips }
}

pub fn Plant.stored(self) -> Int {
  claim result + @spent() == @earned

  var total = Int(@store)
  for index, tip in @tips {
    invariant total + @tips[index..].sum(other => other.purse) + @spent() == @earned

    total += tip.purse
  }

  total
}

pub fn Plant.spent(self) -> Int { segment_cost * @roots.segments.size }

pub fn Plant.accounts(self) -> Accounts {
  // Rounding to drops never makes the figures disagree.
  claim result.add_up()
  claim result.earned == @earned / segment_cost and result.in_roots == @roots.segments.size

  Accounts {
    earned: @earned / segment_cost,
    stored: @stored() / segment_cost,
    in_roots: @roots.segments.size,
  }
}

pub fn Plant.note_turn(edit self, state: State) {
  claim identical(self, Plant { ..old self, diary: @diary })
  claim @diary.entries == old @diary.entries + [Entry { state, sugar: @accounts() }]

  @diary.add(Entry { state, sugar: @accounts() })
}

pub fn Plant.is_alive(self) -> Bool { not @tips.is_empty() }

pub fn Plant.is_starving(self) -> Bool { @pantry.amount(@pantry.scarcest()) < 4 * segment_cost }

pub fn Plant.lives_on_its_seed(self) -> Bool { @age < seed_turns }

pub fn Plant.place_of(self, tip: Tip) -> Vec2 {
  proved require @roots.has(tip.segment)

  @roots.end_of(tip.segment).mm()
}

pub spec fn Plant.has_room_to_drink(self) -> Bool {
  @pantry.are_at_most(supplies.most - supplies.most / memory)
}

// Whether a tip has forgotten a part of its earlier finds, and added no more than a sip of a cell.
pub spec fn has_found_only(found: Supplies, earlier: Supplies, cell: Supplies) -> Bool {
  every supply: Supply {
    found.amount(supply)
      <= earlier.amount(supply) - earlier.amount(supply) / memory + cell.amount(supply) / 300
  }
}

// The tips share one stem's suction, so the more there are, the less each one draws.
fn sips_to_a_cell(tips: Size) -> Int { 300 + tips * 3 / 5 }

pub fn Plant.drink(edit self, edit soil: Soil) {
  proved require @age < lifespan and @has_room_to_drink()

  // The pantry never fills up, however many tips there are and however rich the soil is.
  claim @pantry.are_at_most(supplies.most - 1)

  // Only what a tip has found changes, and it forgets no more than its usual part of the water.
  claim @tips.size == old @tips.size
  claim every i, tip in old @tips {
    identical(@tips[i], Tip { ..tip, found: @tips[i].found })
      and @tips[i].found.water >= tip.found.water - tip.found.water / memory
  }

  // What it has found is recent, and comes from the soil that it's in.
  claim every i, tip in old @tips {
    has_found_only(@tips[i].found, tip.found, (old soil).at((old self).place_of(tip)))
  }

  claim identical(@roots, old @roots) and @earned == old @earned

  if @lives_on_its_seed() { @pantry.add(seed_ration) }

  parts = sips_to_a_cell(@tips.size)
  spec largest_sip = saturated / parts
  prove @tips.size * largest_sip <= saturated * 5 / 3
  for index, edit tip in @tips {
    invariant @pantry.are_at_most(
      supplies.most - supplies.most / memory + seed_ration.water + index * largest_sip
    )
    invariant soil.is_no_richer_than(old soil)

    sip = soil.sip(@roots.end_of(tip.segment).mm(), parts)
    tip.found = after_sip(tip.found, sip)
    @pantry.add(sip)
  }
}

// Each tip learns what it would from drinking, but takes nothing.
pub fn Plant.taste(edit self, soil: Soil) {
  // Only what the tips have found changes, so the plant gains nothing by it.
  claim identical(self, Plant { ..old self, tips: @tips }) and @tips.size == old @tips.size
  claim every i, tip in old @tips {
    identical(@tips[i], Tip { ..tip, found: @tips[i].found })
      and has_found_only(@tips[i].found, tip.found, soil.at((old self).place_of(tip)))
  }

  // Every tip samples the same part of its cell, so the one in wetter soil finds more water.
  claim every i, tip in old @tips {
    @tips[i].found.water == min(
      tip.found.water
        - tip.found.water / memory
        + soil.at((old self).place_of(tip)).water / sips_to_a_cell(@tips.size),
      supplies.most,
    )
  }

  parts = sips_to_a_cell(@tips.size)
  for edit tip in @tips {
    var sample = soil.at(@roots.end_of(tip.segment).mm())
    tip.found = after_sip(tip.found, sample.take_part(parts))
  }
}

fn after_sip(take found: Supplies, sip: Supplies) -> Supplies {
  found.take_part(memory)
  found.add(sip)
  found
}

// Makes one turn's sugar. That takes equal amounts of all three supplies, and a surplus is wasted.
pub fn Plant.earn(edit self) {
  claim every supply: Supply {
    @earned - old @earned <= (old @pantry).amount(supply) / memory
  }

  claim any supply: Supply {
    @earned - old @earned == (old @pantry).amount(supply) / memory
  }

  claim @has_room_to_drink()
  claim identical(@roots, old @roots) and identical(@tips, old @tips)

  used = @pantry.take_part(memory)
  sugar = used.amount(used.scarcest())
  @earned += sugar
  @store += sugar
  @age += 1
  @hunger = if @is_starving() { @hunger + 1 } else { max(@hunger - 1, 0) }
}

// Hands out a quarter of the store, less the crumbs.
pub fn Plant.feed_tips(edit self) {
  claim @tips.size == old @tips.size
  claim if not @tips.is_empty() { old @store - @store > old @store / 4 - @tips.size }

  // Each tip gets its share, going by this plant's own pantry, and nothing else about it changes.
  claim every i, tip in old @tips {
    @tips[i].purse == tip.purse + sharing.fair_share(old @store / 4, old @pantry, old @tips, tip)
  }

  claim every i, tip in old @tips { identical(@tips[i], Tip { ..tip, purse: @tips[i].purse }) }

  // The plant backs what it lacks.
  claim every i, lucky in old @tips {
    every j, other in old @tips {
      if sharing.has_found_what_is_lacking(old @pantry, lucky, other) {
        @tips[i].purse - lucky.purse >= 2 * (@tips[j].purse - other.purse)
      }
    }
  }

  // A dry tip never gets more than a wet one that's otherwise its equal.
  claim every i, dry in old @tips {
    every j, wet in old @tips {
      if sharing.is_drier_twin(dry, wet) {
        @tips[i].purse - dry.purse <= @tips[j].purse - wet.purse
      }
    }
  }

  claim identical(@roots, old @roots) and @earned == old @earned

  shares = sharing.divide(@store / 4, @pantry, @tips)

  // Adding them up can't overflow on the way.
  prove every count in 0..=shares.size { 0 <= shares[..count].sum() <= shares.sum() }
  for index, share in shares { @tips[index].purse += share }
  @store -= shares.sum()
}

// Moves a tip one step, if it can pay and no stone is in the way.
pub fn Plant.extend(edit self, index: Size, heading: F32, stones: [Stone]) -> Bool {
  require index < @tips.size

  // Whether it moves, and how much that tires it, don't depend on what it has found.
  spec mover = (old @tips)[index]
  spec from = (old @roots).end_of(mover.segment)
  spec goal = step_from(from, heading, mover.rank)
  claim result
    == (mover.purse >= segment_cost and stones.all(stone => stone.is_clear_of(from, goal)))
  claim @tips.size == old @tips.size
  claim if result {
    @roots.segments == old @roots.segments + [Segment { parent: mover.segment, from, to: goal }]
      and @tips[index].segment == old @roots.segments.size
      and @tips[index].purse == mover.purse - segment_cost
      and @tips[index].vigor == mover.vigor - mover.vigor / mover.rank.stamina
      and (@tips[index].steps, @tips[index].moved_at) == (mover.steps + 1, @age)
      and (@tips[index].rank, @tips[index].found) == (mover.rank, mover.found)
  } else {
    identical(self, old self)
  }

  claim every stone in stones {
    if (old @roots).are_clear_of(stone) { @roots.are_clear_of(stone) }
  }

  edit tip = @tips[index]
  if tip.purse < segment_cost { return false }
  to = step_from(@roots.end_of(tip.segment), heading, tip.rank)
  segment = @roots.extend(tip.segment, to, stones) else return false
  tip.purse -= segment_cost
  tip.advance(segment, heading, @age)
  true
}

fn step_from(from: Point, heading: F32, rank: Rank) -> Point {
  Point.near(from.mm() + direction(heading) * rank.step)
}

// Takes back whatever a tip has beyond the price of its next step, so that others can use it.
pub fn Plant.reclaim_surplus(edit self, index: Size) {
  require index < @tips.size
  claim identical(@roots, old @roots)
  claim @tips.size == old @tips.size
  claim @tips[index].purse == min((old @tips)[index].purse, segment_cost)
  claim every i, tip in old @tips { identical(@tips[i], Tip { ..tip, purse: @tips[i].purse }) }

  surplus = max(@tips[index].purse - segment_cost, 0)
  @tips[index].purse -= surplus
  @store += surplus
}

// A new tip has no sugar until it's fed.
pub fn Plant.add_tip(edit self, bud: Tip) {
  proved require @roots.has(bud.segment)
  claim identical(@roots, old @roots)
  claim identical(@tips, old @tips + [Tip { ..bud, purse: 0, moved_at: @age }])

  @tips.push(Tip { ..bud, purse: 0, moved_at: @age })
}

// The tip's root stays where it is, and its savings go back to the store.
pub fn Plant.abandon(edit self, index: Size) {
  require index < @tips.size
  claim identical(@roots, old @roots)
  claim identical(@tips, (old @tips).swap_removed(index))
  claim @dead_ends == match (old @tips)[index].segment {
    some(segment) => old @dead_ends + [DeadEnd { segment, age: @age }]
    none => old @dead_ends
  }

  tip = @tips.swap_remove(index)
  @store += tip.purse
  if tip.segment is some(segment) { @dead_ends.push(DeadEnd { segment, age: @age }) }
}
