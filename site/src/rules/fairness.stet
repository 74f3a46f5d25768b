// Feeding isn't the only way to favor a tip. Each public function here makes one of a plant's other
// choices twice with the same dice, for a tip and for a wetter copy of it, and is proved to return
// true. The page never runs them.
part of growth

fn wetter(dry: Tip, more: Amount) -> Tip {
  var found = dry.found
  found.add(Supplies { water: more })
  Tip { ..dry, found }
}

pub fn keeps_a_wet_tip_as_long(
  plant: Plant,
  dry: Tip,
  more: Amount,
  is_dying: Bool,
  dice: Rng,
) -> Bool {
  require plant.is_alive()
  claim result

  proof wet_tips_are_waited_for(plant, dry, wetter(dry, more))
  var for_dry = copy dice, for_wet = copy dice
  drops_dry = gives_up_on(plant, dry, is_dying, edit for_dry)
  drops_wet = gives_up_on(plant, wetter(dry, more), is_dying, edit for_wet)
  drops_dry or not drops_wet
}

// If the dry tip buds, so does the wet one, in the same place and at least as strongly.
pub fn branches_a_wet_tip_as_well(plant: Plant, dry: Tip, more: Amount, dice: Rng) -> Bool {
  require plant.is_alive()
  proved require plant.roots.has(dry.segment)
  claim result

  proof wet_tips_are_readier_to_bud(plant, dry, wetter(dry, more))
  var for_dry = copy dice, for_wet = copy dice
  dry_bud = bud_behind(plant, dry, edit for_dry) else return true
  wet_bud = bud_behind(plant, wetter(dry, more), edit for_wet) else return false
  is_as_good(wet_bud, dry_bud)
}

// The same goes for a bud on the old root behind it.
pub fn renews_a_wet_tip_as_well(
  plant: Plant,
  dry: Tip,
  more: Amount,
  soil: Soil,
  dice: Rng,
) -> Bool {
  proved require plant.roots.has(dry.segment)
  claim result

  var for_dry = copy dice, for_wet = copy dice
  dry_bud = bud_on_old_root(plant, dry, soil, edit for_dry) else return true
  wet_bud = bud_on_old_root(plant, wetter(dry, more), soil, edit for_wet) else return false
  is_as_good(wet_bud, dry_bud)
}

fn is_as_good(wet_bud: Tip, dry_bud: Tip) -> Bool {
  (wet_bud.segment, wet_bud.rank) == (dry_bud.segment, dry_bud.rank)
    and wet_bud.vigor >= dry_bud.vigor
    and Supply.all.all(supply => wet_bud.found.amount(supply) >= dry_bud.found.amount(supply))
}

spec fn has_found_no_more(dry: Tip, wet: Tip) -> Bool {
  dry.found.water <= wet.found.water
    and dry.found.nitrogen == wet.found.nitrogen
    and dry.found.phosphorus == wet.found.phosphorus
}

proof fn wet_tips_are_waited_for(plant: Plant, dry: Tip, wet: Tip) {
  require plant.is_alive() and has_found_no_more(dry, wet) and dry.moved_at == wet.moved_at
  claim has_lost_patience(plant, dry) or not has_lost_patience(plant, wet)

  wet_tips_are_more_useful(plant, dry, wet)
  patience_keeps_order(usefulness(plant, dry), usefulness(plant, wet))
}

proof fn wet_tips_are_readier_to_bud(plant: Plant, dry: Tip, wet: Tip) {
  require plant.is_alive() and has_found_no_more(dry, wet)
  claim budding_chance(plant, dry) <= budding_chance(plant, wet)

  wet_tips_are_more_useful(plant, dry, wet)
}

proof fn wet_tips_are_more_useful(plant: Plant, dry: Tip, wet: Tip) {
  require plant.is_alive() and has_found_no_more(dry, wet)
  claim 0.0 <= usefulness(plant, dry) <= usefulness(plant, wet) <= 4.0

  pantry = plant.pantry
  averaging_keeps_order(
    sharing.worth(pantry, dry.found),
    sharing.worth(pantry, wet.found),
    sharing.worth(pantry, pantry) + 1,
    plant.tips.size,
  )
}

// Rounding never turns the order of two tips round, in this or the next.
proof fn averaging_keeps_order(low: Int, high: Int, total: Int, count: Size) {
  require 0 <= low <= high <= 10_000_000_000 and 1 <= total <= 10_000_000_000 and count >= 1
  claim 0.0 <= times_the_average(low, total, count) <= times_the_average(high, total, count) <= 4.0
}

proof fn patience_keeps_order(low: F64, high: F64) {
  require 0.0 <= low <= high <= 4.0
  claim patience(low) <= patience(high)
}
