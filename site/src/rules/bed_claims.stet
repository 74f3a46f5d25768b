// What's only here for the bed's claims. The page never runs any of it.
part of bed

// A diary has all of its plant's roots. While that lives, it has every age, and today's sugar.
spec fn has_whole_diary(plant: Plant) -> Bool {
  plant.diary.latest().sugar.in_roots == plant.roots.segments.size
    and if plant.is_alive() {
      plant.diary.last_age() == plant.age
        and plant.diary.latest().sugar.earned == plant.earned / segment_cost
    }
}

// Whether there's one more sheet if the life of a plant with a root has ended, and otherwise none.
spec fn has_due_sheet(
  sheets: [Sheet],
  earlier: [Sheet],
  plant: Plant,
  fate: Fate,
  has_ended: Bool,
) -> Bool {
  if not has_ended or plant.roots.segments.is_empty() { return sheets == earlier }
  sheets.size == earlier.size + 1
    and sheets[..earlier.size] == earlier
    and sheets[earlier.size].is_of(plant, fate)
}

// Whether anything in the bed keeps this plant from going back.
pub spec fn Bed.blocks_return_of(self, plant: Plant) -> Bool {
  @stones.any(stone => not plant.roots.are_clear_of(stone))
    or (plant.is_alive()
      and (@plants.count(other => other.is_alive()) == max_living_plants
        or @plants.any(other => is_close_rival(other, plant))))
}

spec fn is_close_rival(other: Plant, plant: Plant) -> Bool {
  other.is_alive() and are_too_close(other.roots.seed.mm(), plant.roots.seed.mm())
}

// Whether two beds differ only in their sheets and in what they remember of the gardener's pulls.
spec fn Bed.grows_like(self, other: Bed) -> Bool {
  identical(self, Bed { ..other, sheets: @sheets, pulled: @pulled, pulls: @pulls })
}

// These two claim that what's put straight back is never refused, and leaves the bed as it was.
pub fn with_plant_put_straight_back(take bed: Bed, index: Size) -> Bed {
  require index < bed.plants.size
  claim if succeeds { result.grows_like(old bed) }

  // Sowing keeps living plants apart, but that's only tested, so it's a condition here.
  spec plant = (old bed).plants[index]
  claim succeeds
    or (plant.is_alive()
      and any k, other in (old bed).plants { k != index and is_close_rival(other, plant) })

  bed.pull_plant(index)
  bed.put_back()
  bed
}

pub fn with_stone_put_straight_back(take bed: Bed, at: Vec2) -> Bed {
  claim succeeds and result.grows_like(old bed)

  if bed.lift_stone(at) { bed.put_back() }
  bed
}

// This says what the bed's claim comes to, without the helpers that the code shares with it: no
// point along any root is in any stone.
pub proof fn no_root_passes_through_a_stone(
  bed: Bed,
  plant: Size,
  segment: Size,
  rock: Size,
  done: Size,
  left: Size,
) {
  require plant < bed.plants.size and segment < bed.plants[plant].roots.segments.size
  require rock < bed.stones.size and done + left > 0

  spec from = bed.plants[plant].roots.segments[segment].from
  spec to = bed.plants[plant].roots.segments[segment].to
  claim not stone.is_inside(
    bed.stones[rock],
    from.x * left + to.x * done,
    from.y * left + to.y * done,
    done + left,
  )

  stone.clear_lines_stay_outside(bed.stones[rock], from, to, done, left)
}
