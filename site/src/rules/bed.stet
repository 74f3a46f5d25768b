// The bed: its soil, its stones and the plants that compete in it.
import random { Rng }
import shading { Vec2, vec2 }
import ./diary { Entry }
import ./growth
import ./plant { Plant, segment_cost }
import ./point { Point }
import ./sheet { Fate, Sheet }
import ./soil { Soil }
import ./species { Species }
import ./stone { Stone }

pub const sowing_depth: F32 = 14
const seed_spacing: F32 = 24

// These keep the work of a turn within what a browser can do.
pub const max_living_plants = 10
pub const max_stones = 200

pub type Refusal =
  | too_many_plants
  | plant_in_the_way
  | stone_in_the_way
  | too_many_stones
  | roots_in_the_way

// Something that the gardener has pulled up. A stone's `layer` is its place among the bed's stones.
pub type Pulled = plant(Plant) | stone(Stone, layer: Size)

// `plants` has the dead as well as the living, from the oldest to the youngest. `sheets` are
// those of the lives that have ended, until they're taken for the herbarium. `pulled` is what the
// last of the gardener's `pulls` took, until it's put back or forgotten.
pub type Bed {
  pub soil: Soil,
  pub readonly stones: List<Stone> = [],
  pub readonly plants: List<Plant> = [],
  sown: Size = 0,
  sheets: List<Sheet> = [],
  pub readonly pulled: Pulled? = none,
  pub readonly pulls: Size = 0,
}
  // No root, living or dead, passes through a stone.
  claim every plant in @plants {
    every stone in @stones { plant.roots.are_clear_of(stone) }
  }
  claim every plant in @plants { plant.has_room_to_drink() and has_whole_diary(plant) }
  claim @plants.count(plant => plant.is_alive()) <= max_living_plants
  claim @stones.size <= max_stones
  // No plant is in the bed twice, or both in it and out of it.
  claim every later, plant in @plants {
    plant.id <= @sown and every earlier in 0..later { @plants[earlier].id < plant.id }
  }
  claim if @pulled is some(:plant(out)) {
    out.id <= @sown and every plant in @plants { plant.id != out.id }
  }
  claim if @pulled is some(:plant(out)) { out.has_room_to_drink() and has_whole_diary(out) }
  claim if @pulled is some(:stone(_, layer)) { layer <= @stones.size }
  // What's been pulled up stays just as it was, whatever happens in the bed.
  claim every method except [pull_plant, lift_stone, put_back, forget_pulled] {
    identical(@pulled, old @pulled)
  }

// A diary has all of its plant's roots. While that lives, it has every age, and today's sugar.
spec fn has_whole_diary(plant: Plant) -> Bool {
  plant.diary.latest().sugar.in_roots == plant.roots.segments.size
    and if plant.is_alive() {
      plant.diary.last_age() == plant.age
        and plant.diary.latest().sugar.earned == plant.earned / segment_cost
    }
}

pub fn Bed.new(take soil: Soil) -> Bed { Bed { soil } }

pub fn Bed.sow(edit self, species: Species, x: F32) {
  claim if fails { identical(self, old self) } else { @plants.size == old @plants.size + 1 }
  claim if @pulled is some(:plant(plant)) and not (old self).would_keep_pulled_out(x) {
    @has_no_room_for(plant) == (old self).has_no_room_for(plant)
  }

  at = @place_to_sow(x)
  seed = Point.near(at)
  @check_room_to_live(at)
  if @stones.any(stone => stone.covers(seed)) { fail Refusal.stone_in_the_way }

  @sown += 1
  @plants.push(Plant(@sown, species, seed))
}

fn Bed.place_to_sow(self, x: F32) -> Vec2 {
  vec2(x.clamp(seed_spacing, @soil.width() - seed_spacing), sowing_depth)
}

// Fails unless the bed can have another living plant, with its seed here.
fn Bed.check_room_to_live(self, at: Vec2) {
  if @plants.count(plant => plant.is_alive()) >= max_living_plants { fail Refusal.too_many_plants }
  if @plants.any(plant => is_too_close(plant, at)) { fail Refusal.plant_in_the_way }
}

fn is_too_close(plant: Plant, seed: Vec2) -> Bool {
  plant.is_alive() and are_too_close(plant.roots.seed.mm(), seed)
}

fn are_too_close(seed: Vec2, other: Vec2) -> Bool { (seed - other).length() < seed_spacing }

// Takes a plant out, with all of its roots.
pub fn Bed.uproot(edit self, index: Size) -> Plant {
  require index < @plants.size
  claim identical(@plants, (old @plants)[..index] + (old @plants)[index + 1..])
  claim has_due_sheet(
    @sheets,
    old @sheets,
    (old @plants)[index],
    :pulled_up,
    (old @plants)[index].is_alive(),
  )

  if @plants[index].is_alive() { @end_life(index, :pulled_up) }
  plant = @plants.remove(index)
  @soil.remove_roots(plant.roots.segments)
  plant
}

// Unlike a plant that rots away, one that the gardener takes can be put back.
pub fn Bed.pull_plant(edit self, index: Size) {
  require index < @plants.size

  spec plant = (old @plants)[index]
  claim identical(@pulled, some(:plant(plant)))
  claim identical(@plants, (old @plants)[..index] + (old @plants)[index + 1..])
  claim has_due_sheet(@sheets, old @sheets, plant, :pulled_up, plant.is_alive())

  @pulled = :plant(@uproot(index))
  @pulls += 1
}

// A stone never cuts a root, so it can only go where there are none.
pub fn Bed.has_room_for(self, stone: Stone) -> Bool {
  @plants.all(plant => plant.roots.are_clear_of(stone))
}

pub fn Bed.bury_stone(edit self, stone: Stone) {
  claim succeeds
    == (old @stones.size < max_stones
      and every plant in old @plants { plant.roots.are_clear_of(stone) })
  claim @stones == if fails { old @stones } else { old @stones + [stone] }

  @check_room_for(stone)
  @stones.push(stone)
}

fn Bed.check_room_for(self, stone: Stone) {
  if @stones.size >= max_stones { fail Refusal.too_many_stones }
  if not @has_room_for(stone) { fail Refusal.roots_in_the_way }
}

// Takes out the topmost stone at this place, and returns whether there was one.
pub fn Bed.lift_stone(edit self, at: Vec2) -> Bool {
  claim result == (old @stones).any(stone => stone.covers(Point.near(at)))
  claim if result {
    any gone, stone in old @stones {
      stone.covers(Point.near(at))
        and @stones == (old @stones)[..gone] + (old @stones)[gone + 1..]
        and identical(@pulled, some(:stone(stone, gone)))
    }
  } else {
    identical(self, old self)
  }

  index = @stones.find_last_where(stone => stone.covers(Point.near(at))) else return false
  @pulled = :stone(@stones.remove(index), index)
  @pulls += 1
  true
}

// Puts back what was last pulled up, if it's still out. It takes its old place in the list too,
// which decides whose turn comes first and which stone lies on top.
pub fn Bed.put_back(edit self) {
  // A refusal changes nothing, and nor does a second try.
  claim if fails or old @pulled is none { identical(self, old self) } else { @pulled is none }
  claim @sheets == old @sheets and @soil.cells == old @soil.cells

  // The bed gains just what was pulled up, and all else stays as it was.
  claim if succeeds and old @pulled is some(:plant(plant)) {
    @stones == old @stones and any at in 0..=old @plants.size {
      identical(@plants, (old @plants)[..at] + [plant] + (old @plants)[at..])
    }
  }

  claim if succeeds and old @pulled is some(:stone(stone, layer)) {
    identical(@plants, old @plants)
      and @stones == (old @stones)[..layer] + [stone] + (old @stones)[layer..]
  }

  // It's only refused if there's no room.
  claim if old @pulled is some(:plant(plant)) { fails == (old self).has_no_room_for(plant) }
  claim if old @pulled is some(:stone(stone, _)) {
    fails
      == (old @stones.size == max_stones
        or old @plants.any(plant => not plant.roots.are_clear_of(stone)))
  }

  @check_room_to_put_back()
  pulled = @pulled.take() else return
  match take pulled {
    :plant(plant) => {
      @soil.restore_roots(plant.roots.segments)
      @plants.insert(@plants.count(other => other.id < plant.id), plant)
    }
    :stone(stone, layer) => @stones.insert(layer, stone)
  }
}

pub spec fn Bed.has_no_room_for(self, plant: Plant) -> Bool {
  @stones.any(stone => not plant.roots.are_clear_of(stone))
    or (plant.is_alive()
      and (@plants.count(other => other.is_alive()) == max_living_plants
        or @plants.any(other => is_too_close(other, plant.roots.seed.mm()))))
}

pub fn Bed.forget_pulled(edit self) { @pulled = none }

// Whether a seed that was sown here would keep the plant that's been pulled up from going back.
pub fn Bed.would_keep_pulled_out(self, x: F32) -> Bool {
  some(:plant(plant)) = @pulled else return false
  is_last_place = @plants.count(other => other.is_alive()) + 1 >= max_living_plants
  seed = Point.near(@place_to_sow(x))
  plant.is_alive() and (is_last_place or are_too_close(seed.mm(), plant.roots.seed.mm()))
}

fn Bed.check_room_to_put_back(self) {
  pulled = @pulled else return
  match pulled {
    :plant(plant) => {
      if plant.is_alive() { @check_room_to_live(plant.roots.seed.mm()) }
      if not @stones.all(stone => plant.roots.are_clear_of(stone)) { fail Refusal.stone_in_the_way }
    }
    :stone(stone, _) => @check_room_for(stone)
  }
}

// Gives one plant its turn. Its diary ends with the turn on which it dies.
pub fn Bed.grow(edit self, index: Size, edit rng: Rng) {
  require index < @plants.size

  // The diary gets what the plant now has, and its earlier ages and roots stay as they were.
  spec earlier = (old @plants)[index]
  claim @plants.size == old @plants.size and @plants[index].roots.grew_from(earlier.roots)
  claim @plants[index].diary.entries
    == if earlier.is_alive() {
      earlier.diary.entries
        + [Entry { state: growth.state_of(@plants[index]), sugar: @plants[index].accounts() }]
    } else {
      earlier.diary.entries
    }

  // A plant dies only once.
  claim earlier.is_alive() or not @plants[index].is_alive()
  claim has_due_sheet(
    @sheets,
    old @sheets,
    @plants[index],
    :died,
    earlier.is_alive() and not @plants[index].is_alive(),
  )

  edit plant = @plants[index]
  was_alive = plant.is_alive()
  growth.take_turn(edit plant, edit @soil, @stones, edit rng)
  if not was_alive { return }
  plant.note_turn(growth.state_of(plant))
  if not plant.is_alive() { @end_life(index, :died) }
}

// Whether there's one more sheet if the life of a plant with a root has ended, and otherwise none.
spec fn has_due_sheet(
  sheets: [Sheet],
  earlier: [Sheet],
  plant: Plant,
  fate: Fate,
  has_ended: Bool,
) -> Bool {
  if not has_ended or plant.roots.segments.is_empty() { return sheets == earlier }
  sheets.size == earlier.size + 1
    and sheets[..earlier.size] == earlier
    and sheets[earlier.size].is_of(plant, fate)
}

fn Bed.end_life(edit self, index: Size, fate: Fate) {
  require index < @plants.size

  if Sheet.of(@plants[index], @stones, fate) is some(sheet) { @sheets.push(sheet) }
}

pub fn Bed.take_sheets(edit self) -> List<Sheet> {
  claim result == old @sheets and identical(self, Bed { ..old self, sheets: [] })

  replace(edit @sheets, [])
}

// A sheet of a plant as it stands.
pub fn Bed.sheet_of(self, index: Size) -> Sheet? {
  require index < @plants.size
  claim (result is none) == @plants[index].roots.segments.is_empty()
  claim if result is some(sheet) {
    sheet.is_of(@plants[index], if @plants[index].is_alive() { :living } else { :died })
  }

  Sheet.of(@plants[index], @stones, if @plants[index].is_alive() { :living } else { :died })
}

// Whether two beds differ only in their sheets and in what they remember of the gardener's pulls.
spec fn Bed.grows_like(self, other: Bed) -> Bool {
  identical(self, Bed { ..other, sheets: @sheets, pulled: @pulled, pulls: @pulls })
}

// These two are only here for their claims: what's put straight back is never refused, and leaves
// the bed as it was.
pub fn with_plant_put_straight_back(take bed: Bed, index: Size) -> Bed {
  require index < bed.plants.size
  claim if succeeds { result.grows_like(old bed) }

  // Sowing keeps living plants apart, but that's only tested, so it's a condition here.
  spec plant = (old bed).plants[index]
  claim succeeds
    or (plant.is_alive() and any k, other in (old bed).plants {
      k != index and is_too_close(other, plant.roots.seed.mm())
    })

  bed.pull_plant(index)
  bed.put_back()
  bed
}

pub fn with_stone_put_straight_back(take bed: Bed, at: Vec2) -> Bed {
  claim succeeds and result.grows_like(old bed)

  if bed.lift_stone(at) { bed.put_back() }
  bed
}

// This says what the bed's claim comes to, without the helpers that the code shares with it: no
// point along any root is in any stone.
pub proof fn no_root_passes_through_a_stone(
  bed: Bed,
  plant: Size,
  segment: Size,
  rock: Size,
  done: Size,
  left: Size,
) {
  require plant < bed.plants.size and segment < bed.plants[plant].roots.segments.size
  require rock < bed.stones.size and done + left > 0

  spec from = bed.plants[plant].roots.segments[segment].from
  spec to = bed.plants[plant].roots.segments[segment].to
  claim not stone.is_inside(
    bed.stones[rock],
    from.x * left + to.x * done,
    from.y * left + to.y * done,
    done + left,
  )

  stone.clear_lines_stay_outside(bed.stones[rock], from, to, done, left)
}
