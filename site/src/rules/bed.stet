// The bed: its soil, its stones and the plants that compete in it.
import random { Rng }
import shading { Vec2, vec2 }
import ./diary { Entry }
import ./growth
import ./plant { Plant, segment_cost }
import ./point { Point }
import ./sheet { Fate, Sheet }
import ./soil { Soil }
import ./species { Species }
import ./stone { Stone }

part room, bed_claims

pub const sowing_depth: F32 = 14

// Something that the gardener has pulled up. A stone's `layer` is its place among the bed's stones.
pub type Pulled = plant(Plant) | stone(Stone, layer: Size)

// `plants` has the dead as well as the living, from the oldest to the youngest. `sheets` are
// those of the lives that have ended, until they're taken for the herbarium. `pulled` is what the
// last of the gardener's `pulls` took, until it's put back or forgotten.
pub type Bed {
  pub soil: Soil,
  pub readonly stones: List<Stone> = [],
  pub readonly plants: List<Plant> = [],
  sown: Size = 0,
  sheets: List<Sheet> = [],
  pub readonly pulled: Pulled? = none,
  pub readonly pulls: Size = 0,
}
  // No root, living or dead, passes through a stone.
  claim every plant in @plants {
    every stone in @stones { plant.roots.are_clear_of(stone) }
  }
  claim every plant in @plants { plant.has_room_to_drink() and has_whole_diary(plant) }
  claim @plants.count(plant => plant.is_alive()) <= max_living_plants
  claim @stones.size <= max_stones
  // No plant is in the bed twice, or both in it and out of it.
  claim every later, plant in @plants {
    plant.id <= @sown and every earlier in 0..later { @plants[earlier].id < plant.id }
  }
  claim if @pulled is some(:plant(out)) {
    out.id <= @sown and every plant in @plants { plant.id != out.id }
  }
  claim if @pulled is some(:plant(out)) { out.has_room_to_drink() and has_whole_diary(out) }
  claim if @pulled is some(:stone(_, layer)) { layer <= @stones.size }
  // What's been pulled up stays just as it was, whatever happens in the bed.
  claim every method except [pull_plant, lift_stone, put_back, forget_pulled] {
    identical(@pulled, old @pulled)
  }

pub fn Bed.new(take soil: Soil) -> Bed { Bed { soil } }

pub fn Bed.sow(edit self, species: Species, x: F32) {
  claim if fails { identical(self, old self) } else { @plants.size == old @plants.size + 1 }
  claim if @pulled is some(:plant(plant)) and not (old self).sowing_would_block_return(x) {
    @blocks_return_of(plant) == (old self).blocks_return_of(plant)
  }

  at = @place_to_sow(x)
  if @refusal_of_seed(at) is some(refusal) { fail refusal }

  @sown += 1
  @plants.push(Plant(@sown, species, Point.near(at)))
}

fn Bed.place_to_sow(self, x: F32) -> Vec2 {
  vec2(x.clamp(seed_spacing, @soil.width() - seed_spacing), sowing_depth)
}

// Takes a plant out with all of its roots, and makes its sheet if it's alive. The bed then forgets
// it, which suits one that has rotted away. `pull_plant` also keeps it, to be put back.
pub fn Bed.uproot(edit self, index: Size) -> Plant {
  require index < @plants.size
  claim identical(@plants, (old @plants)[..index] + (old @plants)[index + 1..])
  claim has_due_sheet(
    @sheets,
    old @sheets,
    (old @plants)[index],
    :pulled_up,
    (old @plants)[index].is_alive(),
  )

  if @plants[index].is_alive() { @end_life(index, :pulled_up) }
  plant = @plants.remove(index)
  @soil.remove_roots(plant.roots.segments)
  plant
}

// Uproots a plant for the gardener, and keeps it in `pulled`, in place of whatever was there.
pub fn Bed.pull_plant(edit self, index: Size) {
  require index < @plants.size

  spec plant = (old @plants)[index]
  claim identical(@pulled, some(:plant(plant)))
  claim identical(@plants, (old @plants)[..index] + (old @plants)[index + 1..])
  claim has_due_sheet(@sheets, old @sheets, plant, :pulled_up, plant.is_alive())

  @pulled = :plant(@uproot(index))
  @pulls += 1
}

pub fn Bed.bury_stone(edit self, stone: Stone) {
  claim succeeds
    == (old @stones.size < max_stones
      and every plant in old @plants { plant.roots.are_clear_of(stone) })
  claim @stones == if fails { old @stones } else { old @stones + [stone] }

  if @refusal_of_stone(stone) is some(refusal) { fail refusal }
  @stones.push(stone)
}

// Takes out the topmost stone at this place, and returns whether there was one.
pub fn Bed.lift_stone(edit self, at: Vec2) -> Bool {
  claim result == (old @stones).any(stone => stone.covers(Point.near(at)))
  claim if result {
    any gone, stone in old @stones {
      stone.covers(Point.near(at))
        and @stones == (old @stones)[..gone] + (old @stones)[gone + 1..]
        and identical(@pulled, some(:stone(stone, gone)))
    }
  } else {
    identical(self, old self)
  }

  index = @stones.find_last_where(stone => stone.covers(Point.near(at))) else return false
  @pulled = :stone(@stones.remove(index), index)
  @pulls += 1
  true
}

// Puts back what was last pulled up, if it's still out. It takes its old place in the list too,
// which decides whose turn comes first and which stone lies on top.
pub fn Bed.put_back(edit self) {
  // A refusal changes nothing, and nor does a second try.
  claim if fails or old @pulled is none { identical(self, old self) } else { @pulled is none }
  claim @sheets == old @sheets and @soil.cells == old @soil.cells

  // The bed gains just what was pulled up, and all else stays as it was.
  claim if succeeds and old @pulled is some(:plant(plant)) {
    @stones == old @stones and any at in 0..=old @plants.size {
      identical(@plants, (old @plants)[..at] + [plant] + (old @plants)[at..])
    }
  }

  claim if succeeds and old @pulled is some(:stone(stone, layer)) {
    identical(@plants, old @plants)
      and @stones == (old @stones)[..layer] + [stone] + (old @stones)[layer..]
  }

  // It's only refused if there's no room.
  claim if old @pulled is some(:plant(plant)) { fails == (old self).blocks_return_of(plant) }
  claim if old @pulled is some(:stone(stone, _)) {
    fails
      == (old @stones.size == max_stones
        or old @plants.any(plant => not plant.roots.are_clear_of(stone)))
  }

  if @refusal_of_pulled() is some(refusal) { fail refusal }
  pulled = @pulled.take() else return
  match take pulled {
    :plant(plant) => {
      @soil.restore_roots(plant.roots.segments)
      @plants.insert(@plants.count(other => other.id < plant.id), plant)
    }
    :stone(stone, layer) => @stones.insert(layer, stone)
  }
}

pub fn Bed.forget_pulled(edit self) { @pulled = none }

// Gives one plant its turn. Its diary ends with the turn on which it dies.
pub fn Bed.grow(edit self, index: Size, edit rng: Rng) {
  require index < @plants.size

  // The diary gets what the plant now has, and its earlier ages and roots stay as they were.
  spec earlier = (old @plants)[index]
  claim @plants.size == old @plants.size and @plants[index].roots.grew_from(earlier.roots)
  claim @plants[index].diary.entries
    == if earlier.is_alive() {
      earlier.diary.entries
        + [Entry { state: growth.state_of(@plants[index]), sugar: @plants[index].accounts() }]
    } else {
      earlier.diary.entries
    }

  // A plant dies only once.
  claim earlier.is_alive() or not @plants[index].is_alive()
  claim has_due_sheet(
    @sheets,
    old @sheets,
    @plants[index],
    :died,
    earlier.is_alive() and not @plants[index].is_alive(),
  )

  edit plant = @plants[index]
  was_alive = plant.is_alive()
  growth.take_turn(edit plant, edit @soil, @stones, edit rng)
  if not was_alive { return }
  plant.note_turn(growth.state_of(plant))
  if not plant.is_alive() { @end_life(index, :died) }
}

fn Bed.end_life(edit self, index: Size, fate: Fate) {
  require index < @plants.size

  if Sheet.of(@plants[index], @stones, fate) is some(sheet) { @sheets.push(sheet) }
}

pub fn Bed.take_sheets(edit self) -> List<Sheet> {
  claim result == old @sheets and identical(self, Bed { ..old self, sheets: [] })

  replace(edit @sheets, [])
}

// A sheet of a plant as it stands.
pub fn Bed.sheet_of(self, index: Size) -> Sheet? {
  require index < @plants.size
  claim (result is none) == @plants[index].roots.segments.is_empty()
  claim if result is some(sheet) {
    sheet.is_of(@plants[index], if @plants[index].is_alive() { :living } else { :died })
  }

  Sheet.of(@plants[index], @stones, if @plants[index].is_alive() { :living } else { :died })
}
