// Whether the bed has room for something. Each `refusal_of_` function gives the first reason why it
// hasn't, or none if it has.
part of bed

const seed_spacing: F32 = 24

// These keep the work of a turn within what a browser can do.
pub const max_living_plants = 10
pub const max_stones = 200

pub type Refusal =
  | too_many_plants
  | plant_in_the_way
  | stone_in_the_way
  | too_many_stones
  | roots_in_the_way

fn Bed.refusal_of_seed(self, at: Vec2) -> Refusal? {
  if @refusal_of_rival(at) is some(refusal) { return refusal }
  if @stones.any(stone => stone.covers(Point.near(at))) { :stone_in_the_way } else { none }
}

fn Bed.refusal_of_stone(self, stone: Stone) -> Refusal? {
  if @stones.size >= max_stones { return :too_many_stones }
  if @would_cut_a_root(stone) { :roots_in_the_way } else { none }
}

fn Bed.refusal_of_pulled(self) -> Refusal? {
  match try @pulled {
    :plant(plant) => @refusal_of_plant(plant)
    :stone(stone, _) => @refusal_of_stone(stone)
  }
}

// A dead plant is nobody's rival, so only a stone can keep it out.
fn Bed.refusal_of_plant(self, plant: Plant) -> Refusal? {
  if plant.is_alive() and @refusal_of_rival(plant.roots.seed.mm()) is some(refusal) {
    return refusal
  }

  if @stones.all(stone => plant.roots.are_clear_of(stone)) { none } else { :stone_in_the_way }
}

// A rival is one more living plant, whether it's sown or put back.
fn Bed.refusal_of_rival(self, seed: Vec2) -> Refusal? {
  if @places_left() <= 0 { return :too_many_plants }
  is_crowded = @plants.any(plant => plant.is_alive() and are_too_close(plant.roots.seed.mm(), seed))
  if is_crowded { :plant_in_the_way } else { none }
}

// How many more living plants the bed can hold.
fn Bed.places_left(self) -> Int { max_living_plants - @plants.count(plant => plant.is_alive()) }

fn are_too_close(seed: Vec2, other: Vec2) -> Bool { (seed - other).length() < seed_spacing }

pub fn Bed.would_cut_a_root(self, stone: Stone) -> Bool {
  not @plants.all(plant => plant.roots.are_clear_of(stone))
}

// Whether a seed that was sown here would keep the plant that's been pulled up from going back.
pub fn Bed.sowing_would_block_return(self, x: F32) -> Bool {
  some(:plant(plant)) = @pulled else return false
  seed = Point.near(@place_to_sow(x))
  plant.is_alive() and (@places_left() <= 1 or are_too_close(seed.mm(), plant.roots.seed.mm()))
}
