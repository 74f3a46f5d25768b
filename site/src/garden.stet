// The bed as time passes.
import random { Rng }
import ./layout
import ./rules/bed { Bed }
import ./rules/growth
import ./rules/plant { Plant }
import ./rules/soil { Columns }
import ./weather { Weather }
import ./wilderness { Wilderness }

pub const steps_a_second = 60
const steps_a_turn = 10
pub const turns_a_second = steps_a_second / steps_a_turn

// The most water that falls on a cell in one turn.
const heaviest_rain = 11_000

pub type Garden { pub bed: Bed, wilderness: Wilderness?, rng: Rng, steps: Size = 0 }

// A bed of poor soil, where nothing grows but what's sown.
pub fn Garden.empty(columns: Columns, seed: Int) -> Garden {
  Garden { bed: layout.empty_bed(columns), wilderness: none, rng: random.new(seed) }
}

// A bed that sows itself. It has had a head start, so that there's something to see at once.
pub fn Garden.wild(columns: Columns, seed: Int) -> Garden {
  var rng = random.new(seed)
  var garden = Garden {
    bed: layout.wild_bed(columns, edit rng),
    wilderness: Wilderness(edit rng),
    rng,
  }

  garden.run(70)
  _ = garden.bed.take_sheets()  // Starting a bed makes none.
  garden
}

pub fn Garden.run(edit self, seconds: Size) {
  for _ in 0..seconds * steps_a_second { @step() }
}

pub fn Garden.step(edit self) {
  @steps += 1
  if @steps % steps_a_turn == 0 { @take_turn() }
  for index in 0..@bed.plants.size {
    if @steps_since_turn(@bed.plants[index]) == 0 { @bed.grow(index, edit @rng) }
  }
}

fn Garden.take_turn(edit self) {
  @bed.soil.rain((@weather().rain * heaviest_rain).to_int_clamped(0, heaviest_rain))
  @bed.soil.seep()
  @bed.soil.dry()
  @bed.soil.recover(layout.poor_soil)
  if @bed.plants.find_where(plant => growth.rot(plant) == 1) is some(index) {
    _ = @bed.uproot(index)
  }

  turn = @turns()
  if edit @wilderness is some(wild) { wild.tend(edit @bed, turn, edit @rng) }
}

pub fn Garden.weather(self) -> Weather { Weather.at(F64(@steps) / steps_a_second) }

// This rises whenever the soil needs to be drawn again, even while the garden is paused.
pub fn Garden.soil_changes(self) -> Int { @turns() + @bed.soil.burials }

fn Garden.turns(self) -> Int { @steps / steps_a_turn }

// Plants take their turns on different steps, which spreads the work over the frames.
fn Garden.steps_since_turn(self, plant: Plant) -> Int { (@steps + plant.id) % steps_a_turn }

// How far a plant is from its last turn to its next, from 0.0 to 1.0.
pub fn Garden.progress_of(self, plant: Plant) -> F32 {
  F32(@steps_since_turn(plant)) / steps_a_turn
}
