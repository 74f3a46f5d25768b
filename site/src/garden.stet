// The bed as time passes.
import random { Rng }
import ./layout { between }
import ./rules/bed { Bed }
import ./rules/plant { Plant }
import ./rules/soil { Columns }
import ./rules/species { Species }
import ./weather { Weather }

pub const steps_a_second = 60
const steps_a_turn = 10

// The most water that falls on a cell in one turn.
const heaviest_rain = 11_000

pub type Garden { pub bed: Bed, rng: Rng, pub readonly steps: Size = 0 }

// A wild bed, whose seedlings have had a head start so that there's something to see at once.
pub fn Garden.wild(columns: Columns, seed: Int) -> Garden {
  var rng = random.new(seed)
  var garden = Garden { bed: layout.wild_bed(columns, edit rng), rng }
  count = max(columns / 36, 2)
  for k in 0..count {
    across = (F32(k) + between(0.35, 0.65, edit garden.rng)) / F32(count)
    garden.bed.sow(Species.all[k % 3], across * garden.bed.soil.width()) catch _ { continue }
    garden.run(12 / count)
  }

  garden.run(26)
  garden
}

pub fn Garden.run(edit self, seconds: Int) {
  for _ in 0..seconds * steps_a_second { @step() }
}

pub fn Garden.step(edit self) {
  @steps += 1
  if @steps % steps_a_turn == 0 {
    @bed.soil.rain((@weather().rain * heaviest_rain).to_int_clamped(0, heaviest_rain))
    @bed.soil.seep()
    @bed.soil.dry()
  }

  for index in 0..@bed.plants.size {
    if @steps_since_turn(@bed.plants[index]) == 0 { @bed.grow(index, edit @rng) }
  }
}

pub fn Garden.weather(self) -> Weather { Weather.at(F64(@steps) / steps_a_second) }

pub fn Garden.turns(self) -> Int { @steps / steps_a_turn }

// Plants take their turns on different steps, which spreads the work over the frames.
fn Garden.steps_since_turn(self, plant: Plant) -> Int { (@steps + plant.id) % steps_a_turn }

// How far a plant is from its last turn to its next, from 0.0 to 1.0.
pub fn Garden.progress_of(self, plant: Plant) -> F32 {
  F32(@steps_since_turn(plant)) / steps_a_turn
}
