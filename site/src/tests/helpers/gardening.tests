// Helpers for working a bed without the page.
import random { Rng }
import shading { vec2 }
import ../../garden { Garden }
import ../../rules/bed { Bed }
import ../../rules/species { Species }
import ../../rules/stone { Stone }
import ../../tools/stroke { Stroke }

// Presses with Pull up, at a seed's depth unless it's given another.
pub fn pull_up_at(edit garden: Garden, x: F32, y: F32 = 14) {
  _ = Stroke.begin(edit garden, :pull, vec2(x, y))
}

pub fn run_until_dead(edit garden: Garden) {
  while garden.bed.plants[0].is_alive() { garden.step() }
}

// Only the plants take these turns, so there's no rain, seeping or rotting away.
pub fn give_turns(edit bed: Bed, turns: Int, edit rng: Rng) {
  for _ in 0..turns {
    for index in 0..bed.plants.size { bed.grow(index, edit rng) }
  }
}

// These two are for generated events, which the bed often refuses.
pub fn try_to_sow(edit bed: Bed, species: Species, x: u8) {
  bed.sow(species, F32(x)) catch _ { return }
}

pub fn try_to_bury(edit bed: Bed, x: u8, y: u8, shape: u16) {
  bed.bury_stone(Stone.new(vec2(F32(x), F32(y)), 25, shape)) catch _ { return }
}
