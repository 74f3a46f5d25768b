// What keeps a wild bed going with no gardener: seeds blow into its gaps, and new seams well up as
// the old ones are used.
import random { Rng }
import shading { vec2 }
import ./layout { Seam, between }
import ./rules/bed { Bed }
import ./rules/growth
import ./rules/soil { Soil }
import ./rules/species { Species }
import ./rules/supplies { Supply }

const turns_between_seeds = 40

// A supply gets a new seam when the average cell has less of it than this.
const scarce = 80_000

pub type Wilderness { seeds: Size, seam: Seam? = none }

pub fn Wilderness.new(edit rng: Rng) -> Wilderness {
  Wilderness { seeds: rng.below(Species.all.size) }
}

pub fn Wilderness.tend(edit self, edit bed: Bed, turn: Int, edit rng: Rng) {
  // A plant that could go back before still can.
  claim identical(bed.pulled, old bed.pulled)
  claim if bed.pulled is some(:plant(plant)) and bed.blocks_return_of(plant) {
    (old bed).blocks_return_of(plant)
  }

  if turn % turns_between_seeds == 1 {
    @sow_if_sparse(edit bed, edit rng)
    if @seam is none { @seam = next_seam(bed.soil, edit rng) }
  }

  if edit @seam is some(seam) {
    seam.add_dose(edit bed.soil)
    if seam.is_complete() { @seam = none }
  }
}

// Of a few random places, the seed takes the one that's farthest from any plant. If the bed refuses
// it, another will soon be along.
fn Wilderness.sow_if_sparse(edit self, edit bed: Bed, edit rng: Rng) {
  growing = bed.plants.count(plant => plant.is_alive() and not growth.has_gone_to_seed(plant))
  if growing >= max(bed.soil.columns / 40, 2) { return }

  places = List.filled_by(12, _ => between(0.1, 0.9, edit rng) * bed.soil.width())

  // A plant that was just pulled up may be wanted back, and has often left the widest gap.
  free = places.filter(place => not bed.sowing_would_block_return(place))
  x = free.max_by(place => elbow_room(bed, place)) else return
  prove not bed.sowing_would_block_return(x)
  bed.sow(Species.all[@seeds % Species.all.size], x) catch _ { return }
  @seeds += 1
}

// A plant that's past growing counts as farther away than it is.
fn elbow_room(bed: Bed, x: F32) -> F32 {
  distances = bed.plants.map(plant => {
    distance = (plant.roots.seed.mm().x - x).abs()
    if growth.has_gone_to_seed(plant) { distance * 2 } else { distance }
  })

  distances.min() else 0
}

fn next_seam(ground: Soil, edit rng: Rng) -> Seam? {
  supply = try rng.choice(Supply.all)
  if ground.cells.sum(cell => cell.amount(supply)) >= scarce * ground.cells.size { return none }
  middle =
    vec2(between(0.05, 0.95, edit rng) * ground.width(), between(0.15, 0.8, edit rng) * soil.depth)
  Seam(supply, middle, edit rng)
}
