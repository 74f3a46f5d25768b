// What the page says about a plant.
import shading { Vec2 }
import ../rules/diary { Accounts }
import ../rules/growth
import ../rules/plant { Plant, segment_cost }
import ../rules/species { Species }
import ../rules/supplies { Supplies, Supply }

pub type Stage = sprouting | short_of(Supply) | gone_to_seed | dead

pub data Report {
  key id: Int,
  species: Species,
  seed: Vec2,
  stage: Stage,
  pantry: Supplies,
  tips: Int,
  sugar: Accounts,
}

pub fn Report.of(plant: Plant) -> Report {
  // Rounding to drops never makes the figures disagree.
  claim result.sugar.earned == result.sugar.stored + result.sugar.in_roots
  claim result.sugar.earned == plant.earned / segment_cost
  claim result.sugar.in_roots == plant.roots.segments.size

  // A plant is never said to be short of something when it has less of something else.
  claim if result.stage is :short_of(lacking) {
    every other: Supply { plant.pantry.amount(lacking) <= plant.pantry.amount(other) }
  }

  Report {
    id: plant.id,
    species: plant.species,
    seed: plant.roots.seed.mm(),
    stage: stage_of(plant),
    pantry: plant.pantry,
    tips: plant.tips.size,
    sugar: plant.accounts(),
  }
}

fn stage_of(plant: Plant) -> Stage {
  if not plant.is_alive() { return :dead }
  match growth.state_of(plant) {
    :sprouting => :sprouting
    :water => :short_of(:water)
    :nitrogen => :short_of(:nitrogen)
    :phosphorus => :short_of(:phosphorus)
    :gone_to_seed => :gone_to_seed
  }
}

fn Report.is_growing(self) -> Bool { @stage is :sprouting | :short_of(_) }

// The plant whose figures are shown is the one that's being followed, or else the oldest that's
// still growing, or else the oldest that's alive.
pub fn to_show(plants: [Report], followed: Int?) -> Report? {
  claim (result is none) == plants.all(plant => plant.stage == :dead and followed != plant.id)

  plants.first_where(plant => followed == plant.id)
    else plants.first_where(plant => plant.is_growing())
    else plants.first_where(plant => plant.stage == :gone_to_seed)
}

pub fn Report.summary(self) -> Text {
  match @stage {
    :sprouting => "{@species.title}, sprouting"
    :short_of(supply) => "{@species.title}, short of {supply.name}"
    :gone_to_seed => "{@species.title}, gone to seed"
    :dead => "{@species.title}, dead"
  }
}

// How much there is of a supply, beside the most plentiful one.
pub fn percent_of(pantry: Supplies, supply: Supply) -> Int {
  most = max(max(pantry.water, pantry.nitrogen), pantry.phosphorus)
  pantry.amount(supply) * 100 / max(most, segment_cost)
}

expect percent_of(Supplies { water: 5000, nitrogen: 20_000 }, :water) == 25
expect percent_of(Supplies.of_each(15), :water) == 0
