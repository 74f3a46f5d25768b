// What the page says about a plant.
import shading { Vec2 }
import ../rules/diary { Accounts, State }
import ../rules/growth
import ../rules/plant { Plant, segment_cost }
import ../rules/species { Species }
import ../rules/supplies { Supplies, Supply }

pub data Report {
  key id: Int,
  species: Species,
  seed: Vec2,
  state: State?,  // A dead plant has none.
  pantry: Supplies,
  tips: Int,
  sugar: Accounts,
}

pub fn Report.of(plant: Plant) -> Report {
  // Rounding to drops never makes the figures disagree.
  claim result.sugar.earned == result.sugar.stored + result.sugar.in_roots
  claim result.sugar.earned == plant.earned / segment_cost
  claim result.sugar.in_roots == plant.roots.segments.size

  // A plant is never said to be short of something when it has less of something else.
  spec least = min(plant.pantry.water, min(plant.pantry.nitrogen, plant.pantry.phosphorus))
  claim if result.state == :water { plant.pantry.water == least }
  claim if result.state == :nitrogen { plant.pantry.nitrogen == least }
  claim if result.state == :phosphorus { plant.pantry.phosphorus == least }

  Report {
    id: plant.id,
    species: plant.species,
    seed: plant.roots.seed.mm(),
    state: if plant.is_alive() { growth.state_of(plant) } else { none },
    pantry: plant.pantry,
    tips: plant.tips.size,
    sugar: plant.accounts(),
  }
}

pub fn Report.is_alive(self) -> Bool { @state is not none }

// The plant whose figures are shown is the one that's being followed, or else the oldest that's
// still growing, or else the oldest that's alive.
pub fn to_show(plants: [Report], followed: Int?) -> Report? {
  claim (result is none) == plants.all(plant => plant.state is none and followed != plant.id)

  plants.first_where(plant => followed == plant.id)
    else plants.first_where(plant => plant.is_alive() and plant.state != :gone_to_seed)
    else plants.first_where(plant => plant.is_alive())
}

pub fn Report.summary(self) -> Text {
  state = @state else return "{@species.title}, dead"
  "{@species.title}, {state.title.lower_ascii()}"
}

// How much there is of a supply, beside the most plentiful one.
pub fn percent_of(pantry: Supplies, supply: Supply) -> Int {
  most = max(max(pantry.water, pantry.nitrogen), pantry.phosphorus)
  pantry.amount(supply) * 100 / max(most, segment_cost)
}

expect percent_of(Supplies { water: 5000, nitrogen: 20_000 }, :water) == 25
expect percent_of(Supplies.of_each(15), :water) == 0
