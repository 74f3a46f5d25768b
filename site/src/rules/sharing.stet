// How a plant divides its sugar among its tips: by what each has lately found, weighed by how
// badly the plant needs it.
import ./supplies { Supplies, Supply }
import ./tip { Tip }

const greatest_need = 101

// Even a tip that has found nothing gets a little, or the plant would never look anywhere new.
const curiosity = 1000

// The scarcest supply is needed most, and one that's twice as plentiful about a quarter as much.
pub fn need(pantry: Supplies, supply: Supply) -> Int {
  claim 1 <= result <= greatest_need
  claim (result == greatest_need) == (pantry.amount(supply) == pantry.amount(pantry.scarcest()))

  percent = (pantry.amount(pantry.scarcest()) + 1) * 100 / (pantry.amount(supply) + 1)
  1 + percent * percent / 100
}

// What a find is worth to a plant with this pantry.
pub fn worth(pantry: Supplies, found: Supplies) -> Int {
  need(pantry, :water) * found.water
    + need(pantry, :nitrogen) * found.nitrogen
    + need(pantry, :phosphorus) * found.phosphorus
}

// How strong a claim a tip has on the sugar of a plant with this pantry.
pub fn favor(pantry: Supplies, tip: Tip) -> Int {
  claim result > 0

  tip.vigor * (curiosity + worth(pantry, tip.found))
}

// Each tip's share of the sugar. Shares are rounded down and the plant keeps the crumbs, since
// handing those out could put a tip ahead of a better one.
pub fn divide(sugar: Size, pantry: Supplies, tips: [Tip]) -> List<Size> {
  claim result.size == tips.size
  claim result.sum() <= sugar
  claim if not tips.is_empty() { result.sum() > sugar - tips.size }
  claim every i, one in tips {
    every j, other in tips {
      if favor(pantry, one) <= favor(pantry, other) { result[i] <= result[j] }
    }
  }

  claim every i, dry in tips {
    every j, wet in tips {
      if is_drier_twin(dry, wet) { result[i] <= result[j] }
    }
  }

  favors = tips.map(tip => favor(pantry, tip))
  total = favors.sum(part => i128(part))
  favors.map(part => Int(i128(sugar) * part / total))
}

// Whether two tips have the same vigor and have found the same minerals, but the first has found
// less water.
pub spec fn is_drier_twin(dry: Tip, wet: Tip) -> Bool {
  dry.found.water < wet.found.water
    and dry.found.nitrogen == wet.found.nitrogen
    and dry.found.phosphorus == wet.found.phosphorus
    and dry.vigor == wet.vigor
}

pub proof fn wet_tips_are_favored(pantry: Supplies, dry: Tip, wet: Tip) {
  require is_drier_twin(dry, wet)
  claim favor(pantry, dry) < favor(pantry, wet)
}

// Finding what the plant lacks most counts for more than finding as much of something else.
pub proof fn scarce_finds_are_favored(
  pantry: Supplies,
  tip: Tip,
  other: Supply,
  amount: supplies.Amount,
) {
  require pantry.amount(pantry.scarcest()) < pantry.amount(other) and amount > 0
  claim favor(pantry, Tip { ..tip, found: Supplies.only(other, amount) })
    < favor(pantry, Tip { ..tip, found: Supplies.only(pantry.scarcest(), amount) })
}
