// How a plant divides its sugar among its tips: by what each has lately found, weighed by how
// badly the plant needs it.
import ./supplies { Supplies, Supply }
import ./tip { Tip }

const greatest_need = 101

// Even a tip that has found nothing gets a little, or the plant would never look anywhere new.
const curiosity = 1000

// The scarcest supply is needed most, and one that's twice as plentiful about a quarter as much.
pub fn need(pantry: Supplies, supply: Supply) -> Int {
  claim 1 <= result <= greatest_need
  claim (result == greatest_need) == (pantry.amount(supply) == pantry.amount(pantry.scarcest()))
  claim if pantry.amount(supply) > 2 * pantry.amount(pantry.scarcest()) { result <= 26 }

  percent = (pantry.amount(pantry.scarcest()) + 1) * 100 / (pantry.amount(supply) + 1)
  1 + percent * percent / 100
}

// What a find is worth to a plant with this pantry.
pub fn worth(pantry: Supplies, found: Supplies) -> Int {
  need(pantry, :water) * found.water
    + need(pantry, :nitrogen) * found.nitrogen
    + need(pantry, :phosphorus) * found.phosphorus
}

// How strong a claim a tip has on the sugar of a plant with this pantry.
pub fn favor(pantry: Supplies, tip: Tip) -> Int {
  claim result > 0

  tip.vigor * (curiosity + worth(pantry, tip.found))
}

// Each tip's share of the sugar. Shares are rounded down and the plant keeps the crumbs, since
// handing those out could put a tip ahead of a better one.
pub fn divide(sugar: Size, pantry: Supplies, tips: [Tip]) -> List<Size> {
  claim result.size == tips.size
  claim every i, tip in tips { result[i] == fair_share(sugar, pantry, tips, tip) }
  claim result.sum() <= sugar
  claim if not tips.is_empty() { result.sum() > sugar - tips.size }
  claim every i, one in tips {
    every j, other in tips {
      if favor(pantry, one) <= favor(pantry, other) { result[i] <= result[j] }
    }
  }

  claim every i, dry in tips {
    every j, wet in tips {
      if is_drier_twin(dry, wet) { result[i] <= result[j] }
    }
  }

  claim every i, lucky in tips {
    every j, other in tips {
      if has_found_what_is_lacking(pantry, lucky, other) { result[i] >= 2 * result[j] }
    }
  }

  prove every lucky in tips {
    every other in tips {
      if has_found_what_is_lacking(pantry, lucky, other) {
        favor(pantry, lucky) >= 2 * favor(pantry, other)
      }
    }
  } by {
    lucky_tips_count_double(pantry, lucky, other)
  }

  prove every dry in tips {
    every wet in tips {
      if is_drier_twin(dry, wet) { favor(pantry, dry) < favor(pantry, wet) }
    }
  }

  apportion(sugar, tips.map(tip => favor(pantry, tip)))
}

fn apportion(sugar: Size, parts: [Int]) -> List<Size> {
  proved require every part in parts { part > 0 }
  claim result.size == parts.size
  claim every i, part in parts { result[i] == sugar * part / max(parts.sum(), 1) }
  claim result.sum() <= sugar
  claim if not parts.is_empty() { result.sum() > sugar - parts.size }

  total = parts.sum(part => i128(part))
  prove total == parts.sum()
  var shares = List<Size>()
  for done, part in parts {
    invariant 0 <= sugar * parts[..done].sum() - shares.sum() * total <= done * (total - 1)

    prove 0 < part <= total
    shares.push(Int(i128(sugar) * part / total))
  }

  shares
}

// A tip's part of the sugar, in proportion to its claim, and rounded down.
pub spec fn fair_share(sugar: Int, pantry: Supplies, tips: [Tip], tip: Tip) -> Int {
  sugar * favor(pantry, tip) / max(tips.sum(other => favor(pantry, other)), 1)
}

// Whether two tips of the same vigor have each made a real find of the same size, the first of what
// the plant lacks most, and the second of something that it has over twice as much of.
pub spec fn has_found_what_is_lacking(pantry: Supplies, lucky: Tip, other: Tip) -> Bool {
  lacking = pantry.scarcest()
  find = lucky.found.amount(lacking)
  lucky.vigor == other.vigor and find >= 100 and any plenty: Supply {
    pantry.amount(plenty) > 2 * pantry.amount(lacking)
      and other.found == Supplies.only(plenty, find)
  }
}

proof fn lucky_tips_count_double(pantry: Supplies, lucky: Tip, other: Tip) {
  claim if has_found_what_is_lacking(pantry, lucky, other) {
    favor(pantry, lucky) >= 2 * favor(pantry, other)
  }

  prove if has_found_what_is_lacking(pantry, lucky, other) {
    curiosity + worth(pantry, lucky.found) >= 2 * (curiosity + worth(pantry, other.found))
  }
}

// Whether two tips have the same vigor and have found the same minerals, but the first has found
// less water.
pub spec fn is_drier_twin(dry: Tip, wet: Tip) -> Bool {
  dry.found.water < wet.found.water
    and dry.found.nitrogen == wet.found.nitrogen
    and dry.found.phosphorus == wet.found.phosphorus
    and dry.vigor == wet.vigor
}

pub proof fn wet_tips_are_favored(pantry: Supplies, dry: Tip, wet: Tip) {
  require is_drier_twin(dry, wet)
  claim favor(pantry, dry) < favor(pantry, wet)
}

// Finding what the plant lacks most counts for more than finding as much of something else.
pub proof fn scarce_finds_are_favored(
  pantry: Supplies,
  tip: Tip,
  other: Supply,
  amount: supplies.Amount,
) {
  require pantry.amount(pantry.scarcest()) < pantry.amount(other) and amount > 0
  claim favor(pantry, Tip { ..tip, found: Supplies.only(other, amount) })
    < favor(pantry, Tip { ..tip, found: Supplies.only(pantry.scarcest(), amount) })
}
