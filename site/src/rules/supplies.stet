// The three things that a plant needs from the soil.

pub type Supply = water | nitrogen | phosphorus

// This is more than a plant can ever gather. A pantry that filled up would hide what it lacks.
pub const most = 30_000_000
pub type Amount = Int where 0 <= it <= most

// What a cell of soil holds, what a plant has in hand, or what a tip has lately found.
pub data Supplies { water: Amount = 0, nitrogen: Amount = 0, phosphorus: Amount = 0 }

pub fn Supplies.of_each(amount: Amount) -> Supplies {
  Supplies { water: amount, nitrogen: amount, phosphorus: amount }
}

pub fn Supplies.only(supply: Supply, amount: Amount) -> Supplies {
  claim every other: Supply {
    result.amount(other) == if other == supply { amount } else { 0 }
  }

  match supply {
    :water => Supplies { water: amount }
    :nitrogen => Supplies { nitrogen: amount }
    :phosphorus => Supplies { phosphorus: amount }
  }
}

pub fn Supplies.amount(self, supply: Supply) -> Amount {
  claim if supply == :water { result == @water }
  claim if supply == :nitrogen { result == @nitrogen }
  claim if supply == :phosphorus { result == @phosphorus }

  match supply {
    :water => @water
    :nitrogen => @nitrogen
    :phosphorus => @phosphorus
  }
}

pub spec fn Supplies.are_at_most(self, limit: Int) -> Bool {
  @water <= limit and @nitrogen <= limit and @phosphorus <= limit
}

pub fn Supplies.scarcest(self) -> Supply {
  claim every other: Supply { @amount(result) <= @amount(other) }

  if @water <= min(@nitrogen, @phosphorus) { return :water }
  if @nitrogen <= @phosphorus { :nitrogen } else { :phosphorus }
}

// Whatever goes over the limit is lost.
pub fn Supplies.add(edit self, more: Supplies, limit: Amount = most) {
  @water = min(@water + more.water, limit)
  @nitrogen = min(@nitrogen + more.nitrogen, limit)
  @phosphorus = min(@phosphorus + more.phosphorus, limit)
}

// Takes out one part in `parts` of each supply.
pub fn Supplies.take_part(edit self, parts: Int) -> ignorable Supplies {
  require parts > 0
  claim every supply: Supply {
    result.amount(supply) == (old self).amount(supply) / parts
      and @amount(supply) + result.amount(supply) == (old self).amount(supply)
  }

  part = Supplies {
    water: @water / parts,
    nitrogen: @nitrogen / parts,
    phosphorus: @phosphorus / parts,
  }

  @water -= part.water
  @nitrogen -= part.nitrogen
  @phosphorus -= part.phosphorus
  part
}

expect Supplies { water: 5, nitrogen: 9, phosphorus: 2 }.scarcest() == :phosphorus
expect Supplies {}.scarcest() == :water
