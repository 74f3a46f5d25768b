const thirsty = Supplies { water: 999, nitrogen: 9999, phosphorus: 1999 }

fn finder(supply: Supply) -> Tip { Tip { found: Supplies.only(supply, 1000) } }

expect Supply.all.map(supply => need(thirsty, supply)) == [101, 2, 26]
expect divide(500, thirsty, []) == []

test "a thirsty plant backs the tip that found water" {
  tips = [finder(:nitrogen), finder(:water), Tip {}, finder(:phosphorus)]
  expect divide(1330, thirsty, tips) == [30, 1020, 10, 270]
}

test "equal tips get equal shares, and the crumbs are kept" {
  expect divide(11, Supplies {}, [Tip {}, Tip {}, Tip {}]) == [3, 3, 3]
}

test "a tip with twice the vigor gets twice the sugar" {
  expect divide(90, thirsty, [Tip { vigor: 2 }, Tip { vigor: 1 }]) == [60, 30]
}

test "a large store can be divided among strong tips in saturated soil" {
  tip = Tip { vigor: 100_000, found: Supplies.of_each(53_000) }
  expect divide(20_000_000, Supplies {}, [tip, tip]) == [10_000_000, 10_000_000]
}
