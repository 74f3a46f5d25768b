// How plants come by their sheets, and what's on them. A second is six turns.
import random
import shading { vec2 }
import ../../garden { Garden }
import ../../herbarium/replay
import ../../page/report { Report }
import ../../rules/bed { Bed }
import ../../rules/diary { Accounts, State }
import ../../rules/point { Point }
import ../../rules/sheet { Sheet }
import ../../rules/soil { Soil }
import ../../rules/species { Species }
import ../../rules/stone { Stone }
import ../../rules/supplies { Supplies }
import ../helpers/gardening { pull_up_at, run_until_dead, try_to_bury, try_to_sow }
import ../helpers/specimens { bury_throughout, sheet_of_first, sown_with }

fn sugar_at(sheet: Sheet, seconds: Size) -> (Int, Int, Int) {
  sugar = sheet.figures_at(seconds * 6).sugar
  (sugar.earned, sugar.stored, sugar.in_roots)
}

fn only_sheet(edit garden: Garden) -> Sheet {
  [sheet] = garden.bed.take_sheets() else panic("there isn't just one sheet")
  sheet
}

test "a poppy that's left alone gets one sheet when it dies, which outlasts its roots" {
  var garden = sown_with(:poppy)
  run_until_dead(edit garden)
  roots = copy garden.bed.plants[0].roots
  garden.run(100)
  expect garden.bed.plants.is_empty()

  sheet = only_sheet(edit garden)
  figures = sheet.figures_at(sheet.diary.last_age())
  expect (sheet.species, sheet.fate, sheet.roots) == (:poppy, :died, roots)
  expect 305 <= figures.age / 6 <= 315 and sugar_at(sheet, 400) == (27_761, 0, 27_761)
  expect (figures.length / 1000.0).to_fixed(1) == "68.5"
  expect ((figures.depth / 10.0).round(), (figures.spread / 10.0).round()) == (70.0, 55.0)
  expect sheet.diary.entries.map(entry => entry.state)
    == List.filled(60, State.sprouting)
      + List.filled(1440, State.phosphorus)
      + List.filled(figures.age - 1499, State.gone_to_seed)
  expect sugar_at(sheet, 30) == (1618, 188, 1430) and sheet.roots_at(180) == roots.segments[..1430]
  expect sugar_at(sheet, 0) == (0, 0, 0) and sheet.roots_at(0).is_empty()
}

test "a sheet of a living plant leaves it unharmed, and agrees with its later one" {
  var garden = sown_with(:poppy)
  garden.run(60)
  early = sheet_of_first(garden)
  expect early.fate == :living and sugar_at(early, 60) == (4111, 408, 3703)

  garden.run(260)
  late = only_sheet(edit garden)
  expect sugar_at(late, 400) == (27_761, 0, 27_761)
  for age in 0..=360 {
    expect early.roots_at(age) == late.roots_at(age)
    expect early.figures_at(age) == late.figures_at(age)
  }

  expect early.figures_at(540) == early.figures_at(360) and early.roots_at(540).size == 3703
  expect sugar_at(late, 90) == (7222, 586, 6636)
}

test "a plant that's fed and then pulled up has a sheet that shows its change of state" {
  var garden = sown_with(:poppy)
  garden.run(60)
  bury_throughout(edit garden, :phosphorus)
  garden.run(30)
  pull_up_at(edit garden, 900)
  sheet = only_sheet(edit garden)
  expect (sheet.fate, sheet.diary.last_age(), sheet.diary.latest().state)
    == (:pulled_up, 540, :nitrogen)
  spells = replay.spells_in(sheet.diary)
  expect spells.map(spell => spell.state) == [:sprouting, :phosphorus, :nitrogen]
  expect 360 < spells[2].from <= 366 and spells[2].to == 540
}

test "a seed that's pulled up gets no sheet, and a dead plant gets no second one" {
  var garden = sown_with(:poppy)
  expect garden.bed.sheet_of(0) is none
  pull_up_at(edit garden, 900)
  expect garden.bed.plants.is_empty() and garden.bed.take_sheets().is_empty()

  garden.bed.sow(:barley, 900)
  run_until_dead(edit garden)
  garden.run(5)
  by_hand = sheet_of_first(garden)
  pull_up_at(edit garden, 900)
  expect garden.bed.plants.is_empty()
  expect by_hand.fate == :died and only_sheet(edit garden) == by_hand
}

test "a sheet has the stones that lay among the roots when it was made, and no root in one" {
  var garden = sown_with(:barley)
  stone = Stone.new(vec2(900, 110), 40, 1)
  for rock in [Stone.new(vec2(200, 110), 40, 2), stone, Stone.new(vec2(900, 660), 20, 3)] {
    garden.bed.bury_stone(rock)
  }

  garden.run(40)
  first = sheet_of_first(garden)
  expect garden.bed.lift_stone(vec2(900, 110))
  while garden.bed.plants[0].roots.are_clear_of(stone) { garden.step() }
  second = sheet_of_first(garden)
  expect first.stones == [stone] and second.stones == []
  expect first.roots.segments.all(segment => not stone.covers(segment.to))
}

test "a wild bed starts with no sheets, and its first plants have their whole lives" {
  var garden = Garden.wild(160, each(1, 2, 3))
  expect garden.bed.take_sheets().is_empty()
  sheet = sheet_of_first(garden)
  expect sheet.diary.last_age() == garden.bed.plants[0].age > 400
  expect 0 < sheet.roots_at(30).size < sheet.roots_at(200).size < sheet.roots_at(400).size
}

type Event = sow(Species, u8) | stone(u8, u8) | lift(u8) | pull(u8) | wait(u8) | make(u8)

// What the page showed of a plant after one of its turns.
data Glimpse { sugar: Accounts, last_end: Point? }

test "whatever the gardener does, a sheet has just what its plant had at each age" (
  events: List<Event>,
) {
  var bed = Bed(Soil(26, Supplies { water: 30_000, nitrogen: 30_000 })), rng = random.new(1)
  var lives = Map<Int, List<Glimpse>>(), due = List<(Sheet, List<Glimpse>)>()
  for event in events {
    match event {
      :sow(species, x) => try_to_sow(edit bed, species, x)
      :stone(x, y) => try_to_bury(edit bed, x, y, x)
      :lift(k) => if bed.stones.get(k % 3) is some(rock) { _ = bed.lift_stone(rock.center.mm()) }
      :pull(k) => if bed.plants.get(k % 3) is some(plant) {
        (id, is_due) = (plant.id, plant.is_alive() and not plant.roots.segments.is_empty())
        _ = bed.uproot(k % 3)
        sheets = bed.take_sheets()
        expect sheets.map(sheet => sheet.fate.name) == if is_due { ["pulled_up"] } else { [] }
        for sheet in sheets { due.push((sheet, lives.get(id) else [])) }
      }
      :make(k) => if bed.plants.get(k % 3) is some(plant) and bed.sheet_of(k % 3) is some(sheet) {
        due.push((sheet, lives.get(plant.id) else []))
      }
      :wait(turns) => for _ in 0..turns / 4 {
        for index in 0..bed.plants.size {
          watch_turn(edit bed, index, edit rng, edit lives, edit due)
        }
      }
    }
  }

  for (sheet, life) in due {
    expect sheet.diary.last_age() == life.size
    for k, seen in life {
      expect sheet.figures_at(k + 1).sugar == seen.sugar
      expect sheet.roots_at(k + 1).last()?.to == seen.last_end
    }
  }
}

fn watch_turn(
  edit bed: Bed,
  index: Size,
  edit rng: random.Rng,
  edit lives: Map<Int, List<Glimpse>>,
  edit due: List<(Sheet, List<Glimpse>)>,
) {
  was_alive = bed.plants[index].is_alive()
  bed.grow(index, edit rng)
  sheets = bed.take_sheets()
  plant = bed.plants[index]
  is_due = was_alive and not plant.is_alive() and not plant.roots.segments.is_empty()
  expect sheets.map(sheet => sheet.fate.name) == if is_due { ["died"] } else { [] }
  if not was_alive { return }
  edit life = lives.get_or_insert(plant.id, [])
  life.push(Glimpse { sugar: Report.of(plant).sugar, last_end: plant.roots.segments.last()?.to })
  for sheet in sheets { due.push((sheet, life)) }
}
