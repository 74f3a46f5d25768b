// What becomes of a bed when something is pulled up and put back. A second is six turns.
import random
import shading { vec2 }
import ../../garden { Garden }
import ../../rules/bed { Bed, Refusal }
import ../../rules/diary { Accounts }
import ../../rules/plant { Plant }
import ../../rules/soil { Soil }
import ../../rules/species { Species }
import ../../rules/stone { Stone }
import ../../rules/supplies { Supplies }
import ../../tools/stroke { Stroke }
import ../helpers/gardening { give_turns, pull_up_at, run_until_dead, try_to_bury, try_to_sow }
import ../helpers/specimens { sheet_of_first, sown_with }

fn figures(sugar: Accounts) -> (Int, Int, Int) { (sugar.earned, sugar.stored, sugar.in_roots) }

fn expect_refused(edit bed: Bed, why: Refusal) {
  before = copy bed
  var refusal: Refusal? = none
  bed.put_back() catch reason { refusal = reason }
  expect refusal == why and bed == before
}

test "a poppy that's put straight back lives out its life, and has two sheets" {
  var garden = sown_with(:poppy)
  garden.run(60)
  pull_up_at(edit garden, 900)
  expect garden.bed.plants.is_empty()
  garden.bed.put_back()
  expect figures(garden.bed.plants[0].accounts()) == (4111, 408, 3703)

  run_until_dead(edit garden)
  [pulled, died] = garden.bed.take_sheets() else panic("there aren't two sheets")
  expect (pulled.fate, pulled.diary.last_age(), died.fate) == (:pulled_up, 360, :died)
  expect 305 <= died.diary.last_age() / 6 <= 315
  expect figures(died.diary.latest().sugar) == (27_761, 0, 27_761)
}

test "a plant's life leaves out its time out of the bed" {
  var garden = sown_with(:poppy)
  garden.run(60)
  pull_up_at(edit garden, 900)
  garden.run(10)
  garden.bed.put_back()
  expect figures(garden.bed.plants[0].accounts()) == (4111, 408, 3703)

  garden.run(30)
  sheet = sheet_of_first(garden)
  expect sheet.diary.last_age() == 540 and figures(sheet.figures_at(180).sugar) == (1618, 188, 1430)
}

test "a dead plant goes back dead, gets no further sheet, and rots away for good" {
  var garden = sown_with(:poppy)
  run_until_dead(edit garden)
  garden.run(10)
  expect garden.bed.take_sheets().size == 1
  before = copy garden.bed.plants
  pull_up_at(edit garden, 900)
  expect garden.bed.plants.is_empty()
  garden.bed.put_back()
  expect garden.bed.plants == before

  garden.run(100)
  garden.bed.put_back()
  expect garden.bed.plants.is_empty() and garden.bed.take_sheets().is_empty()
}

test "a plant that rots away doesn't take the place of what was pulled up" {
  var garden = sown_with(:poppy)
  run_until_dead(edit garden)
  for x in [200, 400, 600] { garden.bed.sow(:barley, F32(x)) }
  pull_up_at(edit garden, 400)
  while garden.bed.plants[0].id == 1 { garden.step() }
  garden.bed.put_back()
  expect garden.bed.plants.map(plant => plant.id) == [2, 3, 4]
}

test "a stone goes back once, under those that lay on it, even after a press that took nothing" {
  var garden = Garden.empty(183, 1)
  for x in [900, 950] { garden.bed.bury_stone(Stone.new(vec2(F32(x), 300), 45, 1)) }
  stones = copy garden.bed.stones
  pull_up_at(edit garden, 890, y: 300)
  pull_up_at(edit garden, 200, y: 300)
  expect garden.bed.stones == stones[1..]
  for _ in 0..2 {
    garden.bed.put_back()
    expect garden.bed.stones == stones
  }
}

test "a full bed refuses a living plant, but takes back a dead one" {
  var garden = sown_with(:poppy)
  run_until_dead(edit garden)
  for k in 0..10 { garden.bed.sow(:barley, F32(k) * 100 + 800) }
  garden.bed.pull_plant(0)
  garden.bed.put_back()
  expect garden.bed.plants.size == 11

  garden.bed.pull_plant(3)
  garden.bed.sow(:cornflower, 100)
  expect_refused(edit garden.bed, :too_many_plants)
}

test "a plant can't go back through a stone, or onto a new seed" {
  var garden = sown_with(:poppy)
  garden.run(20)
  on_root = garden.bed.plants[0].roots.segments[40].to.mm()
  garden.bed.pull_plant(0)
  var sown_over = copy garden.bed
  sown_over.sow(:barley, 923)
  expect_refused(edit sown_over, :plant_in_the_way)
  garden.bed.bury_stone(Stone.new(on_root, 10, 1))
  expect_refused(edit garden.bed, :stone_in_the_way)
}

test "a stone can't go back onto roots, or into a bed that has 200" {
  var garden = sown_with(:barley)
  garden.bed.bury_stone(Stone.new(vec2(900, 80), 45, 1))
  pull_up_at(edit garden, 900, y: 80)
  var stony = copy garden.bed
  for k in 0..200 { stony.bury_stone(Stone.new(vec2(100, 600), 20, u16(k))) }
  expect_refused(edit stony, :too_many_stones)
  garden.run(20)
  expect_refused(edit garden.bed, :roots_in_the_way)
}

test "plants that were sown as close as they can be each go straight back" {
  var bed = Bed(Soil(260, Supplies {}))
  for k in 0..2000 {
    var x = 30 + F32(k) * 1.257
    bed.sow(:poppy, x)
    x += 23.9
    while bed.plants.size == 1 {
      bed.sow(:poppy, x) catch _ { x += 0.003 }
    }

    for index in 0..2 {
      bed.pull_plant(index)
      bed.put_back()
    }

    expect bed.plants.size == 2
    for _ in 0..2 { bed.pull_plant(0) }
  }
}

test "a wild bed grows just as it would have, when things are put straight back" {
  set_time_limit(240s)
  var alone = Garden.wild(183, each(1, 2, 3))
  alone.run(each(0, 230))
  _ = alone.bed.take_sheets()
  var garden = copy alone
  for index in 0..alone.bed.plants.size {
    garden.bed.pull_plant(index)
    garden.bed.put_back()
  }

  for stone in alone.bed.stones {
    pull_up_at(edit garden, stone.center.mm().x, y: stone.center.mm().y)
    expect garden.bed.stones.size == alone.bed.stones.size - 1
    garden.bed.put_back()
  }

  expect garden.bed.take_sheets().size == alone.bed.plants.count(plant => plant.is_alive())
  garden.run(60)
  alone.run(60)
  expect garden.bed.plants == alone.bed.plants and garden.bed.stones == alone.bed.stones
  expect garden.bed.soil == alone.bed.soil and garden.bed.take_sheets() == alone.bed.take_sheets()
}

test "a wild bed goes on sowing itself, but not where a plant may yet be put back" {
  set_time_limit(240s)
  var blocked = 0
  for seed in 0..6 {
    wild = Garden.wild(44, seed)
    for index in 0..wild.bed.plants.size {
      var offered = copy wild
      offered.bed.pull_plant(index)
      var forgotten = copy offered
      forgotten.bed.forget_pulled()
      offered.run(7)
      offered.bed.put_back()
      expect offered.bed.plants.size == wild.bed.plants.size + 1

      forgotten.run(7)
      place = wild.bed.plants[index].roots.seed.mm().x
      blocked += forgotten.bed.plants.count(plant => (plant.roots.seed.mm().x - place).abs() < 24)
    }
  }

  expect blocked > 0
}

type Event = sow(Species, u8) | stone(u8, u8) | pull(u8) | lift(u8) | wait(u8) | put_back

test "whatever the gardener does, the last thing that was pulled up goes back, and no more" (
  events: List<Event>,
) {
  var bed = Bed(Soil(26, Supplies.of_each(30_000))), rng = random.new(1)
  var plants_out = List<Plant>(), stones_out = List<Stone>()
  for event in events {
    (plants, stones) = (copy bed.plants, copy bed.stones)
    match event {
      :sow(species, x) => try_to_sow(edit bed, species, x)
      :stone(x, y) => try_to_bury(edit bed, x, y, x)
      :pull(k) => if plants.get(k % 3) is some(plant) {
        bed.pull_plant(k % 3)
        (plants_out, stones_out) = ([plant], [])
      }
      :lift(k) => if stones.get(k % 3) is some(rock) and bed.lift_stone(rock.center.mm()) {
        gone = stones.filter(one => stones.count(s => s == one) > bed.stones.count(s => s == one))
        (plants_out, stones_out) = ([], gone[..1])
      }
      :wait(turns) => give_turns(edit bed, turns / 8, edit rng)
      :put_back => {
        _ = bed.take_sheets()
        var has_gone_back = true
        bed.put_back() catch _ { has_gone_back = false }
        expect has_gone_back == could_share_a_bed(plants + plants_out, stones + stones_out)
        (new_plants, new_stones) = if has_gone_back {
          (replace(edit plants_out, []), replace(edit stones_out, []))
        } else {
          (List<Plant>(), List<Stone>())
        }

        expect bed.plants == (plants + new_plants).sorted_by(plant => plant.id)
        expect in_order(bed.stones) == in_order(stones + new_stones)
        expect bed.take_sheets().is_empty()
      }
    }
  }
}

fn in_order(stones: [Stone]) -> List<Stone> {
  stones.sorted_by(stone => (stone.center.x, stone.center.y))
}

fn could_share_a_bed(plants: [Plant], stones: [Stone]) -> Bool {
  seeds = plants.filter(plant => plant.is_alive()).map(plant => plant.roots.seed.mm().x).sorted()
  seeds.size <= 10
    and stones.size <= 200
    and (every k in 1..seeds.size { seeds[k] - seeds[k - 1] >= 24 })
    and plants.all(plant => stones.all(stone => plant.roots.are_clear_of(stone)))
}

fn living(garden: Garden) -> Int { garden.bed.plants.count(plant => plant.is_alive()) }

fn full_wild_bed_with_barley_pulled_up() -> Garden {
  var garden = Garden.wild(240, 1)
  garden.run(204)
  expect living(garden) == 10
  pull_up_at(edit garden, 1597)
  expect garden.bed.pulled is some(:plant(plant)) and plant.species == :barley and plant.is_alive()
  garden
}

test "a wild bed that was full keeps room for the plant that's offered, and then sows again" {
  set_time_limit(240s)
  var garden = full_wild_bed_with_barley_pulled_up()
  for _ in 0..19 {
    garden.run(1)
    expect living(garden) <= 9
    var trial = copy garden.bed
    expect trial.put_back() succeeds
  }

  // By now another has died, so there's room for a seed as well.
  garden.run(1)
  expect living(garden) == 9 and garden.bed.plants.any(plant => plant.age <= 6)
  garden.bed.forget_pulled()

  // The next is due when those that are growing begin to go to seed.
  newest = garden.bed.plants.map(plant => plant.id).max()
  garden.run(200)
  expect garden.bed.plants.map(plant => plant.id).max() != newest
}

test "a wild bed may take the room of a plant that's no longer offered" {
  set_time_limit(240s)
  var garden = full_wild_bed_with_barley_pulled_up()
  garden.run(7)
  garden.bed.forget_pulled()
  garden.run(7)
  expect living(garden) == 10
}

test "the gardener's own seed can take the room of the plant that's offered" {
  set_time_limit(240s)
  var garden = full_wild_bed_with_barley_pulled_up()
  _ = Stroke.begin(edit garden, :sow(:poppy), vec2(60, 14))
  expect_refused(edit garden.bed, :too_many_plants)
}
