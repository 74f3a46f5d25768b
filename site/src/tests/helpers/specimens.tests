// Gardens and sheets for the herbarium's tests.
import shading { vec2 }
import ../../garden { Garden }
import ../../herbarium/collection { Specimen }
import ../../rules/sheet { Sheet }
import ../../rules/soil
import ../../rules/species { Species }
import ../../rules/stone { Stone }
import ../../rules/supplies { Supply }

// An empty bed that's 1,830 mm wide, with one seed 900 mm from its left side.
pub fn sown_with(species: Species) -> Garden {
  var garden = Garden.empty(183, 1)
  garden.bed.sow(species, 900)
  garden
}

pub fn bury_throughout(edit garden: Garden, supply: Supply) {
  garden.bed.soil.bury(supply, vec2(900, 350), 10_000, soil.saturated)
}

pub fn sheet_of_first(garden: Garden) -> Sheet { garden.bed.sheet_of(0) else panic("no root") }

pub fn sheet_after(seconds: Size, species: Species = :poppy) -> Sheet {
  var garden = sown_with(species)
  garden.run(seconds)
  sheet_of_first(garden)
}

// A plant of the greatest size, in saturated soil among as many stones as a bed holds.
pub fn greatest_sheet() -> Sheet {
  var garden = sown_with(:cornflower)
  for k in 0..200 {
    at = vec2(F32(k % 20 * 24 + k / 20 % 2 * 12 + 666), F32(k / 20 * 24 + 50))
    garden.bed.bury_stone(Stone.new(at, 6, u16(k)))
  }

  while garden.bed.plants[0].is_alive() {
    for supply in Supply.all { bury_throughout(edit garden, supply) }
    garden.run(10)
  }

  sheet_of_first(garden)
}

pub fn specimen_of(sheet: Sheet, number: Int) -> Specimen {
  made_at = Clock.now() - 1h + 1s * number
  Specimen { id: "{number}", made_at, sheet: Frozen.of(sheet) }
}
