// Gardens and sheets for the herbarium's tests.
import shading { vec2 }
import ./garden { Garden }
import ./rules/sheet { Sheet }
import ./rules/soil
import ./rules/species { Species }
import ./rules/supplies { Supply }

// An empty bed that's 1,830 mm wide, with one seed 900 mm from its left side.
pub fn sown_with(species: Species) -> Garden {
  var garden = Garden.empty(183, 1)
  garden.bed.sow(species, 900)
  garden
}

pub fn bury_throughout(edit garden: Garden, supply: Supply) {
  garden.bed.soil.bury(supply, vec2(900, 350), 10_000, soil.saturated)
}

pub fn sheet_of_first(garden: Garden) -> Sheet { garden.bed.sheet_of(0) else panic("no root") }

pub fn sheet_after(seconds: Size, species: Species = :poppy) -> Sheet {
  var garden = sown_with(species)
  garden.run(seconds)
  sheet_of_first(garden)
}
