// A herbarium sheet: a copy of one plant's whole life, which nothing can change afterward.
import bytes { Bytes }
import ./diary { Accounts, Diary, State }
import ./plant { Plant }
import ./point { Point }
import ./roots { Roots, Segment }
import ./species { Species }
import ./stone { Stone }

pub table Fate | title: Str {
  died         | "Died"
  pulled_up    | "Pulled up"
  living       | "Still living"
}

// Its Diary's sugar adds up at every age, and its Roots lead back to the seed.
pub type Sheet {
  pub readonly species: Species,
  pub readonly fate: Fate,
  pub readonly roots: Roots,
  pub readonly stones: List<Stone>,
  pub readonly diary: Diary,
}
  claim 0 < @roots.segments.size == @diary.latest().sugar.in_roots
  claim every stone in @stones { @roots.are_clear_of(stone) }

pub Sheet is Bytes

// Whether it has this plant's own roots and diary.
pub spec fn Sheet.is_of(self, plant: Plant, fate: Fate) -> Bool {
  (@species, @fate) == (plant.species, fate) and @roots == plant.roots and @diary == plant.diary
}

pub fn Sheet.of(plant: Plant, stones: [Stone], fate: Fate) -> Sheet? {
  proved require plant.diary.latest().sugar.in_roots == plant.roots.segments.size
  proved require every stone in stones { plant.roots.are_clear_of(stone) }
  claim (result is none) == plant.roots.segments.is_empty()
  claim if result is some(sheet) {
    sheet.is_of(plant, fate) and every stone in sheet.stones { stones.has(stone) }
  }

  if plant.roots.segments.is_empty() { return none }
  ends = [plant.roots.seed] + plant.roots.segments.map(segment => segment.to)
  Sheet {
    species: plant.species,
    fate,
    roots: plant.roots,
    stones: stone.among(stones, ends),
    diary: plant.diary,
  }
}

pub fn Sheet.roots_at(self, age: Size) -> [Segment] {
  @roots.segments[..@diary.at(age).sugar.in_roots]
}

// `age` is in turns, and the rest are in millimeters. `depth` is from the surface.
pub data Figures { age: Size, sugar: Accounts, length: F64, depth: F64, spread: F64 }

pub fn Sheet.figures_at(self, age: Size) -> Figures {
  claim result.age == min(age, @diary.entries.size - 1)
  claim result.sugar == @diary.entries[result.age].sugar
  claim result.sugar.earned == result.sugar.stored + @roots_at(age).size

  var length = 0.0, bottom: point.Ticks = 0, left = @roots.seed.x, right = @roots.seed.x
  for segment in @roots_at(age) {
    length += F64((segment.to.mm() - segment.from.mm()).length())
    bottom = max(bottom, max(segment.from.y, segment.to.y))
    (left, right) = (min(left, segment.to.x), max(right, segment.to.x))
  }

  Figures {
    age: min(age, @diary.last_age()),
    sugar: @diary.at(age).sugar,
    length,
    depth: F64(bottom) / point.ticks_per_mm,
    spread: F64(right - left) / point.ticks_per_mm,
  }
}
