// The soil, as a grid of cells that hold water and minerals.
import shading { Vec2, noise, smoothstep, vec2 }
import ./roots { Segment }
import ./supplies { Supplies, Supply }

pub const cell_mm = 10
pub const rows = 70
pub const depth: F32 = F32(rows * cell_mm)

// A cell holds at most this much of each supply.
pub const saturated = 1_000_000

// Soil holds this much water against gravity, and any more sinks.
pub const damp = 380_000

pub type Columns = Int where 1 <= it <= 400

// The cells come in rows from the top. `crowding` counts the root segments that end in each.
// `burials` counts the patches that have been added, so that a picture can tell when it's stale.
pub type Soil {
  pub readonly columns: Columns,
  pub readonly cells: List<Supplies>,
  crowding: List<Int>,
  pub readonly burials: Size = 0,
} where cells.size == columns * rows and crowding.size == cells.size
  claim every cell in @cells { cell.are_at_most(saturated) }

pub fn Soil.new(columns: Columns, everywhere: Supplies) -> Soil {
  proved require everywhere.are_at_most(saturated)

  size = columns * rows
  Soil { columns, cells: List.filled(size, everywhere), crowding: List.filled(size, 0) }
}

pub fn Soil.width(self) -> F32 { F32(@columns * cell_mm) }

pub fn Soil.contains(self, at: Vec2) -> Bool { 0 < at.x < @width() and 0 < at.y < depth }

// A place outside the bed belongs to the nearest cell inside it.
fn Soil.index_at(self, at: Vec2) -> Int {
  column = (at.x / cell_mm).to_int_clamped(0, @columns - 1)
  row = (at.y / cell_mm).to_int_clamped(0, rows - 1)
  row * @columns + column
}

fn Soil.center_of(self, index: Int) -> Vec2 {
  (vec2(F32(index % @columns), F32(index / @columns)) + 0.5) * cell_mm
}

pub fn Soil.at(self, at: Vec2) -> Supplies { @cells[@index_at(at)] }

pub fn Soil.crowding_at(self, at: Vec2) -> Int { @crowding[@index_at(at)] }

pub fn Soil.crowd(edit self, at: Vec2) { @crowding[@index_at(at)] += 1 }

pub fn Soil.remove_roots(edit self, segments: [Segment]) {
  claim @is_crowded_by(old self, segments, -1)

  for segment in segments { @crowding[@index_at(segment.to.mm())] -= 1 }
}

pub fn Soil.restore_roots(edit self, segments: [Segment]) {
  claim @is_crowded_by(old self, segments, 1)

  for segment in segments { @crowd(segment.to.mm()) }
}

// Whether this is the earlier soil, but with `change` added to the count for each segment's cell.
spec fn Soil.is_crowded_by(self, earlier: Soil, segments: [Segment], change: Int) -> Bool {
  (@columns, @burials) == (earlier.columns, earlier.burials)
    and @cells == earlier.cells
    and every cell, count in earlier.crowding {
      @crowding[cell]
        == count + change * segments.count(segment => earlier.index_at(segment.to.mm()) == cell)
    }
}

pub spec fn Soil.is_no_richer_than(self, other: Soil) -> Bool {
  @columns == other.columns and every index, cell in @cells {
    cell.water <= other.cells[index].water
      and cell.nitrogen <= other.cells[index].nitrogen
      and cell.phosphorus <= other.cells[index].phosphorus
  }
}

// Takes one part in `parts` of what's in a cell.
pub fn Soil.sip(edit self, at: Vec2, parts: Int) -> Supplies {
  require parts > 0
  claim result.are_at_most(saturated / parts)
  claim every supply: Supply {
    result.amount(supply) == (old self).at(at).amount(supply) / parts
  }

  claim @is_no_richer_than(old self)

  @cells[@index_at(at)].take_part(parts)
}

// Adds a ragged patch, which has `amount` in each cell at its heart and thins out to its edge.
pub fn Soil.bury(edit self, supply: Supply, center: Vec2, radius: F32, amount: supplies.Amount) {
  @burials += 1
  for index in @index_at(center - radius)..=@index_at(center + radius) {
    at = @center_of(index)
    if (at - center).length() >= radius { continue }
    distance = (at - center).length() * (1 + noise(at / 38) * 0.45)
    added = F32(amount) * smoothstep(radius, radius * 0.3, distance)
    @cells[index].add(Supplies.only(supply, added.to_int_clamped(0, amount)), limit: saturated)
  }
}

pub fn Soil.rain(edit self, amount: supplies.Amount) {
  for column in 0..@columns {
    @cells[column].add(Supplies { water: amount }, limit: saturated)
  }
}

// The top of the bed dries in the sun, and the bottom drains, so that rain can't waterlog it.
pub fn Soil.dry(edit self) {
  for column in 0..@columns {
    @cells[column].water -= @cells[column].water / 250
    edit lowest = @cells[@cells.size - 1 - column]
    lowest.water -= max(lowest.water - damp, 0) / 40
  }
}

// Exhausted soil slowly comes back up to a floor, as its grit weathers and damp rises into it.
pub fn Soil.recover(edit self, floor: Supplies) {
  proved require floor.are_at_most(saturated)

  gain = 30
  for edit cell in @cells {
    if cell.water + gain <= floor.water { cell.water += gain }
    if cell.nitrogen + gain <= floor.nitrogen { cell.nitrogen += gain }
    if cell.phosphorus + gain <= floor.phosphorus { cell.phosphorus += gain }
  }
}

// Water spreads and sinks, nitrogen creeps, and phosphorus stays where it's put.
pub fn Soil.seep(edit self) {
  claim hold_as_much(@cells, old @cells)

  for index in reverse 0..@cells.size {
    if (index + 1) % @columns != 0 { @even_out(index, index + 1, 0) }
    if index + @columns < @cells.size {
      @even_out(index, index + @columns, max(@cells[index].water - damp, 0) / 40)
    }
  }
}

spec fn hold_as_much(cells: [Supplies], others: [Supplies]) -> Bool {
  cells.sum(cell => cell.water) == others.sum(cell => cell.water)
    and cells.sum(cell => cell.nitrogen) == others.sum(cell => cell.nitrogen)
    and cells.sum(cell => cell.phosphorus) == others.sum(cell => cell.phosphorus)
}

fn Soil.even_out(edit self, from: Int, to: Int, sinking: Int) {
  require 0 <= from < to < @cells.size
  proved require 0 <= sinking <= @cells[from].water / 40
  claim hold_as_much(@cells, old @cells)

  room = saturated - @cells[to].water
  water = min((@cells[from].water - @cells[to].water) / 200 + sinking, room)
  nitrogen = (@cells[from].nitrogen - @cells[to].nitrogen) / 1500
  @cells[from].water -= water
  @cells[to].water += water
  @cells[from].nitrogen -= nitrogen
  @cells[to].nitrogen += nitrogen
}
