// The sheets that the herbarium holds.
import bytes { Bytes }
import ../rules/sheet { Sheet }

pub const most_loose = 12
pub const most_kept = 12

// A sheet, with what tells it from the others in any tab and on any visit.
pub data Specimen { key id: Text, made_at: Moment, sheet: Frozen<Sheet> }
pub Specimen is Bytes { is_saved = true }

// `loose` runs from the newest to the oldest.
pub type Collection {
  pub readonly loose: List<Specimen> = [],
  pub readonly kept: List<Specimen> = [],
}
  claim @loose.size <= most_loose

pub fn Collection.new() -> Collection { Collection {} }

pub fn Collection.newest_first(self) -> List<Specimen> {
  (@loose + @kept).sorted_by(specimen => -specimen.made_at.ms())
}

pub fn Collection.is_kept(self, id: Str) -> Bool { @kept.any(specimen => specimen.id == id) }

pub fn Collection.has_room_to_keep(self) -> Bool { @kept.size < most_kept }

// A new sheet is the newest, even if the clock has stood still or gone back.
pub fn Collection.add(edit self, id: Str, now: Moment, take sheet: Sheet) {
  var made_at = now
  for other in @loose + @kept { made_at = max(made_at, other.made_at + 1ms) }
  @loose.insert(0, Specimen { id, made_at, sheet: Frozen.of(sheet) })
  @loose.truncate(most_loose)
}

// This is for a sheet that has been saved, so it's never refused. Room is asked for before that.
pub fn Collection.keep(edit self, specimen: Specimen) {
  @loose.retain(other => other.id != specimen.id)
  if not @is_kept(specimen.id) { @kept.push(specimen) }
}

pub fn Collection.discard(edit self, id: Str) {
  @loose.retain(specimen => specimen.id != id)
  @kept.retain(specimen => specimen.id != id)
}
