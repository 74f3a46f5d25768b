// The sheets that the herbarium holds.
import bytes { Bytes }
import ../rules/sheet { Sheet }

pub const most_loose = 12
pub const most_kept = 12

// A sheet, with what tells it from the others in any tab and on any visit.
pub data Specimen { key id: Text, made_at: Moment, sheet: Frozen<Sheet> }
pub Specimen is Bytes { is_saved = true }

// `loose` runs from the newest to the oldest.
pub type Collection {
  pub readonly loose: List<Specimen> = [],
  pub readonly kept: List<Specimen> = [],
}
  claim @loose.size <= most_loose
  // A kept sheet never goes to make room.
  claim every method except [discard] {
    @kept.size >= old @kept.size and every k, specimen in old @kept { @kept[k] == specimen }
  }

pub fn Collection.new() -> Collection { Collection {} }

pub fn Collection.newest_first(self) -> List<Specimen> {
  claim is_permutation(result, @loose + @kept)
  claim every k in 1..result.size { result[k - 1].made_at.ms() >= result[k].made_at.ms() }

  (@loose + @kept).sorted_by(specimen => -specimen.made_at.ms())
}

pub fn Collection.is_kept(self, id: Str) -> Bool { @kept.any(specimen => specimen.id == id) }

pub fn Collection.has_room_to_keep(self) -> Bool {
  claim result == (@kept.size < 12)

  @kept.size < most_kept
}

// A new sheet is the newest, even if the clock has stood still or gone back.
pub fn Collection.add(edit self, id: Str, now: Moment, take sheet: Sheet) {
  claim @kept == old @kept and @loose.size == min(old @loose.size + 1, 12)
  claim @loose[0].sheet.value == sheet
    and every k in 1..@loose.size { @loose[k] == (old @loose)[k - 1] }

  var made_at = now
  for other in @loose + @kept { made_at = max(made_at, other.made_at + 1ms) }
  @loose.insert(0, Specimen { id, made_at, sheet: Frozen.of(sheet) })
  @loose.truncate(most_loose)
}

// This is for a sheet that has been saved, so it's never refused. Room is asked for before that.
pub fn Collection.keep(edit self, specimen: Specimen) {
  claim @is_kept(specimen.id)
  claim @loose == (old @loose).filter(other => other.id != specimen.id)

  @loose.retain(other => other.id != specimen.id)
  if not @is_kept(specimen.id) { @kept.push(specimen) }
}

pub fn Collection.discard(edit self, id: Str) {
  claim @loose == (old @loose).filter(specimen => specimen.id != id)
  claim @kept == (old @kept).filter(specimen => specimen.id != id)

  @loose.retain(specimen => specimen.id != id)
  @kept.retain(specimen => specimen.id != id)
}
