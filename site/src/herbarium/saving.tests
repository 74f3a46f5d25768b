import bytes { Bytes }
import shading { vec2 }
import ../rules/diary { Entry }
import ../rules/point { Point }
import ../rules/roots { Segment }
import ../rules/sheet { Fate }
import ../rules/species { Species }
import ../rules/stone { Stone }
import ../tests/helpers/specimens { greatest_sheet, sheet_after, specimen_of }

test "a sheet of the greatest size reads back as it was" {
  set_time_limit(120s)
  specimen = specimen_of(greatest_sheet(), 1)
  expect specimen.sheet.roots.segments.size == 42_000 and specimen.sheet.stones.size > 150
  expect unpack(pack(specimen)) == specimen
}

test "a file with any byte changed, or cut short anywhere, is refused" {
  saved = pack(specimen_of(sheet_after(1), 1))
  for at in 0..saved.size {
    var damaged = copy saved
    damaged[at] ^= 1
    expect unpack(damaged) is none and unpack(saved[..at]) is none
  }
}

// These have the saved types' fields, and none of their rules.
data Forgery is Bytes { id: Text, made_at: Moment, sheet: ForgedSheet }

data ForgedSheet {
  species: Species,
  fate: Fate,
  roots: ForgedRoots,
  stones: List<Stone>,
  diary: ForgedDiary,
}

data ForgedRoots { seed: Point, segments: List<Segment> }
data ForgedDiary { entries: List<Entry> }

type Fault =
  | harmless
  | sugar_from_nowhere
  | debt
  | roots_that_shrink
  | roots_unpaid_for
  | roots_missing
  | roots_before_sowing
  | no_diary
  | gap
  | ring
  | lost_parent
  | stone_on_a_root

fn spoil(edit sheet: ForgedSheet, fault: Fault) {
  edit entries = sheet.diary.entries
  edit segments = sheet.roots.segments
  match fault {
    :harmless => sheet.species = :barley
    :sugar_from_nowhere => entries[20].sugar.stored += 1
    :debt =>
      (entries[20].sugar.earned, entries[20].sugar.stored) = (entries[20].sugar.in_roots - 1, -1)
    :roots_that_shrink => entries[20] = entries[1]
    :roots_unpaid_for => entries.truncate(20)
    :roots_missing => segments.truncate(5)
    :roots_before_sowing => entries.remove_range(0, 20)
    :no_diary => entries.clear()
    :gap => segments[5].from.x += 1
    :ring => segments[5] = Segment { parent: 5, from: segments[5].to, to: segments[5].to }
    :lost_parent => segments[5].parent = 1_000_000
    :stone_on_a_root => sheet.stones.push(Stone.new(vec2(900, 50), 25, 1))
  }
}

test "a sheet that breaks a rule is refused, even with the right checksum" {
  fault = each(Fault.all)
  var forgery = bytes.try_decode<Forgery>(bytes.encode(specimen_of(sheet_after(5), 1)))
    else panic("the fields differ")
  spoil(edit forgery.sheet, fault)
  var saved = bytes.encode(forgery)
  saved.put_le32(crc.crc32(0, saved))
  expect (unpack(saved) is none) == (fault != :harmless)
}
