// The slots of the living, given where those and the dead stand.
fn row(living: [Pixels], dead: [Pixels], width: Pixels) -> List<Slot> {
  places = living + dead
  all = List.filled_by(places.size, id => Stem { id, x: places[id] })
  arrange(all[..living.size], all, 30, width)
}

fn words(left: Int) -> Slot { Slot { left, has_words: true } }
fn icon(left: Int) -> Slot { Slot { left, has_words: false } }

test row {
  [100, 900], [], 1000      => [words(116), words(750)]
  [500], [600], 1000        => [words(350)]
  [500], [500], 1000        => [words(530)]
  [500], [400, 600], 1000   => [words(433)]
  [500], [420, 620], 1000   => [words(450)]
  [500], [410, 590], 1000   => [icon(489)]
  [100], [-10, 170], 1000   => [icon(89)]
  [100, 110, 160], [], 400  => [icon(83), icon(105), icon(149)]
  [0, 5, 400], [], 400      => [icon(0), icon(22), icon(378)]
  [500, 510, 520], [], 1000 => [words(346), icon(499), words(540)]
}

type Crowd = List<u8> where it.size <= 10

test "an icon is on its stem, or as near as it can get, and any tag with room for words has them" (
  crowd: Crowd,
  dead: Crowd,
) {
  (scale, width) = (each(1, 4), each(320, 1020))
  living = crowd.map(x => Pixels(min(Int(x) * scale, width))).sorted()
  graves = dead.map(x => Pixels(Int(x) * scale))
  slots = row(living, graves, width)
  for k, slot in slots {
    (stem, right) = (living[k], slot.left + slot.width())
    start = if k == 0 { 0 } else { slots[k - 1].left + slots[k - 1].width() }
    end = slots.get(k + 1)?.left else width
    others = living[..k] + living[k + 1..] + graves
    if slot.has_words {
      // No other stem is nearer to the words than their own is.
      expect slot.left - 30 <= stem <= right + 30
      expect others.all(x => x <= slot.left - 30 or x >= right + 30)
      continue
    }

    middle = slot.left + 11
    expect middle == stem
      or (middle > stem and slot.left == start)
      or (middle < stem and right == end)
    if width <= 720 { continue }

    // Words only take room that was also free while every tag was an icon.
    (free_from, free_to) = room_for(icons_for(living, width), k, width)
    for left in max(max(start, free_from), stem - 164)..=min(min(end, free_to) - 134, stem + 30) {
      expect others.any(x => left - 30 < x < left + 164)
    }
  }
}
