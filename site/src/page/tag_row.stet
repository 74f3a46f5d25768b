// Where the plants' tags go along the top of the bed, in pixels from its left side.

const icon_width = 22
const full_width = 134

// A tag with words keeps this far from its own stem, if it can.
const gap = 16

// A window that's no wider than this shows only the tags' icons.
const widest_phone = 720

const most_pixels = 100_000
pub type Pixels = Int where -most_pixels <= it <= most_pixels

pub fn to_pixels(length: F32) -> Pixels { length.round().to_int_clamped(-most_pixels, most_pixels) }

// `id` is its plant's.
pub data Stem { id: Int, x: Pixels }

// Any list of icons fits in this, even one that runs out of the window.
type Offset = Int where 0 <= it <= 1 << 61

pub data Slot { left: Offset, has_words: Bool }

pub fn Slot.width(self) -> Int {
  if @has_words { full_width } else { icon_width }
}

pub spec fn Slot.covers(self, x: Int) -> Bool { @left <= x <= @left + @width() }

// No tag hides another, and all are in the window unless it's too narrow even for their icons.
pub spec fn are_all_seen(slots: [Slot], width: Int) -> Bool {
  (every k in 1..slots.size { slots[k - 1].left + slots[k - 1].width() <= slots[k].left })
    and if slots.size * icon_width <= width {
      every slot in slots { 0 <= slot.left <= width - slot.width() }
    }
}

// A slot for each of `stems`, given those from left to right. `all` has the stems with no tag too,
// and words keep `clearance` away from any but their own.
pub fn arrange(stems: [Stem], all: [Stem], clearance: Pixels, width: Pixels) -> List<Slot> {
  require clearance > 0
  claim result.size == stems.size and are_all_seen(result, width)
  claim every k, slot in result {
    every other in all {
      if slot.has_words and other.id != stems[k].id { not slot.covers(other.x) }
    }
  }

  var slots = icons_for(stems.map(stem => stem.x), width)
  if width > widest_phone {
    for k, stem in stems {
      (start, end) = room_for(slots, k, width)
      if place_for_words(stem, all, clearance, start, end) is some(left) {
        slots[k] = Slot { left, has_words: true }
      }
    }
  }

  // An icon may now have room to go nearer its stem. A run of them has to move from the front.
  for k, stem in stems { draw_in(edit slots, k, stem.x, width) }
  for k, stem in reverse stems { draw_in(edit slots, k, stem.x, width) }
  slots
}

// Words go beside their stem if they can, or else over it, as near their middle as there's room
// for.
fn place_for_words(stem: Stem, all: [Stem], clearance: Pixels, start: Int, end: Int) -> Int? {
  proved require end >= -most_pixels

  others = all.filter(other => other.id != stem.id)
  centered = stem.x - full_width / 2
  limits = [centered, start, end - full_width]
    + others.flat_map(other => [other.x + clearance, other.x - clearance - full_width])
  near = limits.filter(left => stem.x - clearance - full_width <= left <= stem.x + clearance)
  places =
    [stem.x + gap, stem.x - gap - full_width] + near.sorted_by(left => (left - centered).abs())
  places.first_where(left => {
    start <= left <= end - full_width
      and others.all(
        other => left >= other.x + clearance or left <= other.x - clearance - full_width
      )
  })
}

fn icons_for(stems: [Pixels], width: Pixels) -> List<Slot> {
  claim result.size == stems.size and are_all_seen(result, width)
  claim every slot in result { not slot.has_words }

  var slots = List<Slot>(), start = 0
  for k in 0..stems.size {
    invariant if stems.size * icon_width <= width {
      0 <= start <= width - (stems.size - k) * icon_width
        and every placed in slots { 0 <= placed.left <= width - placed.width() }
    }

    // It leaves room for the icons that are still to come.
    left = max(
      min(middle_in_crowd(stems, k) - icon_width / 2, width - (stems.size - k) * icon_width),
      start,
    )
    slots.push(Slot { left, has_words: false })
    start = left + icon_width
  }

  slots
}

// Halfway between where the icons on its left would push one, and where those on its right would,
// so that a crowd spreads evenly to both sides.
fn middle_in_crowd(stems: [Pixels], k: Size) -> Int {
  require k < stems.size

  var farthest_left: Int = stems[k], farthest_right: Int = stems[k]
  for other, stem in stems {
    pushed = stem + (k - other) * icon_width
    if other < k { farthest_right = max(farthest_right, pushed) }
    if other > k { farthest_left = min(farthest_left, pushed) }
  }

  (farthest_left + farthest_right) / 2
}

// Where the room between a tag's neighbors starts and ends.
fn room_for(slots: [Slot], k: Size, width: Pixels) -> (Int, Int) {
  require k < slots.size

  start = if k == 0 { 0 } else { slots[k - 1].left + slots[k - 1].width() }
  (start, if k + 1 == slots.size { width } else { slots[k + 1].left })
}

fn draw_in(edit slots: List<Slot>, k: Size, stem: Pixels, width: Pixels) {
  require k < slots.size
  proved require are_all_seen(slots, width)
  claim slots.size == old slots.size and are_all_seen(slots, width)
  claim every j, slot in slots {
    if slot.has_words { slot == (old slots)[j] }
  }

  (start, end) = room_for(slots, k, width)
  if not slots[k].has_words {
    slots[k].left = max(min(stem - icon_width / 2, end - icon_width), start)
  }
}
