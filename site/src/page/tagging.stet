// Which plants have tags, and where those go on the canvas.
import shading { Camera2d, Vec2 }
import ../rules/diary { State }
import ./report { Report }
import ./tag_row { Pixels, Slot, Stem, to_pixels }

pub const tag_height = 21

// How far a tag's top is above its seed, unless that would be out of the window.
const rise = 30

// Half of the thickest stem's width, in millimeters.
const stem_radius: F32 = 2

// `x` and `y` are where the plant's seed is on the canvas.
pub data Tag { plant: Report, state: State, x: Pixels, y: Pixels, slot: Slot }

pub fn Tag.top(self) -> Int { max(@y - rise, 0) }

// A tag's string runs from its seed to the nearest place along the tag's middle.
pub fn Tag.knot(self) -> (Int, Int) {
  half = tag_height / 2
  (max(min(@x, @slot.left + @slot.width() - half), @slot.left + half), @top() + half)
}

// The tags, from left to right.
pub fn tags_of(plants: [Report], seen: Camera2d, canvas: Vec2) -> List<Tag> {
  // Each living plant has a tag while its seed is in view.
  claim every plant in plants {
    if has_tag(plant, seen, canvas) {
      any tag in result { tag.plant.id == plant.id }
    }
  }

  claim tag_row.are_all_seen(result.map(tag => tag.slot), to_pixels(canvas.x))

  // Words never cover the foot of another plant's stem, living or dead.
  claim every tag in result {
    every plant in plants {
      if tag.slot.has_words and plant.id != tag.plant.id {
        not tag.slot.covers(stem_of(plant, seen, canvas).x)
      }
    }
  }

  tagged = plants
    .filter(plant => has_tag(plant, seen, canvas))
    .sorted_by(plant => stem_of(plant, seen, canvas).x)
  stems = tagged.map(plant => stem_of(plant, seen, canvas))
  all = plants.map(plant => stem_of(plant, seen, canvas))

  // A plant's stems fan out from its seed, but never as far as they've risen.
  clearance = rise + (stem_radius / seen.size.x * canvas.x).to_int_clamped(0, 1000)
  slots = tag_row.arrange(stems, all, clearance, to_pixels(canvas.x))
  List.filled_by(tagged.size, k => Tag {
    plant: tagged[k],
    state: state_on_tag(tagged[k]),
    x: stems[k].x,
    y: to_pixels(on_canvas(tagged[k], seen, canvas).y),
    slot: slots[k],
  })
}

fn has_tag(plant: Report, seen: Camera2d, canvas: Vec2) -> Bool {
  at = on_canvas(plant, seen, canvas)
  plant.is_alive() and 0 <= at.x <= canvas.x and 0 <= at.y <= canvas.y
}

fn state_on_tag(plant: Report) -> State {
  proved require plant.is_alive()

  plant.state else panic("a dead plant has no tag")
}

fn on_canvas(plant: Report, seen: Camera2d, canvas: Vec2) -> Vec2 {
  (plant.seed - seen.top_left) / seen.size * canvas
}

fn stem_of(plant: Report, seen: Camera2d, canvas: Vec2) -> Stem {
  Stem { id: plant.id, x: to_pixels(on_canvas(plant, seen, canvas).x) }
}
