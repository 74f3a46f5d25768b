// Which plants have tags, and where those go on the canvas.
import shading { Camera2d, Vec2 }
import ./report { Report }
import ./tag_row { Pixels, Slot, to_pixels }

// `x` and `y` are where the plant's seed is on the canvas.
pub data Tag { plant: Report, x: Pixels, y: Pixels, slot: Slot }

// The tags, from left to right.
pub fn tags_of(plants: [Report], seen: Camera2d, canvas: Vec2) -> List<Tag> {
  // Words never cover the foot of a stem, whatever its plant's stage.
  claim every tag in result {
    every plant in plants {
      if tag.slot.has_words { not tag.slot.covers(foot_of(plant, seen, canvas)) }
    }
  }

  tagged = plants
    .filter(plant => has_tag(plant, seen, canvas))
    .sorted_by(plant => foot_of(plant, seen, canvas))
  slots = tag_row.arrange(tagged.map(plant => foot_of(plant, seen, canvas)), to_pixels(canvas.x))
  var tags = List<Tag>()
  for k, plant in tagged {
    at = on_canvas(plant, seen, canvas)
    tags.push(Tag { plant, x: to_pixels(at.x), y: to_pixels(at.y), slot: slots[k] })
  }

  tags
}

// A plant has a tag while it's short of something, and its seed is in view.
fn has_tag(plant: Report, seen: Camera2d, canvas: Vec2) -> Bool {
  at = on_canvas(plant, seen, canvas)
  plant.stage is :short_of(_) and 0 <= at.x <= canvas.x and 0 <= at.y <= canvas.y
}

fn on_canvas(plant: Report, seen: Camera2d, canvas: Vec2) -> Vec2 {
  (plant.seed - seen.top_left) / seen.size * canvas
}

fn foot_of(plant: Report, seen: Camera2d, canvas: Vec2) -> Pixels {
  to_pixels(on_canvas(plant, seen, canvas).x)
}
