import random
import shading { vec2 }
import extra/zoomable/zoom { Zoom }
import ../garden { Garden }
import ../layout { between }
import ../rules/plant { Plant }
import ../rules/point { Point }
import ../scene/camera
import ../scene/shoot

// The canvas of a window that's 1280 by 720.
const desktop = vec2(1280, 607)

// Places all along the edges of a plant's stems, as they're drawn.
fn stem_edges(plant: Plant, garden: Garden, seen: Camera2d, canvas: Vec2) -> List<Vec2> {
  stems = shoot.parts(plant, garden.weather()).filter(part => part.outline == :stem)
  stems
    .flat_map(part => List.filled_by(10, k => {
      part.base + part.span * F32(k / 2) / 4 + vec2(part.radius * F32(k % 2 * 2 - 1), 0)
    }))
    .map(at => (at - seen.top_left) / seen.size * canvas)
}

// Returns how many of the tags have words.
fn expect_clear_tags(garden: Garden, seen: Camera2d, canvas: Vec2) -> Int {
  tags = tags_of(garden.bed.plants.map(Report.of), seen, canvas)
  for k in 1..tags.size {
    expect tags[k - 1].slot.left + tags[k - 1].slot.width() <= tags[k].slot.left
  }

  worded = tags.filter(tag => tag.slot.has_words)
  for plant in garden.bed.plants {
    edges = stem_edges(plant, garden, seen, canvas)
    for tag in worded.filter(tag => tag.plant.id != plant.id) {
      (left, top) = (F32(tag.slot.left), F32(tag.top()))
      expect not edges.any(at => left <= at.x <= left + F32(tag.slot.width()) and at.y >= top)
    }
  }

  worded.size
}

test "in five minutes of a wild bed, no words lie across another plant's stem, at any zoom" {
  set_time_limit(240s)
  seed = each(1, 2, 3)
  var garden = Garden.wild(camera.columns_for(desktop), seed), rng = random.new(seed)
  var words_shown = 0, has_seen_death = false
  for _ in 0..300 {
    garden.run(1)
    has_seen_death = has_seen_death or garden.bed.plants.any(plant => not plant.is_alive())
    words_shown += expect_clear_tags(
      garden,
      camera.whole_bed(garden.bed.soil.width(), desktop),
      desktop,
    )

    canvas = vec2(between(721, 2500, edit rng), between(250, 1300, edit rng))
    by = Zoom(scale: F64(between(1, 8, edit rng)), x: rng.float(), y: 0.3)
    whole = camera.whole_bed(garden.bed.soil.width(), canvas)
    _ = expect_clear_tags(garden, camera.magnified(whole, by), canvas)
  }

  expect has_seen_death and words_shown > 600
}

test "a living plant has a tag while its seed is in view, and all of that tag is in view" (
  states: List<State?>,
  seed: u32,
) {
  var rng = random.new(seed)
  plants = List.filled_by(min(states.size, 10), id => Report {
    ..Report.of(Plant(id, :poppy, Point.near(vec2(between(24, 1800, edit rng), 14)))),
    state: states[id],
  })

  // One pixel is one millimeter, and the seeds may be anywhere from above the canvas to below it.
  canvas = vec2(between(320, 1500, edit rng), 100)
  seen = Camera2d {
    top_left: vec2(between(0, 500, edit rng), between(-95, 25, edit rng)),
    size: canvas,
  }

  tags = tags_of(plants, seen, canvas)
  for plant in plants {
    at = plant.seed - seen.top_left
    is_in_view = 0 <= at.x <= canvas.x and 0 <= at.y <= 100
    own = tags.filter(tag => tag.plant.id == plant.id)
    expect own.size == if is_in_view and plant.state is not none { 1 } else { 0 }
    for tag in own {
      expect plant.state == tag.state
      expect (vec2(F32(tag.x), F32(tag.y)) - at).length() < 1
      expect 0 <= tag.top() <= 100 - tag_height
      expect 0 <= tag.slot.left <= to_pixels(canvas.x) - tag.slot.width()
    }
  }
}
