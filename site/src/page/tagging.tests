import random
import shading { vec2 }
import extra/zoomable/zoom { Zoom }
import ../garden { Garden }
import ../layout { between }
import ../rules/plant { Plant }
import ../scene/camera
import ../scene/shoot

// The canvas of a window that's 1280 by 720.
const desktop = vec2(1280, 607)

// Places all along the edges of a plant's stems, as they're drawn.
fn stem_edges(plant: Plant, garden: Garden, seen: Camera2d, canvas: Vec2) -> List<Vec2> {
  stems = shoot.parts(plant, garden.weather()).filter(part => part.outline == :stem)
  stems
    .flat_map(part => List.filled_by(10, k => {
      part.base + part.span * F32(k / 2) / 4 + vec2(part.radius * F32(k % 2 * 2 - 1), 0)
    }))
    .map(at => (at - seen.top_left) / seen.size * canvas)
}

// Returns how many of the tags have words.
fn expect_clear_tags(garden: Garden, seen: Camera2d, canvas: Vec2) -> Int {
  tags = tags_of(garden.bed.plants.map(Report.of), seen, canvas)
  for k in 1..tags.size {
    expect tags[k - 1].slot.left + tags[k - 1].slot.width() <= tags[k].slot.left
  }

  worded = tags.filter(tag => tag.slot.has_words)
  for plant in garden.bed.plants {
    edges = stem_edges(plant, garden, seen, canvas)
    for tag in worded.filter(tag => tag.plant.id != plant.id) {
      (left, top) = (F32(tag.slot.left), F32(tag.y - 27))
      expect not edges.any(at => left <= at.x <= left + F32(tag.slot.width()) and at.y >= top)
    }
  }

  worded.size
}

test "in five minutes of a wild bed, no words lie across another plant's stem, at any zoom" {
  set_time_limit(240s)
  seed = each(1, 2, 3)
  var garden = Garden.wild(camera.columns_for(desktop), seed), rng = random.new(seed)
  var words_shown = 0, has_seen_death = false
  for _ in 0..300 {
    garden.run(1)
    has_seen_death = has_seen_death or garden.bed.plants.any(plant => not plant.is_alive())
    words_shown += expect_clear_tags(
      garden,
      camera.whole_bed(garden.bed.soil.width(), desktop),
      desktop,
    )

    canvas = vec2(between(721, 2500, edit rng), between(250, 1300, edit rng))
    by = Zoom(scale: F64(between(1, 8, edit rng)), x: rng.float(), y: 0.3)
    whole = camera.whole_bed(garden.bed.soil.width(), canvas)
    _ = expect_clear_tags(garden, camera.magnified(whole, by), canvas)
  }

  expect has_seen_death and words_shown > 600
}
