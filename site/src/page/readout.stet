// A tag beside each plant that says what it lacks, and the figures for one of them.
import icons { Icon }
import shading { Camera2d, Vec2 }
import ../rules/supplies { Supply }
import ./controls
import ./play
import ./report { Report, Stage, percent_of }
import ./tag_row { Pixels, to_pixels }

table icon_of(stage: Stage) -> icons.Drawing {
  :short_of(:water)      => icons.droplet
  :short_of(:nitrogen)   => icons.sparkle
  :short_of(:phosphorus) => icons.gem
  else                   => icons.sprout
}

// `x` and `y` are where the plant's seed is on the canvas.
data Tag { plant: Report, supply: Supply, x: Pixels, y: Pixels }

// A plant has a tag while it's short of something, and its seed is in view.
fn tag_of(plant: Report, seen: Camera2d, canvas: Vec2) -> Tag? {
  :short_of(supply) = plant.stage else return none
  at = (plant.seed - seen.top_left) / seen.size * canvas
  if not (0 <= at.x <= canvas.x and 0 <= at.y <= canvas.y) { return none }
  Tag { plant, supply, x: to_pixels(at.x), y: to_pixels(at.y) }
}

pub view Tags() {
  tags =
    play.reports.filter_map(plant => tag_of(plant, play.seen, play.size)).sorted_by(tag => tag.x)
  slots = tag_row.arrange(tags.map(tag => tag.x), to_pixels(play.size.x))

  for k, tag in tags key tag.plant.id {
    <button
      class="tag tint-{tag.supply.name}"
      style.left="{slots[k].left}px"
      style.top="{tag.y}px"
      style.width="{slots[k].width()}px"
      aria-label={tag.plant.summary()}
      aria-pressed={play.followed == tag.plant.id}
      on.click={controls.give(:follow(tag.plant.id))}
    >
      <Icon name={icon_of(tag.plant.stage)}/>
      if slots[k].has_words { <span>"needs {tag.supply.name}"</span> }
    </button>
  }
}

// It shows the plant that's being followed, or else the oldest that's still growing.
pub view Readout() {
  <div class="readout">
    followed = play.reports.first_where(plant => play.followed == plant.id)
    match followed else play.reports.first_where(plant => plant.is_growing()) {
      some(plant) => <Figures plant={plant}/>
      none => <p>"Nothing is growing. Sow a seed."</p>
    }
  </div>
}

view Figures(plant: Report) {
  sugar = plant.sugar

  <div>
    <h2>{plant.summary()} " " <small>{plant.tips.with_noun("tip", "tips")}</small></h2>
    <p>
      "{sugar.earned.with_commas()} sugar earned = {sugar.stored.with_commas()} stored + "
      "{sugar.in_roots.with_commas()} in roots"
    </p>
  </div>
  <div class="gauges">
    for supply in Supply.all {
      percent = percent_of(plant.pantry, supply)
      <div
        class="gauge tint-{supply.name}"
        role="meter"
        aria-label="Supply of {supply.name}"
        aria-valuenow={percent}
      >
        <Icon name={icon_of(:short_of(supply))}/>
        <div><div style.width="{percent}%"></div></div>
      </div>
    }
  </div>
}
