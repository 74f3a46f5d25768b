// A tag beside each plant that says what it lacks, and the figures for one of them.
import icons { Icon }
import ../rules/supplies { Supply }
import ./controls
import ./play
import ./report { Report, Stage, percent_of }
import ./tagging

table icon_of(stage: Stage) -> icons.Drawing {
  :short_of(:water)      => icons.droplet
  :short_of(:nitrogen)   => icons.sparkle
  :short_of(:phosphorus) => icons.gem
  else                   => icons.sprout
}

pub view Tags() {
  for tag in tagging.tags_of(play.reports, play.seen, play.size) key tag.plant.id {
    :short_of(supply) = tag.plant.stage else continue
    <button
      class="tag tint-{supply.name}"
      style.left="{tag.slot.left}px"
      style.top="{tag.y}px"
      style.width="{tag.slot.width()}px"
      aria-label={tag.plant.summary()}
      aria-pressed={play.followed == tag.plant.id}
      on.click={controls.give(:follow(tag.plant.id))}
    >
      <Icon name={icon_of(tag.plant.stage)}/>
      if tag.slot.has_words { <span>"needs {supply.name}"</span> }
    </button>
  }
}

// It shows the plant that's being followed, or else the oldest that's still growing.
pub view Readout() {
  <div class="readout">
    followed = play.reports.first_where(plant => play.followed == plant.id)
    match followed else play.reports.first_where(plant => plant.is_growing()) {
      some(plant) => <Figures plant={plant}/>
      none => <p>"Nothing is growing. Sow a seed."</p>
    }
  </div>
}

view Figures(plant: Report) {
  sugar = plant.sugar

  <div>
    <h2>{plant.summary()} " " <small>{plant.tips.with_noun("tip", "tips")}</small></h2>
    <p>
      "{sugar.earned.with_commas()} sugar earned = {sugar.stored.with_commas()} stored + "
      "{sugar.in_roots.with_commas()} in roots"
    </p>
  </div>
  <div class="gauges">
    for supply in Supply.all {
      percent = percent_of(plant.pantry, supply)
      <div
        class="gauge tint-{supply.name}"
        role="meter"
        aria-label="Supply of {supply.name}"
        aria-valuenow={percent}
      >
        <Icon name={icon_of(:short_of(supply))}/>
        <div><div style.width="{percent}%"></div></div>
      </div>
    }
  </div>
}
