// A tag on each living plant that says how it's doing, and the figures for one of them.
import icons { Icon }
import ../rules/diary { State }
import ../rules/supplies { Supply }
import ./controls
import ./play
import ./report { Report, percent_of }
import ./tagging

data Look { icon: icons.Drawing, words: Str, tint: Literal }

table look_of(state: State) -> Look {
  :sprouting    => Look { icon: icons.sprout, words: "sprouting", tint: "tint-sprout" }
  :water        => Look { icon: icons.droplet, words: "needs water", tint: "tint-water" }
  :nitrogen     => Look { icon: icons.sparkle, words: "needs nitrogen", tint: "tint-nitrogen" }
  :phosphorus   => Look { icon: icons.gem, words: "needs phosphorus", tint: "tint-phosphorus" }
  :gone_to_seed => Look { icon: icons.bean, words: "gone to seed", tint: "tint-straw" }
}

live shown = report.to_show(play.reports, play.followed)

pub view Tags() {
  tags = tagging.tags_of(play.reports, play.seen, play.size)

  <svg class="strings" aria-hidden="true">
    for tag in tags key tag.plant.id {
      (x, y) = tag.knot()
      <line class={look_of(tag.state).tint} x1={tag.x} y1={tag.y} x2={x} y2={y}/>
    }
  </svg>
  for tag in tags key tag.plant.id {
    look = look_of(tag.state)
    <button
      class="tag {look.tint}"
      style.left="{tag.slot.left}px"
      style.top="{tag.top()}px"
      style.width="{tag.slot.width()}px"
      style.height="{tagging.tag_height}px"
      aria-label={tag.plant.summary()}
      aria-current={@shown?.id == tag.plant.id}
      aria-pressed={play.followed == tag.plant.id}
      on.click={controls.give(:follow(tag.plant.id))}
    >
      <Icon name={look.icon}/>
      if tag.slot.has_words { <span>{look.words}</span> }
    </button>
  }
}

pub view Readout() {
  <div class="readout">
    match @shown {
      some(plant) => <Figures plant={plant}/>
      none => <p>"Nothing is growing. Sow a seed."</p>
    }
  </div>
}

view Figures(plant: Report) {
  sugar = plant.sugar

  <div>
    <h2>{plant.summary()} " " <small>{plant.tips.with_noun("tip", "tips")}</small></h2>
    <p>
      "{sugar.earned.with_commas()} sugar earned = {sugar.stored.with_commas()} stored + "
      "{sugar.in_roots.with_commas()} in roots"
    </p>
  </div>
  <div class="gauges">
    for supply in Supply.all {
      percent = percent_of(plant.pantry, supply)
      <div
        class="gauge tint-{supply.name}"
        role="meter"
        aria-label="Supply of {supply.name}"
        aria-valuenow={percent}
      >
        <Icon name={look_of(diary.short_of(supply)).icon}/>
        <div><div style.width="{percent}%"></div></div>
      </div>
    }
  </div>
  <button
    aria-label="Make a sheet"
    data-tip="Make a sheet"
    on.click={controls.give(:make_sheet(plant.id))}
  >
    <Icon name={icons.file_plus}/>
    <span>"Make a sheet"</span>
  </button>
}
