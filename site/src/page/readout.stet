// A tag on each living plant that says how it's doing, and the figures for one of them.
import icons { Icon }
import ../rules/supplies { Supply }
import ./controls
import ./play
import ./report { Report, Stage, percent_of }
import ./tagging

table icon_of(stage: Stage) -> icons.Drawing {
  :sprouting             => icons.sprout
  :short_of(:water)      => icons.droplet
  :short_of(:nitrogen)   => icons.sparkle
  :short_of(:phosphorus) => icons.gem
  :gone_to_seed or :dead => icons.bean
}

table words_for(stage: Stage) -> Str {
  :sprouting             => "sprouting"
  :short_of(:water)      => "needs water"
  :short_of(:nitrogen)   => "needs nitrogen"
  :short_of(:phosphorus) => "needs phosphorus"
  :gone_to_seed or :dead => "gone to seed"
}

table tint_of(stage: Stage) -> Literal {
  :sprouting             => "tint-sprout"
  :short_of(:water)      => "tint-water"
  :short_of(:nitrogen)   => "tint-nitrogen"
  :short_of(:phosphorus) => "tint-phosphorus"
  :gone_to_seed or :dead => "tint-straw"
}

live shown = report.to_show(play.reports, play.followed)

pub view Tags() {
  tags = tagging.tags_of(play.reports, play.seen, play.size)

  <svg class="strings" aria-hidden="true">
    for tag in tags key tag.plant.id {
      (x, y) = tag.knot()
      <line class={tint_of(tag.plant.stage)} x1={tag.x} y1={tag.y} x2={x} y2={y}/>
    }
  </svg>
  for tag in tags key tag.plant.id {
    <button
      class="tag {tint_of(tag.plant.stage)}"
      style.left="{tag.slot.left}px"
      style.top="{tag.top()}px"
      style.width="{tag.slot.width()}px"
      style.height="{tagging.tag_height}px"
      aria-label={tag.plant.summary()}
      aria-current={@shown?.id == tag.plant.id}
      aria-pressed={play.followed == tag.plant.id}
      on.click={controls.give(:follow(tag.plant.id))}
    >
      <Icon name={icon_of(tag.plant.stage)}/>
      if tag.slot.has_words { <span>{words_for(tag.plant.stage)}</span> }
    </button>
  }
}

pub view Readout() {
  <div class="readout">
    match @shown {
      some(plant) => <Figures plant={plant}/>
      none => <p>"Nothing is growing. Sow a seed."</p>
    }
  </div>
}

view Figures(plant: Report) {
  sugar = plant.sugar

  <div>
    <h2>{plant.summary()} " " <small>{plant.tips.with_noun("tip", "tips")}</small></h2>
    <p>
      "{sugar.earned.with_commas()} sugar earned = {sugar.stored.with_commas()} stored + "
      "{sugar.in_roots.with_commas()} in roots"
    </p>
  </div>
  <div class="gauges">
    for supply in Supply.all {
      percent = percent_of(plant.pantry, supply)
      <div
        class="gauge tint-{supply.name}"
        role="meter"
        aria-label="Supply of {supply.name}"
        aria-valuenow={percent}
      >
        <Icon name={icon_of(:short_of(supply))}/>
        <div><div style.width="{percent}%"></div></div>
      </div>
    }
  </div>
  <button
    aria-label="Make a sheet"
    data-tip="Make a sheet"
    on.click={controls.give(:make_sheet(plant.id))}
  >
    <Icon name={icons.file_plus}/>
    <span>"Make a sheet"</span>
  </button>
}
