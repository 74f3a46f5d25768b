import ../rules/point { Point }

// The place in the list of the plant whose figures are shown.
fn shown_among(stages: [Stage], followed: Int?) -> Int? {
  plants = List.filled_by(stages.size, id => Report {
    ..Report.of(Plant(id, :poppy, Point { x: 0, y: 0 })),
    stage: stages[id],
  })

  to_show(plants, followed)?.id
}

test shown_among {
  [], none                                    => none
  [:dead], none                               => none
  [:dead, :gone_to_seed, :gone_to_seed], none => 1
  [:gone_to_seed, :short_of(:water), :sprouting], none => 1
  [:gone_to_seed, :gone_to_seed], 1           => 1
  [:sprouting, :dead], 1                      => 1
}
