import ../rules/point { Point }

// The place in the list of the plant whose figures are shown. A dead one has no state.
fn shown_among(states: [State?], followed: Int?) -> Int? {
  plants = List.filled_by(states.size, id => Report {
    ..Report.of(Plant(id, :poppy, Point { x: 0, y: 0 })),
    state: states[id],
  })

  to_show(plants, followed)?.id
}

test shown_among {
  [], none                                   => none
  [none], none                               => none
  [none, :gone_to_seed, :gone_to_seed], none => 1
  [:gone_to_seed, :water, :sprouting], none  => 1
  [:gone_to_seed, :gone_to_seed], 1          => 1
  [:sprouting, none], 1                      => 1
}
