import shading { vec2 }

fn empty_session() -> Session { Session.empty(vec2(1000, 500)) }

// A bed with this many stones, which are all heaped in one corner.
fn session_with_stones(count: Int) -> Session {
  var session = empty_session()
  for _ in 0..count { session.obey(:press(:stone, vec2(1, 1))) }
  session
}

test "the gardener is told when a wall runs out of stones" {
  var session = session_with_stones(197)
  session.obey(:press(:stone, vec2(0.1, 0.5)))
  expect session.obey(:drag(vec2(0.8, 0.5))) fails Refusal.too_many_stones
  expect session.garden.bed.stones.size == 200
}
