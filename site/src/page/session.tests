import shading { vec2 }
import ../rules/point { Point }
import ../rules/stone { Stone }

fn empty_session() -> Session { Session.empty(vec2(1000, 500)) }

// A bed with this many stones, which are all heaped in one corner.
fn session_with_stones(count: Int) -> Session {
  var session = empty_session()
  corner = session.place_at(vec2(1, 1))
  for k in 0..count { session.garden.bed.bury_stone(Stone.new(corner, 40, u16(k))) }
  session
}

test "the gardener is told when a wall runs out of stones" {
  var session = session_with_stones(197)
  session.obey(:press(:stone, vec2(0.1, 0.5)))
  expect session.obey(:drag(vec2(0.8, 0.5))) fails Refusal.too_many_stones
  expect session.garden.bed.stones.size == 200
}

test "with no stones to spare, tracing a wall or pressing on it is no cause for complaint" {
  var session = session_with_stones(158)
  for _ in 0..2 {
    session.obey(:press(:stone, vec2(0.1, 0.5)))
    session.obey(:drag(vec2(0.8, 0.5)))
    expect session.garden.bed.stones.size == 200
  }
}

type StonesLeft = Int where 0 <= it <= 60

test "on bare soil, the pointer gets its stone or the gardener is told why not, and only once" (
  left: StonesLeft,
  path: List<(u8, u8)>,
) {
  var session = session_with_stones(200 - left), refusals = 0
  for k, (x, y) in path {
    uv = vec2(0.1 + F32(x) / 400, 0.35 + F32(y) / 400)
    session.obey(if k == 0 { :press(:stone, uv) } else { :drag(uv) }) catch _ { refusals += 1 }
    has_stone =
      session.garden.bed.stones.any(stone => stone.covers(Point.near(session.place_at(uv))))
    expect refusals == 1 or (refusals == 0 and has_stone)
  }
}
