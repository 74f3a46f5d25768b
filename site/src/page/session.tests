import shading { vec2 }
import ../rules/bed { Refusal }
import ../rules/point { Point }
import ../rules/stone { Stone }

fn empty_session() -> Session { Session.empty(vec2(1000, 500)) }

// A bed with this many stones, which are all heaped in one corner.
fn session_with_stones(count: Int) -> Session {
  var session = empty_session()
  corner = session.place_at(vec2(1, 1))
  for k in 0..count { session.garden.bed.bury_stone(Stone.new(corner, 40, u16(k))) }
  session
}

test "the gardener is told when a wall runs out of stones" {
  var session = session_with_stones(197)
  session.obey(:press(:stone, vec2(0.1, 0.5)))
  expect session.obey(:drag(vec2(0.8, 0.5))) fails Refusal.too_many_stones
  expect session.garden.bed.stones.size == 200
}

test "with no stones to spare, tracing a wall or pressing on it is no cause for complaint" {
  var session = session_with_stones(158)
  for _ in 0..2 {
    session.obey(:press(:stone, vec2(0.1, 0.5)))
    session.obey(:drag(vec2(0.8, 0.5)))
    expect session.garden.bed.stones.size == 200
  }
}

type StonesLeft = Int where 0 <= it <= 60

test "on bare soil, the pointer gets its stone or the gardener is told why not, and only once" (
  left: StonesLeft,
  path: List<(u8, u8)>,
) {
  var session = session_with_stones(200 - left), refusals = 0
  for k, (x, y) in path {
    uv = vec2(0.1 + F32(x) / 400, 0.35 + F32(y) / 400)
    session.obey(if k == 0 { :press(:stone, uv) } else { :drag(uv) }) catch _ { refusals += 1 }
    has_stone =
      session.garden.bed.stones.any(stone => stone.covers(Point.near(session.place_at(uv))))
    expect refusals == 1 or (refusals == 0 and has_stone)
  }
}

// A press at a place in the bed, in millimeters.
fn use_tool(edit session: Session, tool: Tool, x: F32, y: F32) {
  seen = session.camera()
  session.obey(:press(tool, (vec2(x, y) - seen.top_left) / seen.size))
}

fn species_in(session: Session) -> List<Text> {
  session.garden.bed.plants.map(plant => plant.species.name)
}

fn session_with_poppy_pulled_up() -> Session {
  var session = empty_session()
  use_tool(edit session, :sow(:poppy), 300, 14)
  use_tool(edit session, :pull, 300, 14)
  session
}

test "only the last thing that was pulled up is offered, and only until it's back" {
  var session = session_with_poppy_pulled_up()
  expect session.pull_offer()?.notice == "You pulled up the poppy."
  use_tool(edit session, :sow(:barley), 600, 14)
  use_tool(edit session, :pull, 600, 14)
  expect session.pull_offer()?.notice == "You pulled up the barley."
  for _ in 0..2 {
    session.obey(:put_back)
    expect species_in(session) == ["barley"] and session.pull_offer() is none
  }
}

test "an offer lasts 20 seconds from the pull, whatever else is pressed or grows meanwhile" {
  var session = session_with_poppy_pulled_up()
  session.run_down_pull_offer(15.0)
  use_tool(edit session, :stone, 600, 300)
  use_tool(edit session, :pull, 600, 300)
  session.run_down_pull_offer(19.5)
  session.advance(19.5, 4.0)
  use_tool(edit session, :pull, 100, 600)
  use_tool(edit session, :bury(:water), 100, 600)
  expect session.pull_offer()?.notice == "You pulled up a stone."

  session.run_down_pull_offer(0.5)
  session.obey(:put_back)
  expect session.pull_offer() is none and session.garden.bed.stones.is_empty()
}

test "an offer ends with its bed, even one that's brought back" {
  var session = session_with_poppy_pulled_up()
  session.obey(each(Order.empty_bed, :wild_bed))
  expect session.pull_offer() is none
  use_tool(edit session, :stone, 600, 690)
  use_tool(edit session, :pull, 600, 690)
  expect session.pull_offer() is not none
  for _ in 0..2 {
    session.obey(:bring_back)
    before = copy session.garden.bed
    session.obey(:put_back)
    expect session.pull_offer() is none and session.garden.bed == before
  }
}

test "a plant that's refused can still go back once its neighbor has died, and is named if dead" {
  var session = session_with_poppy_pulled_up()
  use_tool(edit session, :sow(:barley), 310, 14)
  expect session.obey(:put_back) fails Refusal.plant_in_the_way
  while session.garden.bed.plants[0].is_alive() { session.advance(1.0, 1.0) }
  session.obey(:put_back)
  expect species_in(session) == ["poppy", "barley"]
  use_tool(edit session, :pull, 310, 200)
  expect session.pull_offer()?.notice == "You pulled up the dead barley."
}

test "a stone that's put back in the middle of a drag doesn't change the wall" {
  var session = empty_session()
  use_tool(edit session, :stone, 200, 600)
  session.garden.bed.bury_stone(Stone.new(vec2(600, 300), 150, 1))
  use_tool(edit session, :pull, 200, 600)
  use_tool(edit session, :stone, 600, 300)
  session.obey(:put_back)
  session.drag(vec2(645, 300))
  expect session.garden.bed.stones.size == 2
}
