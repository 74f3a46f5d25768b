// Laying stones: one for a press, and a wall for a drag.
import shading { Vec2, random }
import ../rules/bed { Bed, Refusal }
import ../rules/point { Point }
import ../rules/stone { Stone }
import ./dabs

// A stone can lie right on the surface, so that roots can't climb over a wall.
const least_depth: F32 = 0

// `end` is where it last laid a stone, or found one. It has laid `own` since it last found one, and
// those are the last of the bed's stones, since one that's put back goes in before them.
pub type Wall { end: Vec2, own: Size = 0 }

// Fails with the bed's refusal if there's no room for the first stone.
pub fn Wall.begin(edit bed: Bed, at: Vec2) -> Wall {
  var wall = Wall { end: dabs.underground(bed, at, least_depth) }
  if not is_on_stone(bed, at) and not is_on_stone(bed, wall.end) { wall.lay_at_end(edit bed) }
  wall
}

fn is_on_stone(bed: Bed, at: Vec2) -> Bool { bed.stones.any(stone => stone.covers(Point.near(at))) }

// Fails if it needs more stones than the bed can hold.
pub fn Wall.drag(edit self, edit bed: Bed, to: Vec2) {
  goal = dabs.underground(bed, to, least_depth)
  while (goal - @end).length() >= dabs.spacing or @is_short_of(bed, goal) {
    @step_toward(edit bed, goal)
  }
}

// A wall goes right up to the pointer, or roots would get between its end and whatever it's been
// dragged to.
fn Wall.is_short_of(self, bed: Bed, goal: Vec2) -> Bool {
  // It ends in a stone that was laid just here, or else the oldest one here. Neither changes as
  // stones are added, so a stroke that's made again stops at the same places.
  here = Point.near(@end)
  last = bed.stones.first_where(stone => stone.center == here)
    else bed.stones.first_where(stone => stone.covers(here))
    else return false
  not last.covers(Point.near(goal))
}

// The wall just has a gap wherever roots cross it.
fn Wall.step_toward(edit self, edit bed: Bed, goal: Vec2) {
  from = @end
  @end = dabs.step(from, goal)
  has_found_stone = @has_found_stone(bed, from)
  if not has_found_stone {
    @lay_at_end(edit bed) catch :roots_in_the_way { return }
  }

  if filler_for(bed, from, @end) is some(filler) { @lay(edit bed, filler) }
  if has_found_stone { @own = 0 }
}

// A wall's stones overlap, so those that it has just laid and is leaving behind don't count.
fn Wall.has_found_stone(self, bed: Bed, from: Vec2) -> Bool {
  any index, stone in bed.stones {
    center = stone.center.mm()
    is_own = bed.stones.size - index <= @own
    is_left_behind = is_own and (@end - center).length() > (from - center).length()
    stone.covers(Point.near(@end)) and not is_left_behind
  }
}

// Lays a large stone, or a smaller one if that's all that fits between the roots.
fn Wall.lay_at_end(edit self, edit bed: Bed) {
  for stone in sizes_for(@end) {
    @lay(edit bed, stone) catch :roots_in_the_way { continue }
    return
  }

  fail Refusal.roots_in_the_way
}

fn Wall.lay(edit self, edit bed: Bed, stone: Stone) {
  bed.bury_stone(stone)
  @own += 1
}

// The stone for a place, in each of its sizes from the largest down.
fn sizes_for(at: Vec2) -> List<Stone> {
  shape = u16.wrap(Point.near(at).x * 31 + Point.near(at).y)
  var radius = 38 + random(shape) * 16, sizes = List<Stone>()
  loop {
    sizes.push(Stone.new(at, radius, shape))
    if radius < 12 { return sizes }
    radius *= 0.75
  }
}

// A stone that was there already may not reach as far as a new one would have, and then one more
// closes the gap. One that new stones would leave too is the roots' doing, and stays.
fn filler_for(bed: Bed, from: Vec2, to: Vec2) -> Stone? {
  gap = try gap_in(bed.stones, from, to)
  if gap_in([from, to].filter_map(at => stone_to_fit(bed, at)), from, to) is not none {
    return none
  }

  filler = try stone_to_fit(bed, gap)
  if gap_in(bed.stones + [filler], from, to) is none { filler } else { none }
}

fn stone_to_fit(bed: Bed, at: Vec2) -> Stone? {
  sizes_for(at).first_where(stone => not bed.would_cut_a_root(stone))
}

// The middle of what the stones leave open of a short line, or none if they cover it all. They have
// no dents, so one that covers both ends of a piece covers all of it. Any other piece is halved,
// until it's as short as the rules can measure.
fn gap_in(stones: [Stone], from: Vec2, to: Vec2) -> Vec2? {
  near = stones.filter(stone => not stone.is_clear_of(Point.near(from), Point.near(to)))
  var pieces: List<(Vec2, Vec2)> = [(from, to)], open = List<Vec2>()
  while pieces.pop() is some((start, end)) {
    if near.any(stone => stone.covers(Point.near(start)) and stone.covers(Point.near(end))) {
      continue
    }

    middle = start.mix(end, 0.5)
    if (end - start).length() > point.to_mm(1) {
      pieces.extend([(middle, end), (start, middle)])
    } else {
      open.push(middle)
    }
  }

  (try open.first()).mix(try open.last(), 0.5)
}
