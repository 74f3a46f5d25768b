// What a gardener can do to the bed with the pointer.
import shading { Vec2, random, vec2 }
import ./garden { Garden }
import ./rules/bed { Bed, Refusal }
import ./rules/plant { Plant }
import ./rules/point { Point }
import ./rules/soil
import ./rules/species { Species }
import ./rules/stone { Stone }
import ./rules/supplies { Supply }
import ./scene/shoot
import ./scene/survey
import ./weather { Weather }

pub type Tool = sow(Species) | bury(Supply) | stone | pull | look

const patch_radius: F32 = 85

// A drag leaves a patch or a stone each time that it has gone this far. A stone reaches over half
// as far in every direction, unless roots have made it shrink.
const dab_spacing: F32 = 34

// A press can miss a plant by this much, and still pick it.
const reach: F32 = 30

// One use of a tool, from the press to the release. `last` is where it last left something, or
// found a stone. The bed's stones from `first_own` on are those that it has laid since it last
// found one.
pub type Stroke { tool: Tool, last: Vec2, first_own: Size }

// Fails with the bed's refusal if there's no room for the seed or the stone.
pub fn Stroke.begin(edit garden: Garden, tool: Tool, at: Vec2) -> Stroke {
  // A press on a stone lays nothing, and isn't refused.
  claim if tool == :stone and (old garden.bed.stones).any(stone => stone.covers(Point.near(at))) {
    succeeds and garden.bed.stones == old garden.bed.stones
  }

  (place, first_own) = (underground(garden.bed, tool, at), garden.bed.stones.size)
  match tool {
    :sow(species) => garden.bed.sow(species, at.x)
    :bury(supply) => garden.bed.soil.bury(supply, place, patch_radius, 600_000)
    :stone => if not is_on_stone(garden.bed, at) and not is_on_stone(garden.bed, place) {
      fit_stone(edit garden.bed, place)
    }
    :pull => pull_up(edit garden, at)
    :look => {}
  }

  Stroke { tool, last: place, first_own }
}

// Fails if a wall needs more stones than the bed can hold.
pub fn Stroke.drag(edit self, edit bed: Bed, to: Vec2) {
  goal = underground(bed, @tool, to)
  while (goal - @last).length() >= dab_spacing or @is_wall_short_of(bed, goal) {
    (from, way) = (@last, goal - @last)
    @last = if way.length() <= dab_spacing {
      goal
    } else {
      @last + way.normalize_or_zero() * dab_spacing
    }

    if @tool is :bury(supply) { bed.soil.bury(supply, @last, patch_radius * 0.8, 380_000) }
    if @tool is :stone { @build(edit bed, from) }
  }
}

// A stone that's put back during the stroke goes in before the stroke's own.
pub fn Stroke.allow_for_older_stone(edit self) { @first_own += 1 }

// A wall goes right up to the pointer, or roots would get between its end and whatever it's been
// dragged to.
fn Stroke.is_wall_short_of(self, bed: Bed, goal: Vec2) -> Bool {
  if @tool != :stone { return false }

  // Its end is a stone that was laid just here, or else the oldest one here. Neither changes as
  // stones are added, so a stroke that's made again stops at the same places.
  here = Point.near(@last)
  end = bed.stones.first_where(stone => stone.center == here)
    else bed.stones.first_where(stone => stone.covers(here))
    else return false
  not end.covers(Point.near(goal))
}

// Takes the wall on to `last`. It just has a gap wherever roots cross it.
fn Stroke.build(edit self, edit bed: Bed, from: Vec2) {
  has_found_stone = @has_found_stone(bed, from)
  if not has_found_stone {
    fit_stone(edit bed, @last) catch :roots_in_the_way { return }
  }

  close_gap(edit bed, from, @last)
  if has_found_stone { @first_own = bed.stones.size }
}

// A wall's stones overlap, so those that it has just laid and is leaving behind don't count.
fn Stroke.has_found_stone(self, bed: Bed, from: Vec2) -> Bool {
  any index, stone in bed.stones {
    center = stone.center.mm()
    is_left_behind = index >= @first_own and (@last - center).length() > (from - center).length()
    stone.covers(Point.near(@last)) and not is_left_behind
  }
}

// A stone that was there already may not reach as far as a new one would have, and then one more
// closes the gap. One that new stones would leave too is the roots' doing, and stays.
fn close_gap(edit bed: Bed, from: Vec2, to: Vec2) {
  gap = gap_in(bed.stones, from, to) else return
  if gap_in([from, to].filter_map(at => stone_to_fit(bed, at)), from, to) is not none { return }
  filler = stone_to_fit(bed, gap) else return
  if gap_in(bed.stones + [filler], from, to) is none { bed.bury_stone(filler) }
}

// The middle of what the stones leave open of a short line, or none if they cover it all. They have
// no dents, so one that covers both ends of a piece covers all of it. Any other piece is halved,
// until it's as short as the rules can measure.
fn gap_in(stones: [Stone], from: Vec2, to: Vec2) -> Vec2? {
  near = stones.filter(stone => not stone.is_clear_of(Point.near(from), Point.near(to)))
  var pieces: List<(Vec2, Vec2)> = [(from, to)], open = List<Vec2>()
  while pieces.pop() is some((start, end)) {
    if near.any(stone => stone.covers(Point.near(start)) and stone.covers(Point.near(end))) {
      continue
    }

    middle = start.mix(end, 0.5)
    if (end - start).length() > point.to_mm(1) {
      pieces.extend([(middle, end), (start, middle)])
    } else {
      open.push(middle)
    }
  }

  (try open.first()).mix(try open.last(), 0.5)
}

// A patch goes on filling for as long as the pointer is held on it.
pub fn Stroke.hold(self, edit bed: Bed, seconds: F64) {
  :bury(supply) = @tool else return
  bed.soil.bury(
    supply,
    @last,
    patch_radius * 1.3,
    (seconds * 500_000.0).to_int_clamped(0, soil.saturated),
  )
}

// The nearest place that's in the soil. A patch goes a little way in, but a stone can lie right on
// the surface, so that roots can't climb over a wall.
fn underground(bed: Bed, tool: Tool, at: Vec2) -> Vec2 {
  top: F32 = if tool == :stone { 0 } else { 20 }
  vec2(at.x.clamp(0, bed.soil.width()), at.y.clamp(top, soil.depth))
}

fn is_on_stone(bed: Bed, at: Vec2) -> Bool { bed.stones.any(stone => stone.covers(Point.near(at))) }

// The stone for a place, in each of its sizes from the largest down.
fn sizes_for(at: Vec2) -> List<Stone> {
  shape = u16.wrap(Point.near(at).x * 31 + Point.near(at).y)
  var radius = 38 + random(shape) * 16, sizes = List<Stone>()
  loop {
    sizes.push(Stone.new(at, radius, shape))
    if radius < 12 { return sizes }
    radius *= 0.75
  }
}

// Buries a large stone, or a smaller one if that's all that fits between the roots.
fn fit_stone(edit bed: Bed, at: Vec2) {
  for stone in sizes_for(at) {
    bed.bury_stone(stone) catch :roots_in_the_way { continue }
    return
  }

  fail Refusal.roots_in_the_way
}

fn stone_to_fit(bed: Bed, at: Vec2) -> Stone? {
  sizes_for(at).first_where(stone => not bed.would_cut_a_root(stone))
}

fn pull_up(edit garden: Garden, at: Vec2) {
  if garden.bed.lift_stone(at) { return }
  if plant_near(garden, at) is some(index) { garden.bed.pull_plant(index) }
}

// The index of the plant whose shoot or roots are drawn nearest, unless none is close.
pub fn plant_near(garden: Garden, at: Vec2) -> Size? {
  distances = garden.bed.plants.map(plant => distance_to(plant, garden.weather(), at))
  nearest = try distances.min()
  if nearest < reach { distances.find(nearest) } else { none }
}

fn distance_to(plant: Plant, weather: Weather, at: Vec2) -> F32 {
  var nearest = reach
  for part in shoot.parts(plant, weather) { nearest = min(nearest, part.distance_to(at)) }
  for strand in survey.strands(plant) { nearest = min(nearest, strand.distance_to(at)) }
  nearest
}
