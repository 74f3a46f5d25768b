// What a gardener can do to the bed with the pointer.
import shading { Vec2, random, vec2 }
import ./garden { Garden }
import ./rules/bed { Bed }
import ./rules/plant { Plant }
import ./rules/point { Point }
import ./rules/soil
import ./rules/species { Species }
import ./rules/stone { Stone }
import ./rules/supplies { Supply }
import ./scene/shoot
import ./scene/survey
import ./weather { Weather }

pub type Tool = sow(Species) | bury(Supply) | stone | pull | look

const patch_radius: F32 = 85

// A drag leaves a patch or a stone each time that it has gone this far.
const dab_spacing: F32 = 34

// A press can miss a plant by this much, and still pick it.
const reach: F32 = 30

// One use of a tool, from the press to the release. `last` is where it last left something.
pub type Stroke { tool: Tool, last: Vec2 }

// Fails with the bed's refusal if there's no room for the seed or the stone.
pub fn Stroke.begin(edit garden: Garden, tool: Tool, at: Vec2) -> Stroke {
  // A press on a stone lays nothing, and isn't refused.
  claim if tool == :stone and (old garden.bed.stones).any(stone => stone.covers(Point.near(at))) {
    succeeds and garden.bed.stones == old garden.bed.stones
  }

  place = underground(garden.bed, tool, at)
  match tool {
    :sow(species) => garden.bed.sow(species, at.x)
    :bury(supply) => garden.bed.soil.bury(supply, place, patch_radius, 600_000)
    :stone => fit_stone(edit garden.bed, place)
    :pull => pull_up(edit garden, at)
    :look => {}
  }

  Stroke { tool, last: place }
}

// Fails if a wall needs more stones than the bed can hold.
pub fn Stroke.drag(edit self, edit bed: Bed, to: Vec2) {
  goal = underground(bed, @tool, to)
  while (goal - @last).length() >= dab_spacing or @is_wall_short_of(bed, goal) {
    way = goal - @last
    @last = if way.length() <= dab_spacing {
      goal
    } else {
      @last + way.normalize_or_zero() * dab_spacing
    }

    if @tool is :bury(supply) { bed.soil.bury(supply, @last, patch_radius * 0.8, 380_000) }

    // A wall just has a gap wherever roots cross it.
    if @tool is :stone {
      fit_stone(edit bed, @last) catch :roots_in_the_way { continue }
    }
  }
}

// A wall goes right up to the pointer, or roots would get between its end and whatever it's been
// dragged to.
fn Stroke.is_wall_short_of(self, bed: Bed, goal: Vec2) -> Bool {
  end = bed.stones.last() else return false
  @tool == :stone and end.covers(Point.near(@last)) and not end.covers(Point.near(goal))
}

// A patch goes on filling for as long as the pointer is held on it.
pub fn Stroke.hold(self, edit bed: Bed, seconds: F64) {
  :bury(supply) = @tool else return
  bed.soil.bury(
    supply,
    @last,
    patch_radius * 1.3,
    (seconds * 500_000.0).to_int_clamped(0, soil.saturated),
  )
}

// The nearest place that's in the soil. A patch goes a little way in, but a stone can lie right on
// the surface, so that roots can't climb over a wall.
fn underground(bed: Bed, tool: Tool, at: Vec2) -> Vec2 {
  top: F32 = if tool == :stone { 0 } else { 20 }
  vec2(at.x.clamp(0, bed.soil.width()), at.y.clamp(top, soil.depth))
}

// Buries a large stone, or a smaller one if that's all that fits between the roots.
fn fit_stone(edit bed: Bed, at: Vec2) {
  shape = u16.wrap(Point.near(at).x * 31 + Point.near(at).y)
  var radius = 38 + random(shape) * 16
  loop {
    bed.bury_stone(Stone.new(at, radius, shape)) catch refusal {
      if radius < 12 { fail refusal }
      radius *= 0.75
      continue
    }

    return
  }
}

fn pull_up(edit garden: Garden, at: Vec2) {
  if garden.bed.lift_stone(at) { return }
  if plant_near(garden, at) is some(index) { garden.bed.uproot(index) }
}

// The index of the plant whose shoot or roots are drawn nearest, unless none is close.
pub fn plant_near(garden: Garden, at: Vec2) -> Size? {
  distances = garden.bed.plants.map(plant => distance_to(plant, garden.weather(), at))
  nearest = try distances.min()
  if nearest < reach { distances.find(nearest) } else { none }
}

fn distance_to(plant: Plant, weather: Weather, at: Vec2) -> F32 {
  var nearest = reach
  for part in shoot.parts(plant, weather) { nearest = min(nearest, part.distance_to(at)) }
  for strand in survey.strands(plant) { nearest = min(nearest, strand.distance_to(at)) }
  nearest
}
