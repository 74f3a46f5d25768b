// What a press picks, and pulling that up.
import shading { Vec2 }
import ../garden { Garden }
import ../rules/plant { Plant }
import ../scene/shoot
import ../scene/survey
import ../weather { Weather }

// A press can miss a plant by this much, and still pick it.
const reach: F32 = 30

pub fn pull_up(edit garden: Garden, at: Vec2) {
  if garden.bed.lift_stone(at) { return }
  if plant_near(garden, at) is some(index) { garden.bed.pull_plant(index) }
}

// The index of the plant whose shoot or roots are drawn nearest, unless none is close.
pub fn plant_near(garden: Garden, at: Vec2) -> Size? {
  distances = garden.bed.plants.map(plant => distance_to(plant, garden.weather(), at))
  nearest = try distances.min()
  if nearest < reach { distances.find(nearest) } else { none }
}

fn distance_to(plant: Plant, weather: Weather, at: Vec2) -> F32 {
  var nearest = reach
  for part in shoot.parts(plant, weather) { nearest = min(nearest, part.distance_to(at)) }
  for strand in survey.strands(plant) { nearest = min(nearest, strand.distance_to(at)) }
  nearest
}
