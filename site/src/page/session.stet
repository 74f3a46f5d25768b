// A garden that's being watched and worked in.
import shading { Camera2d, Vec2 }
import ../garden { Garden, steps_a_second }
import ../rules/bed { Refusal }
import ../scene/camera
import ../tools { Stroke }
import ./controls { Order }

// `steps_due` starts between whole numbers, so that jitter in the frames' times doesn't make a frame
// skip a step.
pub type Session { pub readonly garden: Garden, stroke: Stroke? = none, steps_due: F64 = 0.25 }

pub fn Session.new(canvas_size: Vec2) -> Session {
  Session { garden: Garden.wild(camera.columns_for(canvas_size), new_seed()) }
}

fn new_seed() -> Int { Random.below(1_000_000_000) }

pub fn Session.camera(self, canvas_size: Vec2) -> Camera2d {
  camera.whole_bed(@garden.bed.soil.width(), canvas_size)
}

pub fn Session.obey(edit self, order: Order, seen: Camera2d) {
  match order {
    :press(tool, uv) => @stroke = Stroke.begin(edit @garden.bed, tool, seen.top_left + uv * seen.size)
    :drag(uv) => if edit @stroke is some(stroke) { stroke.drag(edit @garden.bed, seen.top_left + uv * seen.size) }
    :release => @stroke = none
    :wild_bed => self = Session(seen.size)
    :empty_bed => self = Session { garden: Garden.empty(camera.columns_for(seen.size), new_seed()) }
  }
}

// The gardener's hand works in real time, whatever the garden's speed.
pub fn Session.advance(edit self, seconds: F64, speed: F64) {
  if @stroke is some(stroke) { stroke.hold(edit @garden.bed, seconds) }
  @steps_due += seconds * speed * steps_a_second
  while @steps_due >= 1.0 {
    @garden.step()
    @steps_due -= 1.0
  }
}

pub table explain(refusal: Refusal) -> Str {
  :too_many_plants => "The bed is full. Pull up a plant to make room."
  :plant_in_the_way => "That's too close to another plant."
  :stone_in_the_way => "A seed can't be sown in a stone."
  :too_many_stones => "The bed can't hold any more stones."
  :roots_in_the_way => "Roots are in the way. Try bare soil."
}
