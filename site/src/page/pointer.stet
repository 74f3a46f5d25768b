// Turns the pointer's events on the canvas into orders.
import shading { Vec2, vec2 }
import ./controls

// The pointer that's using a tool. Any others are ignored until it's lifted.
var working: Int? = none

pub fn press(event: PointerEvent) {
  if event.button != 0 or @working is not none { return }
  @working = event.id
  controls.give(:press(controls.tool, place_of(event)))
}

pub fn move(event: PointerEvent) {
  if @working == event.id { controls.give(:drag(place_of(event))) }
}

pub fn lift(event: PointerEvent) {
  if @working != event.id { return }
  @working = none
  controls.give(:release)
}

fn place_of(event: PointerEvent) -> Vec2 {
  vec2(F32(event.x / max(event.width, 1.0)), F32(event.y / max(event.height, 1.0)))
}
