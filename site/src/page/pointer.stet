// Turns the pointer's events on the canvas into orders, or into panning and zooming.
import shading { Vec2, vec2 }
import extra/gestures { Motion }
import extra/zoomable/zoom { Extent, Zoom }
import ./controls

const greatest_zoom = 8.0

// The pointer that's using a tool. Any others are ignored until it's lifted.
var working: Int? = none
var looking = gestures.Pointers()
pub var magnifier = Zoom()

pub fn press(event: PointerEvent) {
  if event.button != 0 or @working is not none { return }
  if controls.tool == :look {
    @looking.press(event)
  } else {
    @working = event.id
    controls.give(:press(controls.tool, place_of(event)))
  }
}

pub fn move(event: PointerEvent) {
  if @working == event.id { controls.give(:drag(place_of(event))) }
  if @looking.move(event) is some(motion) { follow(motion, event) }
}

pub fn lift(event: PointerEvent) {
  is_tap = @looking.lift(event)
  if is_tap { controls.give(:inspect(place_of(event))) }
  stop_working(event)
}

pub fn cancel(event: PointerEvent) {
  @looking.cancel(event)
  stop_working(event)
}

pub fn turn_wheel(event: PointerEvent) { follow(gestures.wheel(event, always_zooms: true), event) }

pub fn zoom_out() { @magnifier = Zoom() }

fn stop_working(event: PointerEvent) {
  if @working != event.id { return }
  @working = none
  controls.give(:release)
}

fn follow(motion: Motion, event: PointerEvent) {
  (across, down) = (Extent(event.width, event.width), Extent(event.height, event.height))
  @magnifier.follow(motion, across, down, greatest_zoom)
}

fn place_of(event: PointerEvent) -> Vec2 {
  vec2(F32(event.x / max(event.width, 1.0)), F32(event.y / max(event.height, 1.0)))
}
