// Turns the pointer's events on the canvas into orders, or into panning and zooming.
import shading { Vec2, vec2 }
import extra/gestures { Motion }
import extra/zoomable/zoom { Extent, Zoom }
import ./controls
import ./double_press

const greatest_zoom = 8.0

pub type Hand = pointer(id: Int) | keys

// The hand that's using a tool. Any others are ignored until it's lifted.
var working: Hand? = none
var looking = gestures.Pointers()
pub var magnifier = Zoom()

pub fn press(event: PointerEvent) {
  if event.button != 0 or @working is not none { return }
  if double_press.is_repeat(event) { return }
  if controls.tool == :look {
    @looking.press(event)
  } else {
    start_working(:pointer(event.id), place_of(event))
  }
}

pub fn move(event: PointerEvent) {
  work_toward(:pointer(event.id), place_of(event))
  if @looking.move(event) is some(motion) { follow(motion, event.width, event.height) }
}

pub fn lift(event: PointerEvent) {
  is_tap = @looking.lift(event)
  if is_tap { controls.give(:inspect(place_of(event))) }
  stop_working(:pointer(event.id))
}

pub fn cancel(event: PointerEvent) {
  @looking.cancel(event)
  stop_working(:pointer(event.id))
}

pub fn turn_wheel(event: PointerEvent) {
  follow(gestures.wheel(event, always_zooms: true), event.width, event.height)
}

pub fn zoom_out() { @magnifier = Zoom() }

pub fn start_working(hand: Hand, place: Vec2) {
  if @working is not none { return }
  @working = hand
  controls.give(:press(controls.tool, place))
}

pub fn work_toward(hand: Hand, place: Vec2) {
  if @working == hand { controls.give(:drag(place)) }
}

pub fn stop_working(hand: Hand) {
  if @working != hand { return }
  @working = none
  controls.give(:release)
}

// Ends whatever a hand is in the middle of, though it's still down.
pub fn let_go() {
  if @working is some(hand) { stop_working(hand) }
  @looking = gestures.Pointers()
}

pub fn follow(motion: Motion, width: F64, height: F64) {
  @magnifier.follow(motion, Extent(width, width), Extent(height, height), greatest_zoom)
}

fn place_of(event: PointerEvent) -> Vec2 {
  vec2(F32(event.x / max(event.width, 1.0)), F32(event.y / max(event.height, 1.0)))
}
