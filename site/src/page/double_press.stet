// When a press takes its button away, a second one in that place does nothing to what was behind
// it. Stet sees to that only for a double click that lands on another control.
import browser
import page { Rect }

const double_press_ms = 500.0

// What's beside a dialog counts as a button that closes it, and reaches this many pixels each way
// from the press.
const beside_reach = 24.0

// The time is the event's own, since the press may hold the page up before the next is heard.
data Press { button: Element, place: Rect, time: F64 }

var recent: List<Press> = []

// The last of those, unless something else has been pressed since.
var latest: Press? = none

// Whether the latest press is being ignored. Its click is too, however long it's held.
var is_ignoring = false

// A canvas hears a press before the page does, so it has to ask one of these itself. The bed is
// behind every button, whatever has been pressed since.
pub fn is_meant_for_button(event: PointerEvent) -> Bool {
  @recent.any(press => press.is_repeated_by(event))
}

// Anything else may have been brought there by a later press, and be just what's aimed at.
pub fn is_second_half(event: PointerEvent) -> Bool {
  @latest is some(press) and press.is_repeated_by(event)
}

// The page calls this, and so does each dialog, since a pointerdown doesn't leave one.
pub fn press(event: PointerEvent) {
  @is_ignoring = is_second_half(event)
  if @is_ignoring { event.prevent_default() }  // Or it would move the focus, or a slider.
}

pub fn lift(event: PointerEvent) {
  if @is_ignoring { return }
  @latest = none
  pressed = Press.of(event) else return
  @recent.retain(press => press.is_just_before(event))
  @recent.push(pressed)
  @latest = @recent.last()
}

// These hear each event before any element does. A click that a key makes has a `detail` of 0.
pub fn stop_ignored_clicks() {
  window.on_pointerdown(_ => @is_ignoring = false, capture: true)
  window.on_click(
    click => if @is_ignoring and click.detail > 0 { click.stop_propagation() },
    capture: true,
  )
}

fn Press.of(event: PointerEvent) -> Press? {
  target = try browser.event_of(event.handle)?.target_element
  if target.matches("dialog") {
    (x, y) = (event.client_x - beside_reach, event.client_y - beside_reach)
    place = Rect { x, y, width: 2.0 * beside_reach, height: 2.0 * beside_reach }
    return Press { button: target, place, time: event.time_stamp }
  }

  button = try target.closest("button")
  box = button.get_bounding_client_rect()
  place = Rect { x: box.x, y: box.y, width: box.width, height: box.height }
  Press { button, place, time: event.time_stamp }
}

fn Press.is_just_before(self, event: PointerEvent) -> Bool {
  event.time_stamp - @time <= double_press_ms
}

fn Press.is_repeated_by(self, event: PointerEvent) -> Bool {
  @is_just_before(event)
    and 0.0 <= event.client_x - @place.x <= @place.width
    and 0.0 <= event.client_y - @place.y <= @place.height
    and not @button.check_visibility()
}
