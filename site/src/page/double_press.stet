// Makes a double press count once. If a press takes away a button, or closes a dialog from beside
// it, a second one in that place does nothing to what was behind. Stet sees to that only for a
// double click that lands on another control.
//
// The page's <main> calls `watch`, `press` and `lift`. Beyond that, a canvas asks `is_repeat`
// before it acts on a press, and a dialog is drawn by this file's `Dialog`.
import browser
import page { Rect }
import widgets/dialog

const double_press_ms = 500.0

// A press beside a dialog has no button to go by, so its place reaches this many pixels each way.
const beside_reach = 24.0

// `target` is a button or a dialog. The time is the event's own, since the press may hold the page
// up before the next is heard.
data Press { target: Element, place: Rect, time: F64 }

var recent: List<Press> = []

// The latest press is the last of `recent`, or a repeat of it that's being ignored, or neither.
type Latest = noted | ignored | other

var latest = Latest.other

// Whether a press should be ignored, as the second half of a double press.
pub fn is_repeat(event: PointerEvent) -> Bool {
  // The bed is behind every button, whatever has been pressed since.
  if target_of(event) is some(target) and target.matches(".bed canvas") {
    return @recent.any(first => first.is_repeated_by(event))
  }

  repeats_latest(event)
}

// Anything but the bed may have been brought there by a later press, and be just what's aimed at.
fn repeats_latest(event: PointerEvent) -> Bool {
  @latest != :other and @recent.last() is some(first) and first.is_repeated_by(event)
}

// A pointerdown doesn't leave a dialog, so <main> wouldn't hear it.
pub view Dialog(on.close, children: view(), ...dialog) {
  <dialog.Dialog on.pointerdown={press(event)} on.close={on.close()} ...>children()</dialog.Dialog>
}

// These listeners hear each event before any element does. An ignored press has no click, however
// long it's held, and a click that a key makes has a `detail` of 0.
pub fn watch() {
  window.on_pointerdown(_ => if @latest == :ignored { @latest = :noted }, capture: true)
  window.on_click(
    click => if @latest == :ignored and click.detail > 0 { click.stop_propagation() },
    capture: true,
  )
}

pub fn press(event: PointerEvent) {
  if not repeats_latest(event) { return }
  @latest = :ignored
  event.prevent_default()  // Or it would move the focus, or a slider.
}

pub fn lift(event: PointerEvent) {
  if @latest == :ignored { return }
  @latest = :other
  pressed = Press.of(event) else return
  @recent.retain(earlier => earlier.is_just_before(event))
  @recent.push(pressed)
  @latest = :noted
}

fn target_of(event: PointerEvent) -> Element? { browser.event_of(event.handle)?.target_element }

fn Press.of(event: PointerEvent) -> Press? {
  target = try target_of(event)
  if target.matches("dialog") {
    (x, y) = (event.client_x - beside_reach, event.client_y - beside_reach)
    place = Rect { x, y, width: 2.0 * beside_reach, height: 2.0 * beside_reach }
    return Press { target, place, time: event.time_stamp }
  }

  button = try target.closest("button")
  box = button.get_bounding_client_rect()
  place = Rect { x: box.x, y: box.y, width: box.width, height: box.height }
  Press { target: button, place, time: event.time_stamp }
}

fn Press.is_just_before(self, event: PointerEvent) -> Bool {
  event.time_stamp - @time <= double_press_ms
}

fn Press.is_repeated_by(self, event: PointerEvent) -> Bool {
  @is_just_before(event)
    and 0.0 <= event.client_x - @place.x <= @place.width
    and 0.0 <= event.client_y - @place.y <= @place.height
    and not @target.check_visibility()
}
