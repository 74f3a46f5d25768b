// A sheet's picture and its ruler, to zoom and pan. extra/zoomable's own view would enlarge the
// canvas's pixels, so this draws the roots afresh.
import browser
import shading { Vec2, vec2 }
import extra/gestures { Motion }
import extra/zoomable/buttons { Buttons }
import extra/zoomable/zoom { Extent, Zoom }
import ../page/double_press
import ../scene/camera
import ./collection { Specimen }
import ./inking { Bounds }
import ./pen
import ./ruler

// Zooming stops when the canvas's shorter side shows this many millimeters.
const closest: F32 = 20

pub view Plate(specimen: Specimen, age: Size, bounds: Bounds, edit magnifier: Zoom) {
  var canvas: HTMLCanvasElement? = none
  var size = vec2(1, 1)
  var pointers = gestures.Pointers()
  live whole = bounds.whole_view(@size)
  live seen = camera.magnified(@whole, @magnifier)
  live greatest_zoom = F64(min(@whole.size.x, @whole.size.y) / closest)
  live shown_age = min(age, specimen.sheet.diary.last_age())

  fn watch(element: HTMLCanvasElement) {
    @canvas = element
    @size = size_of(element)
    ResizeObserver(_ => @size = size_of(element)).observe(element)
  }

  fn follow(motion: Motion) {
    (width, height) = (F64(@size.x), F64(@size.y))
    @magnifier.follow(motion, Extent(width, width), Extent(height, height), @greatest_zoom)
  }

  fn press(event: KeyEvent) {
    follow(gestures.key(event, F64(@size.x), F64(@size.y)) else return)
    event.prevent_default()
  }

  task draw {
    run while @canvas is some(surface)
    restart on @shown_age, @seen, @size

    ratio = window.device_pixel_ratio
    fit(surface, @size * F32(ratio))
    pen.draw(surface, specimen.sheet.value, @shown_age, @seen, max(ratio * 0.6, 1.0))
  }

  <div class="plate">
    <svg class="ruler" role="img" aria-label="A ruler in centimeters">
      for tick in ruler.ticks(@seen, @size.y) {
        <line x1={if tick.cm is none { 26 } else { 21 }} x2="30" y1={tick.y} y2={tick.y}/>
        if tick.cm is some(cm) { <text x="18" y={tick.y}>"{cm}"</text> }
      }
    </svg>
    <small aria-hidden="true">"cm"</small>
    <canvas
      role="application"
      tabindex="0"
      aria-label="The plant's roots. The arrows pan, and +, - and 0 zoom."
      on.mount={watch(element)}
      on.pointerdown={if not double_press.is_repeat(event) { @pointers.press(event) }}
      on.pointermove={if @pointers.move(event) is some(motion) { follow(motion) }}
      on.pointerup={@pointers.lift(event)}
      on.pointercancel={@pointers.cancel(event)}
      on.wheel.prevent={follow(gestures.wheel(event, always_zooms: true))}
      on.keydown={press(event)}
    ></canvas>
    <Buttons
      can_zoom_in={@magnifier.scale < @greatest_zoom}
      can_zoom_out={@magnifier.scale > 1.0}
      on.zoom={follow(Motion { x: F64(@size.x) / 2.0, y: F64(@size.y) / 2.0, scale: value })}
    />
  </div>
}

fn size_of(canvas: HTMLCanvasElement) -> Vec2 {
  vec2(F32(max(canvas.client_width, 1)), F32(max(canvas.client_height, 1)))
}

fn fit(canvas: HTMLCanvasElement, pixels: Vec2) {
  width = pixels.x.round().to_int_clamped(1, 16_384)
  height = pixels.y.round().to_int_clamped(1, 16_384)
  if canvas.width != width { canvas.width = width }
  if canvas.height != height { canvas.height = height }
}
