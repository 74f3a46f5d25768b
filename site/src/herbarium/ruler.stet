// The ruler down a sheet's side, which measures from the surface.
import shading { Camera2d }

// `y` is in pixels. A long tick has a number of centimeters.
pub data Tick { key mm: Int, y: F64, cm: Int? }

// How many millimeters there are between ticks and between numbers, for so many pixels to each.
fn spacing_for(scale: F32) -> (Int, Int) {
  if scale >= 3 { return (1, 10) }
  if scale >= 0.5 { return (10, 50) }
  if scale >= 0.1 { (50, 200) } else { (100, 500) }
}

pub fn ticks(camera: Camera2d, height: F32) -> List<Tick> {
  scale = height / camera.size.y
  (gap, numbered) = spacing_for(scale)
  top = camera.top_left.y.ceil().to_int_clamped(0, 100_000)
  bottom = (camera.top_left.y + camera.size.y).to_int_clamped(0, 100_000)
  var all = List<Tick>()
  for mm in top..=bottom {
    if mm % gap != 0 { continue }
    y = F64((F32(mm) - camera.top_left.y) * scale)
    all.push(Tick { mm, y, cm: if mm % numbered == 0 { mm / 10 } else { none } })
  }

  all
}
