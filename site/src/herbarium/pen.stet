// Draws a sheet on a canvas. The paper shows through from behind.
import browser
import math { tau }
import shading { Camera2d, Vec2, vec2 }
import ../rules/diary { State }
import ../rules/point { Point, ticks_per_mm }
import ../rules/sheet { Sheet }
import ./inking { Mark, ink_of, place_on }

const pencil = "#7d6d58"

// Roots are drawn with this many widths of nib, so that thousands can share a stroke.
const nibs = 12

// No line is thinner than `finest`, which is in the canvas's own pixels.
pub fn draw(canvas: HTMLCanvasElement, sheet: Sheet, age: Size, camera: Camera2d, finest: F64) {
  pen = canvas.get_context("2d") else return
  scale = F64(canvas.height) / F64(camera.size.y)
  pen.reset()
  pen.scale(scale, scale)
  pen.translate(F64(-camera.top_left.x), F64(-camera.top_left.y))
  hairline = finest / scale
  pen.line_width = hairline
  pen.line_cap = :round
  pen.stroke_style = pencil
  draw_surface(pen, camera, hairline)
  draw_stones(pen, sheet)
  draw_roots(pen, sheet, inking.marks_at(sheet, age), camera, hairline)
  draw_seed(pen, place_on(sheet, sheet.roots.seed), max(2.5, hairline * 2.5))
}

fn draw_surface(pen: CanvasRenderingContext2D, camera: Camera2d, hairline: F64) {
  pen.set_line_dash([hairline, hairline * 5.0])
  pen.begin_path()
  pen.move_to(F64(camera.top_left.x), 0)
  pen.line_to(F64(camera.top_left.x + camera.size.x), 0)
  pen.stroke()
  pen.set_line_dash([])
}

fn draw_stones(pen: CanvasRenderingContext2D, sheet: Sheet) {
  pen.fill_style = "#7d6d5820"
  for stone in sheet.stones {
    center = place_on(sheet, stone.center)
    pen.begin_path()
    for offset in inking.outline_of(stone) {
      pen.line_to(F64(center.x + offset.x), F64(center.y + offset.y))
    }

    pen.close_path()
    pen.fill()
    pen.stroke()
  }
}

// Thick roots go over thin ones, and otherwise early states over late.
fn draw_roots(
  pen: CanvasRenderingContext2D,
  sheet: Sheet,
  marks: [Mark],
  camera: Camera2d,
  hairline: F64,
) {
  // This allows for a segment's length and width.
  corner = camera.top_left + vec2(sheet.roots.seed.mm().x, 0)
  (low, high) = (Point.near(corner - 6), Point.near(corner + camera.size + 6))
  inks = State.all.size
  var strokes = List.filled(nibs * inks, List<Mark>())
  for mark in marks {
    if not (low.x < mark.to.x < high.x and low.y < mark.to.y < high.y) { continue }
    nib = (mark.load.ln() * 1.1).to_int_clamped(0, nibs - 1)
    strokes[nib * inks + Int(mark.state)].push(mark)
  }

  // There are too many roots to convert their places, so the pen works in theirs.
  pen.save()
  pen.scale(1.0 / ticks_per_mm, 1.0 / ticks_per_mm)
  pen.translate(-sheet.roots.seed.x, 0)
  for nib in 0..nibs {
    pen.line_width = max(0.16 * (1.28).powi(nib), hairline) * ticks_per_mm
    for state in reverse State.all {
      pen.stroke_style = ink_of(state)
      pen.begin_path()
      for mark in strokes[nib * inks + Int(state)] {
        pen.move_to(F64(mark.from.x), F64(mark.from.y))
        pen.line_to(F64(mark.to.x), F64(mark.to.y))
      }

      pen.stroke()
    }
  }

  pen.restore()
}

fn draw_seed(pen: CanvasRenderingContext2D, at: Vec2, radius: F64) {
  pen.fill_style = "#6b4423"
  pen.begin_path()
  pen.ellipse(F64(at.x), F64(at.y), radius, radius * 1.4, 0.3, 0, tau)
  pen.fill()
}
