// Which part of the garden the canvas shows.
import shading { Camera2d, Vec2, vec2 }
import extra/zoomable/zoom { Zoom }
import ../rules/soil { Columns }

pub const sky_height: F32 = 300
pub const post_width: F32 = 12
const whole_height = sky_height + soil.depth

// The width of bed that best fills a canvas of this size.
pub fn columns_for(canvas: Vec2) -> Columns {
  ((whole_height * canvas.x / canvas.y - 2 * post_width) / soil.cell_mm).to_int_clamped(44, 260)
}

// Shows all of the bed. A canvas that's too tall for it gets more sky.
pub fn whole_bed(bed_width: F32, canvas: Vec2) -> Camera2d {
  size = canvas * max((bed_width + 2 * post_width) / canvas.x, whole_height / canvas.y)
  Camera2d { top_left: vec2((bed_width - size.x) / 2, soil.depth - size.y), size }
}

pub fn magnified(whole: Camera2d, by: Zoom) -> Camera2d {
  size = whole.size / F32(by.scale)
  Camera2d { top_left: whole.top_left + whole.size * vec2(F32(by.x), F32(by.y)) - size / 2, size }
}

expect columns_for(vec2(800, 500)) == 157

expect whole_bed(976, vec2(500, 500))
  == Camera2d { top_left: vec2(-12, -300), size: vec2(1000, 1000) }

expect whole_bed(976, vec2(250, 500)).top_left == vec2(-12, -1300)

expect magnified(whole_bed(976, vec2(500, 500)), Zoom(scale: 2.0, x: 0.75, y: 0.5))
  == Camera2d { top_left: vec2(488, -50), size: vec2(500, 500) }
