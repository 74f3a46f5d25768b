// Draws the garden, from the back to the front.
import browser
import gpu
import graphics { Frame }
import shading { Camera2d, black, srgb }
import ../rules/bed { Bed }
import ./earth
import ./paint { coverage }
import ./pebbles { Pebble }

const sky_blue = srgb(0xbcdcec)

pub fn draw(canvas: HTMLCanvasElement, bed: Bed, camera: Camera2d) {
  frame = Frame.new(canvas)
  pixel_size = camera.size.y / F32(frame.height)
  (supplies, width) = (earth.supply_map(bed.soil), bed.soil.width())
  frame.render_to_screen(black, (edit pass) => {
    pass.camera = camera
    pass.fill(pixel => {
      at = pixel.position_2d()
      sky_blue.mix(
        earth.color_at(at, supplies, width, pixel_size),
        coverage(earth.surface_at(at.x) - at.y, pixel_size),
      )
    })

    pass.draw_quads(
      gpu.Buffer.of(bed.stones.map(Pebble.of)),
      :premultiplied,
      pebble => pebble.quad(),
      (pixel, pebble) => pebble.color_at(pixel.position_2d(), pixel_size),
    )
  })
}
