// Draws the garden, from the back to the front.
import browser
import gpu
import graphics { Frame, RenderPass, Texture }
import shading { Camera2d, black }
import ../garden { Garden }
import ../rules/growth
import ./earth
import ./glass
import ./paint { coverage }
import ./pebbles { Pebble }
import ./root_picture { RootPicture }
import ./shoot
import ./sky { Sky }
import ./strand { Style }

// All that's kept on the GPU between frames. It can be made again from the garden at any time.
// `roots` has a picture for each plant's id.
pub type Scene { supplies: Texture, mapped_at: Int, roots: Map<Int, RootPicture> = Map() }

pub fn Scene.new(garden: Garden) -> Scene {
  Scene { supplies: earth.supply_map(garden.bed.soil), mapped_at: garden.soil_changes() }
}

pub fn Scene.update(edit self, garden: Garden) {
  if @mapped_at != garden.soil_changes() {
    (@supplies, @mapped_at) = (earth.supply_map(garden.bed.soil), garden.soil_changes())
  }

  @roots.retain((id, _) => garden.bed.plants.any(plant => plant.id == id))
  for plant in garden.bed.plants {
    if edit @roots.get(plant.id) is some(picture) {
      picture.update(plant)
    } else {
      @roots[plant.id] = RootPicture(plant)
    }
  }
}

// If a plant is `followed`, the others' roots are faint.
pub fn Scene.draw(
  self,
  canvas: HTMLCanvasElement,
  garden: Garden,
  camera: Camera2d,
  followed: Int?,
) {
  frame = Frame.new(canvas)
  pixel_size = camera.size.y / F32(frame.height)
  sky = Sky(garden.weather(), garden.bed.soil.width())
  frame.render_to_screen(black, (edit pass) => {
    pass.camera = camera
    @draw_backdrop(edit pass, garden, sky, pixel_size)
    @draw_roots(edit pass, garden, followed, pixel_size)
    draw_stones(edit pass, garden, pixel_size)
    draw_shoots(edit pass, garden, sky, pixel_size)
    draw_glass(edit pass, garden.bed.soil.width(), pixel_size)
  })
}

fn Scene.draw_backdrop(self, edit pass: RenderPass, garden: Garden, sky: Sky, pixel_size: F32) {
  (supplies, width) = (@supplies, garden.bed.soil.width())
  pass.fill(pixel => {
    at = pixel.position_2d()
    on_soil = coverage(earth.surface_at(at.x) - at.y, pixel_size)
    var color = black
    if on_soil < 1 { color += sky.color_at(at, pixel_size) * (1 - on_soil) }
    if on_soil > 0 {
      color += earth.color_at(at, supplies, width, pixel_size) * on_soil
    }

    color
  })
}

fn Scene.draw_roots(self, edit pass: RenderPass, garden: Garden, followed: Int?, pixel_size: F32) {
  for plant in garden.bed.plants {
    picture = @roots.get(plant.id) else continue
    age = F32(plant.age) + garden.progress_of(plant)
    emphasis: F32 = if followed is none or followed == plant.id { 1 } else { 0.09 }
    opacity = emphasis * (1 - growth.rot(plant))
    picture.draw(edit pass, Style { age, seed: plant.roots.seed.mm(), opacity, pixel_size })
  }
}

fn draw_stones(edit pass: RenderPass, garden: Garden, pixel_size: F32) {
  pass.draw_quads(
    gpu.Buffer.of(garden.bed.stones.map(Pebble.of)),
    :premultiplied,
    pebble => pebble.quad(),
    (pixel, pebble) => pebble.color_at(pixel.position_2d(), pixel_size),
  )
}

fn draw_shoots(edit pass: RenderPass, garden: Garden, sky: Sky, pixel_size: F32) {
  light = sky.light()
  pass.draw_quads(
    gpu.Buffer.of(garden.bed.plants.flat_map(plant => shoot.parts(plant, garden.weather()))),
    :alpha,
    part => part.quad(pixel_size),
    (pixel, part) => part.color_at(pixel.position_2d(), light, pixel_size),
  )
}

fn draw_glass(edit pass: RenderPass, bed_width: F32, pixel_size: F32) {
  pass.fill_with_alpha(
    :premultiplied,
    pixel => glass.color_at(pixel.position_2d(), bed_width, pixel_size),
  )
}
