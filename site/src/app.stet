// The page.
import browser
import gpu
import graphics
import random
import shading { vec2 }
import ./layout
import ./scene/camera
import ./scene/scene

var screen: HTMLCanvasElement? = none
var has_gpu: Bool? = none

// A browser may take its GPU away, as after a long sleep, and then have none for a while.
task find_gpu {
  loop {
    @has_gpu = await gpu.start()
    if @has_gpu == true {
      await gpu.lost()
      @has_gpu = none
    }

    await sleep(2s)
  }
}

task play {
  run while @has_gpu == true and @screen is some(canvas)

  graphics.resize_to_display(canvas)
  var rng = random.new(1)
  bed = layout.wild_bed(camera.columns_for(vec2(F32(canvas.width), F32(canvas.height))), edit rng)
  loop {
    _ = await Window.next_frame()
    graphics.resize_to_display(canvas)
    scene.draw(
      canvas,
      bed,
      camera.whole_bed(bed.soil.width(), vec2(F32(canvas.width), F32(canvas.height))),
    )
  }
}

view Page() {
  <main>
    <canvas
      role="img"
      aria-label="A slice of soil behind glass."
      on.mount={@screen = element}
    ></canvas>
    if @has_gpu == false { <p>"This page needs WebGPU."</p> }
  </main>
}
