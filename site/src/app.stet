// The page.
import browser
import gpu
import graphics
import shading { vec2 }
import ./garden { Garden, steps_a_second }
import ./scene/camera
import ./scene/scene { Scene }

var screen: HTMLCanvasElement? = none
var has_gpu: Bool? = none

// A browser may take its GPU away, as after a long sleep, and then have none for a while.
task find_gpu {
  loop {
    @has_gpu = await gpu.start()
    if @has_gpu == true {
      await gpu.lost()
      @has_gpu = none
    }

    await sleep(2s)
  }
}

task play {
  run while @has_gpu == true and @screen is some(canvas)

  graphics.resize_to_display(canvas)
  var garden = Garden.wild(camera.columns_for(size_of(canvas)), Random.below(1_000_000))
  var scene = Scene(garden)
  var last_frame = await Window.next_frame(), steps_due = 0.25
  loop {
    now = await Window.next_frame()

    // A hidden tab gets no frames, so the gap is limited.
    steps_due += min(now - last_frame, 100.0) / 1000.0 * steps_a_second
    last_frame = now
    while steps_due >= 1.0 {
      garden.step()
      steps_due -= 1.0
    }

    graphics.resize_to_display(canvas)
    scene.update(garden)
    scene.draw(canvas, garden, camera.whole_bed(garden.bed.soil.width(), size_of(canvas)))
  }
}

fn size_of(canvas: HTMLCanvasElement) -> shading.Vec2 {
  vec2(F32(canvas.width), F32(canvas.height))
}

view Page() {
  <main>
    <canvas
      role="img"
      aria-label="A slice of soil behind glass."
      on.mount={@screen = element}
    ></canvas>
    if @has_gpu == false { <p>"This page needs WebGPU."</p> }
  </main>
}
