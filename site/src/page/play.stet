// The loop that moves the garden on and draws it.
import browser
import graphics
import shading { Camera2d, Vec2, vec2 }
import ../scene/scene { Scene }
import ./controls { Order }
import ./filing
import ./gpu_watch
import ./offers
import ./pointer
import ./refusals
import ./report { Report }
import ./session { Session }

var screen: HTMLCanvasElement? = none

// These are brought up to date on each frame, for the views.
pub var reports: List<Report> = []
pub var followed: Int? = none
pub var seen = Camera2d { top_left: vec2(0, 0), size: vec2(1, 1) }
pub var size = vec2(1, 1)  // The canvas's, in the page's pixels.

pub fn draw_on(canvas: HTMLCanvasElement) { @screen = canvas }

// The garden outlives a lost GPU, and only its scene is made again.
task play {
  run while (gpu_watch.has_gpu == true or gpu_watch.losses > 0) and @screen is some(canvas)

  var session = Session.wild(fit_to_display(canvas))
  var scene: Scene? = none, losses_seen = gpu_watch.losses
  var last_frame = await Window.next_frame()
  loop {
    now = await Window.next_frame()

    // The offer of a pull goes by the clock, even while the tab is hidden.
    if not controls.shows_herbarium { session.run_down_pull_offer((now - last_frame) / 1000.0) }
    offers.update(session)

    // A hidden tab gets no frames, so the gap is limited.
    seconds = min(now - last_frame, 100.0) / 1000.0
    last_frame = now
    if losses_seen != gpu_watch.losses { (scene, losses_seen) = (none, gpu_watch.losses) }

    // With no picture to go by, the gardener was pressing blindly.
    if scene is none { controls.cancel_orders() }
    if gpu_watch.has_gpu != true { continue }

    session.aim(fit_to_display(canvas), pointer.magnifier)
    for order in controls.take_orders() { carry_out(order, edit session, edit scene) }
    if controls.shows_herbarium {
      filing.withdraw_notice()  // It would lie over the sheets.
      continue
    }

    session.advance(seconds, controls.speed)
    filing.file_quietly(session.take_sheets())
    @reports = session.garden.bed.plants.map(Report.of)
    (@followed, @seen) = (session.followed, session.camera())
    @size = vec2(F32(canvas.client_width), F32(canvas.client_height))
    if scene is none { scene = Scene(session.garden) }
    if edit scene is some(current) {
      current.update(session.garden)
      current.draw(canvas, session.garden, @seen, @followed)
    }
  }
}

fn carry_out(order: Order, edit session: Session, edit scene: Scene?) {
  outcome = session.obey(order) catch refusal {
    refusals.tell(refusal, order)
    :done
  }

  offers.update(session)
  filing.file_quietly(session.take_sheets())
  match take outcome {
    :done => {}
    :made_sheet(sheet) => filing.file_with_notice(sheet)
    :changed_bed => {
      scene = none
      pointer.zoom_out()
    }
  }
}

// Returns the canvas's new size.
fn fit_to_display(canvas: HTMLCanvasElement) -> Vec2 {
  graphics.resize_to_display(canvas)
  vec2(F32(max(canvas.width, 1)), F32(max(canvas.height, 1)))
}
