// The loop that moves the garden on and draws it.
import browser
import graphics
import shading { Camera2d, Vec2, vec2 }
import widgets/toasts
import ../herbarium/cabinet
import ../scene/scene { Scene }
import ./controls
import ./gpu_watch
import ./offers
import ./pointer
import ./report { Report }
import ./session { Session, explain }

var screen: HTMLCanvasElement? = none

// These are brought up to date on each frame, for the views.
pub var reports: List<Report> = []
pub var followed: Int? = none
pub var seen = Camera2d { top_left: vec2(0, 0), size: vec2(1, 1) }
pub var size = vec2(1, 1)  // The canvas's, in the page's pixels.

pub fn draw_on(canvas: HTMLCanvasElement) { @screen = canvas }

// The garden outlives a lost GPU, and only its scene is made again.
task play {
  run while (gpu_watch.has_gpu == true or gpu_watch.losses > 0) and @screen is some(canvas)

  var session = Session.wild(fit_to_display(canvas))
  var scene: Scene? = none, losses_seen = gpu_watch.losses
  var last_frame = await Window.next_frame()
  loop {
    now = await Window.next_frame()

    // The offer of a pull goes by the clock, even while the tab is hidden.
    if not controls.shows_herbarium { session.run_down_pull_offer((now - last_frame) / 1000.0) }
    offers.update(session)

    // A hidden tab gets no frames, so the gap is limited.
    seconds = min(now - last_frame, 100.0) / 1000.0
    last_frame = now
    if losses_seen != gpu_watch.losses { (scene, losses_seen) = (none, gpu_watch.losses) }

    // With no picture to go by, the gardener was pressing blindly.
    if scene is none { controls.cancel_orders() }
    if gpu_watch.has_gpu != true { continue }

    session.aim(fit_to_display(canvas), pointer.magnifier)
    for order in controls.take_orders() {
      session.obey(order) catch refusal { toasts.show(explain(refusal, order), duration: 3s) }
      offers.update(session)
      file_sheets(edit session)
      if order is :make_sheet(id) { make_sheet(session, id) }
      if order is :wild_bed | :empty_bed | :bring_back {
        scene = none
        pointer.zoom_out()
      }
    }

    if controls.shows_herbarium {
      announce_sheet.stop()  // It would lie over the sheets.
      continue
    }

    session.advance(seconds, controls.speed)
    file_sheets(edit session)
    @reports = session.garden.bed.plants.map(Report.of)
    (@followed, @seen) = (session.followed, session.camera())
    @size = vec2(F32(canvas.client_width), F32(canvas.client_height))
    if scene is none { scene = Scene(session.garden) }
    if edit scene is some(current) {
      current.update(session.garden)
      current.draw(canvas, session.garden, @seen, @followed)
    }
  }
}

// The bed's first picture doesn't wait for these. Reading them any sooner also makes the dice in a
// page test vary from run to run.
task read_kept_sheets {
  await until gpu_watch.has_gpu == false or not @reports.is_empty()
  cabinet.run(:read_files)
}

fn file_sheets(edit session: Session) {
  for sheet in take session.take_sheets() { cabinet.file(sheet) }
}

fn make_sheet(session: Session, id: Int) {
  if session.sheet_of(id) is some(sheet) {
    cabinet.file(sheet)
    announce_sheet()
  } else {
    toasts.show("It has no root to put on a sheet.", duration: 3s)
  }
}

action announce_sheet() {
  restart if running

  if await toasts.show_with_button("The sheet is in the herbarium.", "Open it", duration: 4s) {
    controls.run(:herbarium)
  }
}

// Returns the canvas's new size.
fn fit_to_display(canvas: HTMLCanvasElement) -> Vec2 {
  graphics.resize_to_display(canvas)
  vec2(F32(max(canvas.width, 1)), F32(max(canvas.height, 1)))
}
