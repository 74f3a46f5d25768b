// The loop that moves the garden on and draws it.
import browser
import gpu
import graphics
import shading { Camera2d, Vec2, vec2 }
import widgets/toasts
import ../herbarium/cabinet
import ../scene/scene { Scene }
import ./controls
import ./pointer
import ./report { Report }
import ./session { Aside, Offer, Session, explain }

var screen: HTMLCanvasElement? = none
pub var has_gpu: Bool? = none

// These are brought up to date on each frame, for the views.
pub var reports: List<Report> = []
pub var followed: Int? = none
pub var seen = Camera2d { top_left: vec2(0, 0), size: vec2(1, 1) }
pub var size = vec2(1, 1)  // The canvas's, in the page's pixels.

pub fn draw_on(canvas: HTMLCanvasElement) { @screen = canvas }

// A browser may take its GPU away, as after a long sleep, and then have none for a while. That can
// all happen between two frames of a hidden tab, so the losses are counted.
var gpus_lost = 0

task find_gpu {
  loop {
    @has_gpu = await gpu.start()
    if @has_gpu == true {
      @offer_waits_for_gpu = false
      await gpu.lost()
      @has_gpu = none
      @gpus_lost += 1
    }

    await sleep(2s)
  }
}

// The garden outlives a lost GPU, and only its scene is made again.
task play {
  run while (@has_gpu == true or @gpus_lost > 0) and @screen is some(canvas)

  var session = Session.wild(fit_to_display(canvas))
  var scene: Scene? = none, losses_seen = @gpus_lost
  var last_frame = await Window.next_frame()
  loop {
    now = await Window.next_frame()

    // The offer goes by the clock, even while the tab is hidden.
    if not controls.shows_herbarium { session.run_down_offer((now - last_frame) / 1000.0) }
    @last_pull = session.offer()

    // A hidden tab gets no frames, so the gap is limited.
    seconds = min(now - last_frame, 100.0) / 1000.0
    last_frame = now
    if losses_seen != @gpus_lost { (scene, losses_seen) = (none, @gpus_lost) }

    // With no picture to go by, the gardener was pressing blindly.
    if scene is none { controls.cancel_orders() }
    if @has_gpu != true { continue }

    session.aim(fit_to_display(canvas), pointer.magnifier)
    for order in controls.take_orders() {
      session.obey(order) catch refusal { toasts.show(explain(refusal, order), duration: 3s) }
      @last_pull = session.offer()
      file_sheets(edit session)
      if order is :make_sheet(id) { make_sheet(session, id) }
      if order is :wild_bed | :empty_bed | :bring_back {
        scene = none
        pointer.zoom_out()
        offer_bed(session.aside())
      }
    }

    if controls.shows_herbarium {
      announce_sheet.stop()  // It would lie over the sheets.
      continue
    }

    session.advance(seconds, controls.speed)
    file_sheets(edit session)
    @reports = session.garden.bed.plants.map(Report.of)
    (@followed, @seen) = (session.followed, session.camera())
    @size = vec2(F32(canvas.client_width), F32(canvas.client_height))
    if scene is none { scene = Scene(session.garden) }
    if edit scene is some(current) {
      current.update(session.garden)
      current.draw(canvas, session.garden, @seen, @followed)
    }
  }
}

// The bed's first picture doesn't wait for these. Reading them any sooner also makes the dice in a
// page test vary from run to run.
task read_kept_sheets {
  await until @has_gpu == false or not @reports.is_empty()
  cabinet.run(:read_files)
}

fn file_sheets(edit session: Session) {
  for sheet in take session.take_sheets() { cabinet.file(sheet) }
}

fn make_sheet(session: Session, id: Int) {
  if session.sheet_of(id) is some(sheet) {
    cabinet.file(sheet)
    announce_sheet()
  } else {
    toasts.show("It has no root to put on a sheet.", duration: 3s)
  }
}

action announce_sheet() {
  restart if running

  if await toasts.show_with_button("The sheet is in the herbarium.", "Open it", duration: 4s) {
    controls.run(:herbarium)
  }
}

var offered_bed: Aside? = none
var offers = 0

// If it's pressed while the GPU is lost, the offer lasts until that's back, and is made afresh.
var offer_waits_for_gpu = false

fn offer_bed(aside: Aside?) {
  @offered_bed = aside
  @offers += 1
}

// The offer waits with the bed, and is made afresh when the herbarium closes.
task offer_last_bed {
  run while @offered_bed is some(aside) and not controls.shows_herbarium
  restart on @offers, @offer_waits_for_gpu

  // Pressing the button takes the toast away, so it's shown again if the order is dropped.
  duration = if @offer_waits_for_gpu { 0s } else { 20s }
  while await toasts.show_with_button(aside.notice, "Bring it back", duration: duration) {
    controls.give(:bring_back)
    await until not controls.is_bringing_back
    @offer_waits_for_gpu = @has_gpu != true
  }

  @offered_bed = none
}

var last_pull: Offer? = none

// The session times this offer, since a toast would stay for as long as the pointer was on it.
task offer_last_pull {
  run while @last_pull is some(offer) and not controls.shows_herbarium
  restart on @last_pull

  // Pressing the button takes the toast away, so it's shown again if the thing stays out.
  while await toasts.show_with_button("You pulled up {offer.name}.", "Put it back", duration: 0s) {
    controls.run(:put_back)
    await until not controls.is_putting_back
  }
}

// Returns the canvas's new size.
fn fit_to_display(canvas: HTMLCanvasElement) -> Vec2 {
  graphics.resize_to_display(canvas)
  vec2(F32(max(canvas.width, 1)), F32(max(canvas.height, 1)))
}
