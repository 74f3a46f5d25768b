// The herbarium, which covers the bed while it's open.
import browser
import icons { Icon }
import shading { vec2 }
import widgets/dialog
import ./cabinet
import ./collection { Specimen, most_kept, most_loose }
import ./inking
import ./pen
import ./study { Study }
import ./words

pub view Herbarium(on.close) {
  var opened: Text? = none
  live specimens = cabinet.held.newest_first()
  live studied = @specimens.first_where(specimen => @opened == specimen.id)

  fn put_away() {
    if @opened.take() is some(id) { Window.focus("card-{id}") }
  }

  <dialog.Dialog class="herbarium" aria-label="Herbarium" on.close={on.close()}>
    <header>
      <h2 class.sr-only={@studied is not none}>"Herbarium"</h2>
      if @studied is not none {
        <button class="ghost" autofocus on.click={put_away()}>
          <Icon name={icons.arrow_left}/>
          "All sheets"
        </button>
      }
      <button class="ghost" on.click={on.close()}><Icon name={icons.x}/>"Back to the bed"</button>
    </header>
    if @studied is some(specimen) { <Study key={specimen.id} specimen={specimen}/> }
    <div class="collection" tabindex="-1" hidden={@studied is not none}>
      <p>
        "Only the sheets that you keep outlast a reload, and you can keep {most_kept}. Loose ones "
        "don't, and only the {most_loose} newest stay."
      </p>
      if cabinet.trouble is some(notice) { <p class="alert warning">{notice}</p> }
      if @specimens.is_empty() {
        <p class="empty">
          "There are no sheets yet. A plant gets one when it dies or is pulled up alive, and "
          "“Make a sheet”, beside its figures, makes one at any time."
        </p>
      }
      <ul>
        for place, specimen in @specimens { <Card specimen={specimen} place={place} on.open={@opened = specimen.id}/> }
      </ul>
    </div>
  </dialog.Dialog>
}

// The cards take a frame each, since a large plant takes most of one.
fn draw_picture(canvas: HTMLCanvasElement, specimen: Specimen, place: Int) {
  for _ in 0..place { _ = await Window.next_frame() }
  camera = inking.bounds_of([specimen.sheet]).whole_view(vec2(F32(canvas.width), F32(canvas.height)))
  pen.draw(canvas, specimen.sheet.value, specimen.sheet.diary.last_age(), camera, 0.7)
}

view Card(specimen: Specimen, place: Int, on.open) {
  sheet = specimen.sheet.value
  is_kept = cabinet.held.is_kept(specimen.id)

  <li aria-label={words.name_of(sheet)}>
    <button class="paper plain" id="card-{specimen.id}" on.click={on.open()}>
      <canvas
        width="400"
        height="440"
        aria-hidden="true"
        on.mount={await draw_picture(element, specimen, place)}
      ></canvas>
      <b>{sheet.species.title}</b>
      " "
      <small>{words.ending(sheet)}</small>
    </button>
    <div class="actions">
      <button class="ghost small" aria-disabled={is_kept} on.click={cabinet.run(:keep(specimen))}>
        if is_kept { <Icon name={icons.check}/> "Kept" } else { "Keep" }
      </button>
      <button class="ghost small" on.click={cabinet.run(:discard(specimen))}>"Discard"</button>
    </div>
  </li>
}
