// The herbarium, which covers the bed while it's open.
import browser
import icons { Icon }
import shading { vec2 }
import widgets/dialog
import ./cabinet
import ./collection { Specimen, most_kept, most_loose }
import ./inking
import ./pen
import ./words

pub view Herbarium(on.close) {
  live specimens = cabinet.held.newest_first()

  <dialog.Dialog class="herbarium" aria-label="Herbarium" on.close={on.close()}>
    <header>
      <h2>"Herbarium"</h2>
      <button class="ghost" on.click={on.close()}><Icon name={icons.x}/>"Back to the bed"</button>
    </header>
    <div class="collection" tabindex="-1">
      <p>
        "Only the sheets that you keep outlast a reload, and you can keep {most_kept}. Loose ones "
        "don't, and only the {most_loose} newest stay."
      </p>
      if cabinet.trouble is some(notice) { <p class="alert warning">{notice}</p> }
      if @specimens.is_empty() {
        <p class="empty">
          "There are no sheets yet. A plant gets one when it dies or is pulled up alive, and "
          "“Make a sheet”, beside its figures, makes one at any time."
        </p>
      }
      <ul>
        for place, specimen in @specimens { <Card specimen={specimen} place={place}/> }
      </ul>
    </div>
  </dialog.Dialog>
}

// The cards take a frame each, since a large plant takes most of one.
fn draw_picture(canvas: HTMLCanvasElement, specimen: Specimen, place: Int) {
  for _ in 0..place { _ = await Window.next_frame() }
  camera = inking.bounds_of([specimen.sheet]).whole_view(vec2(F32(canvas.width), F32(canvas.height)))
  pen.draw(canvas, specimen.sheet.value, specimen.sheet.diary.last_age(), camera, 0.7)
}

view Card(specimen: Specimen, place: Int) {
  sheet = specimen.sheet.value
  is_kept = cabinet.held.is_kept(specimen.id)

  <li aria-label={words.name_of(sheet)}>
    <div class="paper">
      <canvas
        width="400"
        height="440"
        aria-hidden="true"
        on.mount={await draw_picture(element, specimen, place)}
      ></canvas>
      <b>{sheet.species.title}</b>
      " "
      <small>{words.ending(sheet)}</small>
    </div>
    <div class="actions">
      <button class="ghost small" aria-disabled={is_kept} on.click={cabinet.run(:keep(specimen))}>
        if is_kept { <Icon name={icons.check}/> "Kept" } else { "Keep" }
      </button>
      <button class="ghost small" on.click={cabinet.run(:discard(specimen))}>"Discard"</button>
    </div>
  </li>
}
