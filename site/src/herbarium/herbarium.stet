// The herbarium, which covers the bed while it's open.
import browser
import icons { Icon }
import shading { vec2 }
import storage
import ../page/double_press
import ./cabinet
import ./collection { Specimen, most_kept, most_loose }
import ./inking
import ./pen
import ./study { Study }
import ./words

pub view Herbarium(on.close) {
  // These are ids: of the sheets that are laid out, and of one that's waiting for a second.
  var opened: List<Text> = []
  var picked: Text? = none
  live specimens = cabinet.held.newest_first()
  live studied = @opened.filter_map(id => @specimens.first_where(specimen => specimen.id == id))
  live waiting = @specimens.first_where(specimen => @picked == specimen.id)

  // Other tabs' sheets are taken in only while it's open, so reading them never holds up the bed.
  live other_tabs = storage.watch(cabinet.folder, on.outside_change: cabinet.run(:read_files))
  task catch_up { cabinet.run(:read_files) }

  fn open(id: Str) {
    @opened = if @waiting is some(first) and first.id != id { [first.id, id] } else { [id] }
    @picked = none
  }

  fn compare(id: Str) {
    match @waiting {
      none => @picked = id
      some(first) => if first.id == id { @picked = none } else { open(id) }
    }
  }

  fn put_away() {
    if @opened.last() is some(id) { Window.focus("card-{id}") }
    @opened = []
  }

  <double_press.Dialog class="herbarium" aria-label="Herbarium" on.close={on.close()}>
    <header>
      <h2 class.sr-only={not @studied.is_empty()}>"Herbarium"</h2>
      if not @studied.is_empty() {
        <button class="ghost" autofocus on.click={put_away()}>
          <Icon name={icons.arrow_left}/>
          "All sheets"
        </button>
      }
      <button class="ghost" on.click={on.close()}><Icon name={icons.x}/>"Back to the bed"</button>
    </header>
    if not @studied.is_empty() {
      <Study key={@studied.map(specimen => specimen.id).join(" ")} specimens={@studied}/>
    }
    <div class="collection" tabindex="-1" hidden={not @studied.is_empty()}>
      <Notes/>
      <ul>
        for place, specimen in @specimens {
          <Card
            specimen={specimen}
            place={place}
            is_picked={@picked == specimen.id}
            on.open={open(specimen.id)}
            on.compare={compare(specimen.id)}
          />
        }
      </ul>
    </div>
    <p class="prompt" role="status">
      if @waiting is some(first) {
        "Choose a sheet to lay beside that {first.sheet.species.name}."
      }
    </p>
  </double_press.Dialog>
}

view Notes() {
  <p>
    "Only the sheets that you keep outlast a reload, and you can keep {most_kept}. Loose ones "
    "don't, and only the {most_loose} newest stay."
  </p>
  if cabinet.trouble is some(notice) { <p class="alert warning">{notice}</p> }
  if cabinet.held.loose.is_empty() and cabinet.held.kept.is_empty() {
    <p class="empty">
      "There are no sheets yet. A plant gets one when it dies or is pulled up alive, and "
      "“Make a sheet”, beside its figures, makes one at any time."
    </p>
  }
}

// The cards take a frame each, since a large plant takes most of one.
fn draw_picture(canvas: HTMLCanvasElement, specimen: Specimen, place: Int) {
  for _ in 0..place { _ = await Window.next_frame() }
  camera =
    inking.bounds_of([specimen.sheet]).whole_view(vec2(F32(canvas.width), F32(canvas.height)))
  pen.draw(canvas, specimen.sheet.value, specimen.sheet.diary.last_age(), camera, 0.7)
}

view Card(specimen: Specimen, place: Int, is_picked: Bool, on.open, on.compare) {
  sheet = specimen.sheet.value
  is_kept = cabinet.held.is_kept(specimen.id)

  <li aria-label={words.name_of(sheet)}>
    <button class="paper plain" id="card-{specimen.id}" on.click={on.open()}>
      <canvas
        width="400"
        height="440"
        aria-hidden="true"
        on.mount={await draw_picture(element, specimen, place)}
      ></canvas>
      <b>{sheet.species.title}</b>
      " "
      <small>{words.ending(sheet)}</small>
      if is_kept { <Icon name={icons.pin}/> }
    </button>
    <div class="actions">
      <button class="ghost small" aria-pressed={is_picked} on.click={on.compare()}>
        "Compare"
      </button>
      <button class="ghost small" aria-disabled={is_kept} on.click={cabinet.run(:keep(specimen))}>
        if is_kept { "Kept" } else { "Keep" }
      </button>
      <button class="ghost small" on.click={cabinet.run(:discard(specimen))}>"Discard"</button>
    </div>
  </li>
}
