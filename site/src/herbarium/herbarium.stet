// The herbarium, which covers the bed while it's open.
import icons { Icon }
import widgets/dialog
import ./cabinet
import ./collection { Specimen }
import ./words

pub view Herbarium(on.close) {
  live specimens = cabinet.held.newest_first()

  <dialog.Dialog class="herbarium" aria-label="Herbarium" on.close={on.close()}>
    <header>
      <h2>"Herbarium"</h2>
      <button class="ghost" on.click={on.close()}><Icon name={icons.x}/>"Back to the bed"</button>
    </header>
    <div class="collection" tabindex="-1">
      if @specimens.is_empty() {
        <p class="empty">
          "There are no sheets yet. A plant gets one when it dies or is pulled up alive, and "
          "“Make a sheet”, beside its figures, makes one at any time."
        </p>
      }
      <ul>
        for specimen in @specimens { <Card specimen={specimen}/> }
      </ul>
    </div>
  </dialog.Dialog>
}

view Card(specimen: Specimen) {
  sheet = specimen.sheet.value

  <li aria-label={words.name_of(sheet)}>
    <div class="paper"><b>{sheet.species.title}</b> " " <small>{words.ending(sheet)}</small></div>
    <div class="actions">
      <button class="ghost small" on.click={cabinet.discard(specimen.id)}>"Discard"</button>
    </div>
  </li>
}
