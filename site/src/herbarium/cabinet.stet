// The herbarium's state, and the files that the browser keeps of it.
import page
import widgets/dialog
import widgets/toasts
import ../rules/sheet { Sheet }
import ./collection { Collection, Specimen, most_kept }
import ./saving
import ./words

pub const folder = "sheets/"

pub type Job = read_files | keep(Specimen) | discard(Specimen)

pub var held = Collection()

// What was wrong with the files when they were last read.
pub var trouble: Text? = none

pub fn file(take sheet: Sheet) { @held.add(page.uuid(), Clock.now(), sheet) }

// The jobs take turns, so that two Keeps can't both have the last place.
pub action run(job: Job) {
  queue if running

  match job {
    :read_files => await read_files()
    :keep(specimen) => await keep(specimen)
    :discard(specimen) => await discard(specimen)
  }
}

fn keep(specimen: Specimen) {
  // A sheet is only saved if there's room, and only called kept once it has been.
  claim before save(_) { Collection.has_room_to_keep returned true }
  claim before Collection.keep(_, kept) { save(kept) returned true }

  if @held.is_kept(specimen.id) { return }
  if not @held.has_room_to_keep() {
    toasts.show("You can keep {most_kept} sheets. Discard a kept one to make room.")
  } else if await save(specimen) {
    @held.keep(specimen)
  } else {
    toasts.show("The browser couldn't save that sheet, so it stays loose.", kind: :error)
  }
}

fn discard(specimen: Specimen) {
  if @held.is_kept(specimen.id) {
    is_sure = await dialog.confirm(
      "Discard this kept sheet?",
      detail: "{words.name_of(specimen.sheet.value)}. It can't be brought back.",
      accept: "Discard it",
      is_destructive: true,
    )
    if not is_sure { return }
    if not await erase(specimen.id) {
      toasts.show("The browser couldn't remove that sheet, so it's still kept.", kind: :error)
      return
    }
  }

  @held.discard(specimen.id)
}

fn save(specimen: Specimen) -> Bool {
  claim result == (Storage.set_file returned true)

  saved = Files.from_bytes("sheet", "application/octet-stream", saving.pack(specimen))
  await Storage.set_file(folder + specimen.id, saved)
}

fn erase(id: Str) -> Bool { await Storage.set_file(folder + id, none) }

// A file that can't be read is left where it is, since a later try or a later version may read it.
fn read_files() {
  files = await Storage.files(folder) else {
    @trouble = "The browser won't let this page read any saved sheets."
    return
  }

  // Another tab may have discarded some.
  for id in @held.kept.map(specimen => specimen.id) {
    if not files.any(((key, _)) => key == folder + id) { @held.discard(id) }
  }

  var left_out = 0
  for (key, saved) in files {
    if @held.kept.any(specimen => key == folder + specimen.id) { continue }
    if saving.unpack(await Files.read_bytes(saved) else []) is some(specimen)
        and key == folder + specimen.id {
      @held.keep(specimen)
    } else {
      left_out += 1
    }
  }

  report(left_out)
}

fn report(left_out: Int) {
  if left_out == 0 {
    @trouble = none
    return
  }

  sheets = left_out.with_noun("saved sheet", "saved sheets")
  notice = "The herbarium has left out {sheets} that couldn't be read."
  if @trouble != notice { toasts.show(notice, kind: :warning, duration: 10s) }
  @trouble = notice
}
