// Takes sheets to the herbarium.
import widgets/toasts
import ../herbarium/cabinet
import ../rules/sheet { Sheet }
import ./controls
import ./gpu_watch
import ./play

// The bed's first picture doesn't wait for these. Reading them any sooner also makes the dice in a
// page test vary from run to run.
task read_kept_sheets {
  await until gpu_watch.has_gpu == false or not play.reports.is_empty()
  cabinet.run(:read_files)
}

// The sheets of lives that have ended go in without a word.
pub fn file_quietly(take sheets: List<Sheet>) {
  for sheet in take sheets { cabinet.file(sheet) }
}

// The gardener asked for this one, and so hears what came of it.
pub fn file_with_notice(take made: Sheet?) {
  if take made is some(sheet) {
    cabinet.file(sheet)
    announce()
  } else {
    toasts.show("It has no root to put on a sheet.", duration: 3s)
  }
}

pub fn withdraw_notice() { announce.stop() }

action announce() {
  restart if running

  if await toasts.show_with_button("The sheet is in the herbarium.", "Open it", duration: 4s) {
    controls.run(:herbarium)
  }
}
