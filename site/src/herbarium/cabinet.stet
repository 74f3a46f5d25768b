// The herbarium's state.
import page
import ../rules/sheet { Sheet }
import ./collection { Collection }

pub var held = Collection()

pub fn file(take sheet: Sheet) { @held.add(page.uuid(), Clock.now(), sheet) }

pub fn discard(id: Str) { @held.discard(id) }
