// Helpers for opening the page and working it.
import test_tabs { BrowserTab, css, open_blank_tab, open_tab, role, wait }
import ../../herbarium/saving
import ../../rules/sheet { Sheet }
import ./boxes { middle_of }
import ./specimens { specimen_of }

const one_frame = 100ms

// The window is small and the frames are few, since a test's GPU is slow. Nothing is drawn until
// `redraw` asks for it.
pub fn open_garden(width: Int = 400, height: Int = 720) -> BrowserTab {
  tab = open_blank_tab()
  tab.add_gpu()
  tab.resize(width, height)
  tab.set_frame_rate(10)
  tab.set_gpu_drawing(false)
  tab.visit("/")
  wait(300ms)
  tab
}

// The page opens small whatever the size, since a wide wild bed is slow to grow.
pub fn open_empty_bed(width: Int = 400, height: Int = 720) -> BrowserTab {
  tab = open_garden()
  tab.resize(width, height)
  press(tab, "New empty bed")
  tab
}

pub fn open_paused_bed(width: Int = 400, height: Int = 720) -> BrowserTab {
  tab = open_empty_bed(width: width, height: height)
  tab.press("p")
  tab
}

// The herbarium, with these sheets kept from an earlier visit, the oldest first. It needs no GPU.
pub fn open_herbarium(sheets: [Sheet]) -> BrowserTab {
  tab = open_tab("/")
  for k, sheet in sheets {
    tab.store_file("sheets/{k}", saving.pack(specimen_of(sheet, k)))
  }

  reload_herbarium(tab)
  tab
}

pub fn reload_herbarium(tab: BrowserTab) {
  tab.reload()
  wait(300ms)
  tab.press("h")
  wait(500ms)
}

// Clicks a button, and waits for the frame that acts on it, or for longer.
pub fn press(tab: BrowserTab, button: Str, then: Duration = one_frame) {
  tab.click(role(:button, button))
  wait(then)
}

// The same for keys, which have spaces between them.
pub fn press_keys(tab: BrowserTab, keys: Str, then: Duration = one_frame) {
  for key in keys.split(' ') { tab.press(key) }
  wait(then)
}

// What the tags say, from left to right.
pub fn plants(tab: BrowserTab) -> List<Text> {
  List.filled_by(tab.count(css(".tag")), k => tab.name_of(css(".tag:nth-of-type({k + 1})")))
}

pub fn cards(tab: BrowserTab) -> List<Text> { tab.texts(css(".collection .paper")) }

// Presses a button on one of the collection's cards, which count from 1.
pub fn press_on_card(tab: BrowserTab, card: Int, button: Str) {
  tab.click(css(".collection li:nth-of-type({card}) button", text: button))
  wait(one_frame)
}

pub type Hand = mouse | finger

// Presses whatever is at a place in the window.
pub fn press_at(tab: BrowserTab, hand: Hand, place: (F64, F64)) {
  dialogs = tab.count(css("dialog"))
  surface = css(["body", "dialog", "dialog:not(.herbarium)"][dialogs])
  box = tab.bounding_box(surface)
  (x, y) = (place.0 - box.x, place.1 - box.y)
  match hand {
    :mouse => {
      tab.point_at(surface, x, y)
      tab.pointer_down()
      tab.pointer_up()
    }
    :finger => {
      tab.finger_down(surface, x, y)
      tab.finger_up()
    }
  }
}

// Returns where it pressed.
pub fn press_twice(tab: BrowserTab, hand: Hand, button: Str) -> (F64, F64) {
  wait(600ms)
  place = middle_of(tab.bounding_box(role(:button, button)))
  for _ in 0..2 {
    press_at(tab, hand, place)
    wait(150ms)
  }

  place
}

pub fn tab_to(tab: BrowserTab, target: Str) {
  for _ in 0..20 {
    if not tab.is_focused(target) { tab.press("tab") }
  }

  expect tab.is_focused(target)
}

// Where a place in the bed is on the canvas. It's given in millimeters from the middle of the
// surface. This is worked out apart from the page's camera, so that it checks that too.
pub fn on_canvas(tab: BrowserTab, x: Int, y: Int) -> (F64, F64) {
  box = tab.bounding_box(css("canvas"))
  scale = box.height / 1000.0
  (box.width / 2.0 + F64(x) * scale, F64(y + 300) * scale)
}

pub fn use_tool(tab: BrowserTab, tool: Str, x: Int, y: Int) {
  tab.click(role(:button, tool))
  (across, down) = on_canvas(tab, x, y)
  tab.point_at(css("canvas"), across, down)
  tab.pointer_down()
  tab.pointer_up()
  wait(one_frame)
}

pub fn sow_and_pull_up(tab: BrowserTab, species: Str, x: Int) {
  for tool in [species, "Pull up"] { use_tool(tab, tool, x, 14) }
}
