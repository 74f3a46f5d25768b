// The first garden that README.md shows.
import test_tabs { css, wait }
import ../helpers/tabs { cards, open_empty_bed, press, press_keys, use_tool }

with test_tabs

test "a poppy needs phosphorus, and then nitrogen once it's fed, and its sheet can be made" {
  set_time_limit(960s)
  tab = open_empty_bed(width: 1280, height: 720)
  use_tool(tab, "Poppy", 0, 14)
  expect tab.texts(css(".tag")) == ["sprouting"]
  wait(12s)
  expect tab.texts(css(".tag")) == ["needs phosphorus"]
  use_tool(tab, "Phosphorus", 0, 80)
  wait(10s)
  expect tab.texts(css(".tag")) == ["needs nitrogen"]

  press(tab, "Make a sheet")
  press_keys(tab, "h")
  expect cards(tab).size == 1 and cards(tab)[0].starts_with("Poppy Still living at 22")
}
