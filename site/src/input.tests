// What the page makes of pointers and keys.
import test_tabs { css, role, wait }
import ./tabs { open_empty_bed, use_tool }

with test_tabs

test "a press on the blank bed, while the GPU is lost, doesn't pull a plant up later" {
  set_time_limit(480s)
  tab = open_empty_bed()
  use_tool(tab, "Poppy", 0, 100)
  tab.lose_gpu(missing_for: 1s)
  wait(500ms)
  use_tool(tab, "Pull up", 0, 20)
  wait(5s)
  expect tab.count(css("h2", showing: "Poppy")) == 1
}
