import test_tabs { css, open_blank_tab, open_tab, wait }

with test_tabs

test "a browser with no GPU is told so" {
  expect open_tab("/").is_visible("This page needs WebGPU.")
}

test "there's a bright sky over dark soil" {
  tab = open_blank_tab()
  tab.add_gpu()
  tab.resize(400, 300)
  tab.visit("/")
  wait(50ms)
  expect tab.color_at(css("canvas"), 200.0, 10.0).b > 150
  expect tab.color_at(css("canvas"), 8.0, 100.0).b < 100
}
