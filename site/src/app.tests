import shading { vec2 }
import test_tabs { open_tab, wait }
import ./testing/tabs { color_at, look_after, news, open_town }

with test_tabs

test "a browser without WebGPU is told so" {
  expect open_tab("/").is_visible("This page needs WebGPU.")
}

test "the evening goes on from where it was after the GPU is lost" {
  set_time_limit(15m)
  tab = open_town()
  wait(26s)
  tab.lose_gpu(missing_for: 5s)
  wait(3s)
  expect tab.is_visible("This page needs WebGPU.")

  look_after(tab, 5s)
  expect news(tab) == "860 swifts won't fit. Open another chimney."
  expect color_at(tab, vec2(-3, -5)).r > 120
}
