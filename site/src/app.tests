import shading { vec2 }
import test_tabs { becomes_true, open_tab, wait }
import ./testing/tabs { color_at, figures, look_after, news, open_town, open_window }

with test_tabs

test "a browser without WebGPU is told so" {
  expect open_tab("/").is_visible("This page needs WebGPU.")
}

test "the evening goes on from where it was after the GPU is lost" {
  set_time_limit(15m)
  tab = open_town()
  wait(26s)
  tab.lose_gpu(missing_for: 5s)
  wait(3s)
  expect tab.is_visible("This page needs WebGPU.")

  look_after(tab, 5s)
  expect news(tab) == "860 swifts won't fit. Open another chimney."
  expect color_at(tab, vec2(-3, -5)).r > 120
}

test "a frame moves the world on by 250 ms at most, however long it took to come" {
  set_time_limit(15m)
  (frames_a_second, time) = each((4, 50s), (1, 200s))
  tab = open_window(1366, 650)
  tab.set_frame_rate(frames_a_second)
  wait(time)
  expect figures(tab)[2..] == ["58 ms", "7:24 pm"]
}

test "the first evening of README.md goes as it says" {
  set_time_limit(15m)
  tab = open_window(1366, 650)
  wait(25s)
  expect news(tab) == "860 swifts won't fit. Open another chimney."
  for key in ["1", "4"] { tab.press(key) }
  wait(250ms)
  expect news(tab) == "There's room for all, if the light lasts."
  tab.click("Fast forward")
  expect becomes_true(30s, () => news(tab) == "Every swift is in before dark.")
  expect becomes_true(10s, () => tab.is_visible("Evening 1 was good"))
  tab.press("s")
  expect becomes_true(4s, () => figures(tab)[3] == "3:00 pm")
}
