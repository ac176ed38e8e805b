import test_tabs { BrowserTab, TestColor, css, open_blank_tab, wait }

with test_tabs

// This window shows all that the camera can, from (-6, -22), at three pixels to the meter.
fn open_sound() -> BrowserTab {
  tab = open_blank_tab()
  tab.add_gpu()
  tab.resize(756, 564)
  tab.set_frame_rate(10)
  tab.set_gpu_drawing(false)
  tab.visit("/")
  wait(1s)
  tab
}

// Drawing in software is slow, so it's only turned on for the frames that are looked at.
fn redraw(tab: BrowserTab) {
  tab.set_gpu_drawing(true)
  wait(200ms)
  tab.set_gpu_drawing(false)
}

fn color_at(tab: BrowserTab, x: F64, y: F64) -> TestColor {
  tab.color_at(css("canvas"), (x + 6.0) * 3.0, (y + 22.0) * 3.0)
}

fn is_pool(color: TestColor) -> Bool {
  color.g > 135 and color.g > color.r + 30 and color.g > color.b - 40
}

test "a hole is a bright pool, and the sea is to the east" {
  set_time_limit(2m)
  tab = open_sound()
  redraw(tab)
  expect is_pool(color_at(tab, 139.0, 66.0))
  expect not is_pool(color_at(tab, 139.0, 80.0))
  sea = color_at(tab, 240.0, 70.0)
  expect sea.b > 100 and sea.b > sea.r + 40
}

test "the sound is covered in blue floes, between two pale shores" {
  set_time_limit(2m)
  tab = open_sound()
  redraw(tab)
  ice = List.filled_by(40, k => color_at(tab, 160.0 + F64(k), 60.0))
  expect ice.count(color => color.b > 80 and color.b > color.g + 25) >= 30
  blues = ice.map(color => color.b).sorted()
  expect blues[39] - blues[0] > 25
  for y in [-15.0, 155.0] { expect color_at(tab, 100.0, y).r > 50 }
}

test "without a GPU, the page says what it needs" {
  tab = open_blank_tab()
  tab.visit("/")
  wait(1s)
  expect tab.is_visible("This page needs WebGPU.")
}
