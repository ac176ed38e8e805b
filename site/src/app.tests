import shading { Vec2, direction }
import test_tabs { BrowserTab, TestColor, css, open_blank_tab, wait }

with test_tabs

// This window shows all that the camera can, from (-6, -22), at three pixels to the meter.
fn open_sound() -> BrowserTab {
  tab = open_blank_tab()
  tab.add_gpu()
  tab.resize(756, 564)
  tab.set_frame_rate(10)
  tab.set_gpu_drawing(false)
  tab.visit("/?seed=1")
  wait(1s)
  tab
}

// Drawing in software is slow, so it's only turned on for the frames that are looked at.
fn redraw(tab: BrowserTab) {
  tab.set_gpu_drawing(true)
  wait(200ms)
  tab.set_gpu_drawing(false)
}

fn color_at(tab: BrowserTab, x: F64, y: F64) -> TestColor {
  tab.color_at(css("canvas"), (x + 6.0) * 3.0, (y + 22.0) * 3.0)
}

fn is_pool(color: TestColor) -> Bool {
  color.g > 135 and color.g > color.r + 30 and color.g > color.b - 40
}

test "a hole is a bright pool, and the sea is to the east" {
  set_time_limit(2m)
  tab = open_sound()
  redraw(tab)
  expect is_pool(color_at(tab, 139.0, 66.0))
  expect not is_pool(color_at(tab, 139.0, 80.0))
  sea = color_at(tab, 240.0, 70.0)
  expect sea.b > 100 and sea.b > sea.r + 40
}

test "the sound is covered in blue floes, between two pale shores" {
  set_time_limit(2m)
  tab = open_sound()
  redraw(tab)
  ice = List.filled_by(40, k => color_at(tab, 160.0 + F64(k), 60.0))
  expect ice.count(color => color.b > 80 and color.b > color.g + 25) >= 30
  blues = ice.map(color => color.b).sorted()
  expect blues[39] - blues[0] > 25
  for y in [-15.0, 155.0] { expect color_at(tab, 100.0, y).r > 50 }
}

// The same world as the page's, which says where to look for what moves.
fn twin_after(time: Duration) -> World {
  var world = World(1)
  for _ in 0..time.ms() / 100 - 1 { world.run(0.1) }
  world
}

fn color_of(tab: BrowserTab, at: Vec2) -> TestColor { color_at(tab, F64(at.x), F64(at.y)) }

test "a breathing whale is white, and a scout is a pale blue shape under the ice" {
  set_time_limit(2m)
  tab = open_sound()
  wait(4s)
  redraw(tab)
  world = twin_after(5200ms)
  breather =
    world.bodies.first_where(body => body.depth == 0 and body.youth == 0) else panic("nobody's up")
  white = color_of(tab, breather.at)
  expect white.r > 200 and white.g > 200 and white.b > 200

  scout =
    world.bodies.first_where(body => body.speed > 4 and body.at.x > 115) else panic("no scout")
  ghost = color_of(tab, scout.at)
  expect ghost.g > 160 and ghost.r < ghost.b - 40
  expect color_of(tab, scout.at + direction(scout.heading) * 6).g < ghost.g - 40
}

test "without a GPU, the page says what it needs" {
  tab = open_blank_tab()
  tab.visit("/")
  wait(1s)
  expect tab.is_visible("This page needs WebGPU.")
}
