// The page's whole view, in windows of several shapes.
import math { tau }
import shading { Vec2, direction, vec2 }
import test_tabs { BrowserTab, TestColor, css, open_blank_tab, wait }
import ./helpers { is_pool, redraw, twin_after }
import ./life/meters
import ./picture/camera { Camera }

with test_tabs

data Pane { width: Int, height: Int }

const phone = Pane { width: 390, height: 780 }

fn Pane.open(self) -> BrowserTab {
  tab = open_blank_tab()
  tab.add_gpu()
  tab.set_frame_rate(10)
  tab.set_gpu_drawing(false)
  tab.resize(@width, @height)
  tab.visit("/?seed=7")
  tab
}

// Time passes in a smaller window of the same shape. The browser has none under 100 pixels a side.
fn Pane.skip(self, tab: BrowserTab, time: Duration) {
  tab.set_gpu_drawing(false)
  tab.resize(@width / 3, @height / 3)
  wait(time)
  tab.resize(@width, @height)
}

// The pixel at which the whole view has a place, which has to be in the window.
fn Pane.pixel_of(self, at: Vec2) -> (F64, F64) {
  var camera = Camera()
  camera.resize(F32(@width) / F32(@height))
  uv = (at - camera.view().top_left) / camera.view().size
  expect 0 <= uv.x < 1 and 0 <= uv.y < 1
  (F64(uv.x) * F64(@width), F64(uv.y) * F64(@height))
}

fn Pane.color_at(self, tab: BrowserTab, at: Vec2) -> TestColor {
  (x, y) = @pixel_of(at)
  tab.color_at(css("canvas"), x, y)
}

fn ring(center: Vec2, radius: F32) -> List<Vec2> {
  List.filled_by(12, k => center + direction(F32(k) * tau / 12) * radius)
}

// Snow can be as bright as a pool, but it's much grayer.
fn is_water(color: TestColor) -> Bool { is_pool(color) and color.g > color.r + 80 }

// Whales hide some of the inlet's pool, and loose floes some of the bright water at the sea's edge.
fn Pane.shows_both_ends(self, tab: BrowserTab) -> Bool {
  sea = List.filled_by(12, k => vec2(221, 18 + F32(k) * 9))
  [ring(vec2(9, 69), 6), sea].all(end => end.count(at => is_water(@color_at(tab, at))) >= 7)
}

fn is_snow(color: TestColor) -> Bool { color.r > 45 and color.r < color.b < color.r + 95 }

test "a phone's first picture has both ends, every pod, and snowy land up to its edges" {
  set_time_limit(20m)
  tab = phone.open()
  redraw(tab)
  expect phone.shows_both_ends(tab)

  world = twin_after(200ms, seed: 7)
  expect world.migration.pods.size == 3
  for pod in world.migration.pods {
    colors =
      world.bodies.filter(body => body.pod == pod.id).map(body => phone.color_at(tab, body.at))
    expect colors.any(color => color.r > 200)
  }

  // A few rocks show through the snow.
  for y in [0.0, 120.0, 240.0, 540.0, 660.0, 779.0] {
    row = List.filled_by(20, k => tab.color_at(css("canvas"), F64(k) * 389.0 / 19.0, y))
    expect row.count(color => is_snow(color)) >= 17
  }
}

test "on half a desktop, W brings both ends back into view" {
  set_time_limit(20m)
  half = Pane { width: 960, height: 1000 }
  tab = half.open()
  for _ in 0..5 { tab.press("+") }
  redraw(tab)
  expect not half.shows_both_ends(tab)
  tab.press("w")
  half.skip(tab, 5s)
  redraw(tab)
  expect half.shows_both_ends(tab)
}

test "a wide window has both ends, and the northernmost and southernmost holes" {
  set_time_limit(20m)
  (wide, gap) = each((Pane { width: 3440, height: 1300 }, 1), (Pane { width: 844, height: 340 }, 0))
  tab = wide.open()
  wait(200ms)

  // The cards lie over the southern ice, so both presses go in line with a gap between them,
  // one that's clear of the tide's holes.
  card = tab.bounding_boxes(css(".pod"))[gap]
  x = card.x + card.width + 4.0
  rows = [meters.channel_start, meters.channel_end].map(corner => wide.pixel_of(corner).1)
  for y in rows {
    tab.point_at(css("canvas"), x, y)
    tab.pointer_down()
    tab.pointer_up()
    wait(200ms)
  }

  wide.skip(tab, 1s)
  redraw(tab)
  expect wide.shows_both_ends(tab)
  expect rows.all(y => is_water(tab.color_at(css("canvas"), x, y)))
}

test "on a phone, zooming all the way in and then out ends with both ends in view" {
  set_time_limit(20m)
  tab = phone.open()
  for _ in 0..12 { tab.scroll_by(css("canvas"), 0.0, -200.0) }
  redraw(tab)
  expect not phone.shows_both_ends(tab)
  for _ in 0..12 { tab.scroll_by(css("canvas"), 0.0, 200.0) }
  redraw(tab)
  expect phone.shows_both_ends(tab)
}

test "on a phone, a press a little west of the sea opens a round hole under the pointer" {
  set_time_limit(20m)
  tab = phone.open()
  (x, y) = phone.pixel_of(vec2(192, 45))
  tab.point_at(css("canvas"), x, y)
  tab.pointer_down()
  phone.skip(tab, 1500ms)
  tab.pointer_up()
  phone.skip(tab, 1s)
  redraw(tab)

  // These rings are in pixels, so a stretched hole would miss one or the other.
  [inside, outside] = [F32(7), 24].map(
    radius => ring(vec2(F32(x), F32(y)), radius)
      .count(at => is_water(tab.color_at(css("canvas"), F64(at.x), F64(at.y))))
  ) else panic("no rings")
  expect inside == 12 and outside == 0
}

test "a laptop's view is 252 meters wide, and stays whole when the window turns upright" {
  set_time_limit(20m)
  laptop = Pane { width: 1280, height: 720 }
  tab = laptop.open()
  redraw(tab)
  expect laptop.pixel_of(vec2(-6, 71)) == (0.0, 360.0)
  expect laptop.pixel_of(vec2(183, 71)) == (960.0, 360.0)
  expect laptop.shows_both_ends(tab)
  phone.skip(tab, 5s)
  redraw(tab)
  expect phone.shows_both_ends(tab)
}

test "on a phone, a pod's card closes in on it, and a second press makes the view whole" {
  set_time_limit(20m)
  tab = phone.open()
  wait(200ms)
  tab.click("Pause")
  tab.click(css(".pod strong", text: "Ivory pod"))
  phone.skip(tab, 5s)
  redraw(tab)

  // The inlet's pool is at the left edge, and reaches over twice as far as in the whole view.
  close_up = ring(vec2(62, 378), 25).map(at => tab.color_at(css("canvas"), F64(at.x), F64(at.y)))
  expect close_up.count(color => is_water(color)) >= 7 and not phone.shows_both_ends(tab)
  tab.click(css(".pod strong", text: "Ivory pod"))
  phone.skip(tab, 5s)
  redraw(tab)
  expect phone.shows_both_ends(tab)
}
