// The page's whole view, in windows of several shapes.
import math { tau }
import shading { Vec2, direction, vec2 }
import test_tabs { TestColor, css, wait }
import ./life/meters
import ./page_helpers { Game, Pane, is_pool, twin_after }

with test_tabs

const phone = Pane { width: 390, height: 780 }

fn ring(center: Vec2, radius: F32) -> List<Vec2> {
  List.filled_by(12, k => center + direction(F32(k) * tau / 12) * radius)
}

// Snow can be as bright as a pool, but it's much grayer.
fn is_water(color: TestColor) -> Bool { is_pool(color) and color.g > color.r + 80 }

// Whales hide some of the inlet's pool, and loose floes some of the bright water at the sea's edge.
fn shows_both_ends(game: Game) -> Bool {
  sea = List.filled_by(12, k => vec2(221, 18 + F32(k) * 9))
  [ring(vec2(9, 69), 6), sea].all(end => end.count(at => is_water(game.color_of_place(at))) >= 7)
}

fn is_snow(color: TestColor) -> Bool { color.r > 45 and color.r < color.b < color.r + 95 }

test "a phone's first picture has both ends, every pod, and snowy land up to its edges" {
  set_time_limit(20m)
  game = Game.open("/?seed=7", phone)
  game.redraw()
  expect shows_both_ends(game)

  world = twin_after(200ms, seed: 7)
  expect world.migration.pods.size == 3
  for pod in world.migration.pods {
    colors =
      world.bodies.filter(body => body.pod == pod.id).map(body => game.color_of_place(body.at))
    expect colors.any(color => color.r > 200)
  }

  // A few rocks show through the snow.
  for y in [F32(0), 120, 240, 540, 660, 779] {
    row = List.filled_by(20, k => game.color_at(vec2(F32(k) * 389 / 19, y)))
    expect row.count(color => is_snow(color)) >= 17
  }
}

test "on half a desktop, W brings both ends back into view" {
  set_time_limit(20m)
  half = Pane { width: 960, height: 1000 }
  game = Game.open("/?seed=7", half)
  for _ in 0..5 { game.tab.press("+") }
  game.redraw()
  expect not shows_both_ends(game)
  game.tab.press("w")
  game.skip(5s)
  game.redraw()
  expect shows_both_ends(game)
}

test "a wide window has both ends, and the northernmost and southernmost holes" {
  set_time_limit(20m)
  (wide, gap) = each((Pane { width: 3440, height: 1300 }, 1), (Pane { width: 844, height: 340 }, 0))
  game = Game.open("/?seed=7", wide)
  wait(200ms)

  // The cards lie over the southern ice, so both presses go in line with a gap between them,
  // one that's clear of the tide's holes.
  card = game.tab.bounding_boxes(css(".pod"))[gap]
  x = F32(card.x + card.width + 4.0)
  pixels =
    [meters.channel_start, meters.channel_end].map(corner => vec2(x, wide.pixel_of(corner).y))
  for pixel in pixels {
    game.tap(:mouse, pixel)
    wait(200ms)
  }

  game.skip(1s)
  game.redraw()
  expect shows_both_ends(game)
  expect pixels.all(pixel => is_water(game.color_at(pixel)))
}

test "on a phone, zooming all the way in and then out ends with both ends in view" {
  set_time_limit(20m)
  game = Game.open("/?seed=7", phone)
  for _ in 0..12 { game.tab.scroll_by(css("canvas"), 0.0, -200.0) }
  game.redraw()
  expect not shows_both_ends(game)
  for _ in 0..12 { game.tab.scroll_by(css("canvas"), 0.0, 200.0) }
  game.redraw()
  expect shows_both_ends(game)
}

test "on a phone, a press a little west of the sea opens a round hole under the pointer" {
  set_time_limit(20m)
  game = Game.open("/?seed=7", phone)
  hand = phone.pixel_of(vec2(192, 45))
  game.land(:mouse, hand)
  game.skip(1500ms)
  game.release(:mouse)
  game.skip(1s)
  game.redraw()

  // These rings are in pixels, so a stretched hole would miss one or the other.
  [inside, outside] = [F32(7), 24].map(
    radius => ring(hand, radius).count(at => is_water(game.color_at(at)))
  ) else panic("no rings")
  expect inside == 12 and outside == 0
}

test "a laptop's view is 252 meters wide, and stays whole when the window turns upright" {
  set_time_limit(20m)
  laptop = Pane { width: 1280, height: 720 }
  var game = Game.open("/?seed=7", laptop)
  game.redraw()
  expect laptop.pixel_of(vec2(-6, 71)) == vec2(0, 360)
  expect laptop.pixel_of(vec2(183, 71)) == vec2(960, 360)
  expect shows_both_ends(game)
  game.resize(phone.width, phone.height)
  game.skip(5s)
  game.redraw()
  expect shows_both_ends(game)
}

test "on a phone, a pod's card closes in on it, and a second press makes the view whole" {
  set_time_limit(20m)
  game = Game.open("/?seed=7", phone)
  wait(200ms)
  game.tab.click("Pause")
  game.tab.click(css(".pod strong", text: "Ivory pod"))
  game.skip(5s)
  game.redraw()

  // The inlet's pool is at the left edge, and reaches over twice as far as in the whole view.
  close_up = ring(vec2(62, 378), 25).map(at => game.color_at(at))
  expect close_up.count(color => is_water(color)) >= 7 and not shows_both_ends(game)
  game.tab.click(css(".pod strong", text: "Ivory pod"))
  game.skip(5s)
  game.redraw()
  expect shows_both_ends(game)
}
