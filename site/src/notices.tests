// Notices lie over the ice, and let presses through to it.
import shading { Vec2, vec2 }
import test_tabs { BoundingBox, css, role, wait }
import ./page_helpers { Device, Game, is_inside, is_pool }

with test_tabs

// Seed 7 at 4:58, in a window of 1280 by 720. Two notices lie ahead of the Hoarfrost pod.
pub fn open_with_notices() -> Game {
  var game = Game.for_words("/?seed=7")
  game.tab.press("f")
  game.skip(1m)
  game.tab.press("f")
  game.resize(1280, 720)
  wait(2s)
  expect game.clock() == "4:58" and game.tab.count(css(".toast")) == 2
  game
}

test "a mouse or a finger on a notice opens a hole beneath it, and the notice still goes" {
  set_time_limit(30m)
  (device, pixel) = (each(Device.mouse, Device.finger), vec2(1010, 170))
  game = open_with_notices()
  spot = BoundingBox { x: F64(pixel.x), y: F64(pixel.y), width: 1.0, height: 1.0 }
  expect game.tab.bounding_boxes(css(".toast")).any(notice => is_inside(spot, notice))
  game.redraw()
  expect not is_pool(game.color_at(pixel))
  game.tap(device, pixel)
  wait(1250ms)
  game.redraw()
  expect is_pool(game.color_at(pixel))
  wait(5750ms)
  expect game.clock() == "4:50" and game.notices() == ""
}

// The points are too close for a tooltip to fit between them. A move fails if one is covered.
test "nothing but a button comes between the pointer and the ice" {
  set_time_limit(60m)
  var game = open_with_notices()
  game.tab.tap(css("canvas"))
  game.tab.press("tab")
  wait(500ms)
  for (width, height) in [(1280, 720), (390, 780), (844, 340)] {
    game.resize(width, height)
    expect game.tab.count(css(".toast, .strength")) == 3 and game.tab.count(role(:tooltip)) == 1
    buttons = game.tab.bounding_boxes(css("button"))
    for y in 5..height by 20 {
      for x in 5..width by 60 {
        spot = BoundingBox { x: F64(x - 1), y: F64(y - 1), width: 2.0, height: 2.0 }
        if not buttons.any(button => button.overlaps(spot)) {
          game.move(:mouse, vec2(F32(x), F32(y)))
        }
      }
    }
  }
}

fn middle_of(box: BoundingBox) -> Vec2 {
  vec2(F32(box.x + box.width / 2.0), F32(box.y + box.height / 2.0))
}

test "only a Dismiss button keeps notices up, and a press on it just takes its own away" {
  set_time_limit(30m)
  device = each(Device.mouse, Device.finger)
  game = open_with_notices()

  // A finger on the sea brings up the strength. The buttons are over the sea too, till it's zoomed.
  game.tap(:finger, vec2(1200, 400))
  wait(250ms)
  for _ in 0..3 { game.tab.press("+") }
  button = css(".toast:last-of-type button")
  game.tab.focus(button)
  wait(6s)
  game.tab.hover(button)
  game.tab.focus(css("canvas"))
  wait(6s)
  expect game.tab.count(css(".toast")) == 2

  pixel = middle_of(game.tab.bounding_box(button))
  if device == :finger {
    game.move(:mouse, vec2(100, 300))
    game.tab.tap(button)
  } else {
    game.tab.click(button)
  }

  expect game.tab.count(css(".toast")) == 1 and game.notices().starts_with("All 8 of the Ivory pod")
  wait(250ms)
  expect game.strength() == 100
  wait(4500ms)
  game.redraw()
  expect game.notices() == "" and not is_pool(game.color_at(pixel))

  // A press on the ice there would have shown.
  game.tap(device, pixel)
  wait(4750ms)
  game.redraw()
  expect is_pool(game.color_at(pixel))
}
