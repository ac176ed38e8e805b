import random
import shading { Vec2, vec2 }
import test_tabs { css, wait }
import ./notices { open_with_notices }
import ./page_helpers { Device, Game, is_inside }

with test_tabs

fn is_amber(game: Game) -> Bool { game.tab.is_visible(css(".strength.weak")) }

// The bar is as full as it says, and lies clear of all else that's to be read.
fn expect_strength_in_view(game: Game) {
  meter = game.tab.bounding_box(css(".strength"))
  expect is_inside(meter, game.window())
  others = game.tab.bounding_boxes(css("h1, hgroup p, .clock, .tally, .toolbar, .pod, .toast"))
  expect not others.any(other => other.overlaps(meter))
  [bar, fill] = game.tab.bounding_boxes(css(".strength .bar, .strength .fill")) else panic("no bar")
  expect bar.width > 60.0 and (fill.width / bar.width * 100.0 - F64(game.strength())).abs() < 1.0
}

test "after six taps, strength is in view and amber with no finger down, and then it returns" {
  set_time_limit(30m)
  (width, height, first_tap, gap) =
    each<(Int, Int, Vec2, F32)>((390, 780, vec2(40, 320), 50), (844, 340, vec2(90, 60), 80))
  var game = Game.for_words("/?seed=7", has_touch_screen: true)
  game.resize(width, height)
  wait(250ms)
  for k in 0..6 {
    game.tap(:finger, first_tap + vec2(F32(k) * gap, 0))
    wait(250ms)
  }

  expect_strength_in_view(game)
  expect 4 <= game.strength() <= 9 and is_amber(game)
  before = game.strength()
  wait(10s)
  expect_strength_in_view(game)
  expect 27 <= game.strength() - before <= 28 and not is_amber(game)
}

test "once a finger has touched the ice, strength shows, and is amber just when a tap opens nothing" {
  set_time_limit(30m)
  var game = open_with_notices()
  game.tab.tap("See the whole sound")
  game.tap(:mouse, vec2(1200, 400))
  wait(250ms)
  expect not game.tab.is_visible(css(".strength"))

  // That's the sea, where a press costs nothing.
  game.tap(:finger, vec2(1200, 400))
  wait(250ms)
  for (width, height) in [(390, 780), (844, 340), (1280, 720)] {
    game.resize(width, height)
    expect_strength_in_view(game)
  }

  // These are on bare ice, 15 meters apart.
  var rng = random.new(1), refused = 0
  for k in 0..15 {
    wait(250ms * rng.below(16))
    (before, was_amber) = (game.strength(), is_amber(game))
    device: Device = if rng.chance(0.7) { :finger } else { :mouse }
    game.tap(device, vec2(230, 300) + vec2(F32(k % 5), F32(k / 5)) * 76)
    wait(250ms)
    expect (game.strength() >= before) == was_amber
    refused += Int(was_amber)
  }

  expect 3 <= refused <= 12
}
