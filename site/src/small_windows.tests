// What has to fit on a phone, upright or on its side.
import test_tabs { css }
import ./page_helpers { Game, is_inside }

with test_tabs

const small_windows = [(390, 780), (844, 340)]

// All that's in the masthead is in the window, and none of it lies over the rest.
fn expect_masthead_fits(game: Game) {
  parts = game.tab.bounding_boxes(css("h1, hgroup p, .season > button, .clock, .tally, .toolbar"))
  expect game.tab.is_visible(css(".clock"))
    and game.tab.is_visible(css(".tally"))
    and parts.size >= 5
  for k, part in parts {
    expect is_inside(part, game.window()) and not parts[..k].any(other => other.overlaps(part))
  }
}

// The season's tests call this, since they have a result to show. It needs no scrolling.
pub fn expect_result_fits(edit game: Game) {
  for (width, height) in small_windows {
    game.resize(width, height)
    expect_masthead_fits(game)
    result = game.tab.bounding_box(css(".result"))
    parts = game.tab.bounding_boxes(css(".result :is(h2, p, li, button)"))
    expect is_inside(result, game.window())
    expect parts.size >= 11 and parts.all(part => is_inside(part, result))
  }
}

test "in a small window, each card shows its calf's range, and the cards keep to their height" {
  set_time_limit(30m)
  var game = Game.for_words("/?seed=7&endless")
  game.skip(500ms)
  game.tab.press("f")

  // The most pixels that the cards may take in each window, at three times a minute apart.
  for heights in [[184.1, 104.5], [167.0, 137.7], [149.8, 120.5]] {
    for k, (width, height) in small_windows {
      game.resize(width, height)
      expect game.tab.bounding_box(css(".cards")).height <= heights[k]
      cards = game.tab.bounding_boxes(css(".pod"))
      ranges = game.tab.bounding_boxes(css(".pod small"))
      expect cards.size >= 3 and game.tab.texts(css(".pod small")).size == cards.size
      for place, range in ranges { expect range.width > 80.0 and is_inside(range, cards[place]) }
    }

    game.resize(768, 576)
    game.skip(15s)
  }
}

test "in a small window, the clock and the tally are in view, and the masthead keeps to its height" {
  set_time_limit(30m)
  has_touch_screen = each(false, true)
  var game = Game.for_words("/?seed=7", has_touch_screen: has_touch_screen)
  for k, (width, height) in small_windows {
    game.resize(width, height)
    expect_masthead_fits(game)

    // The most pixels that it may take in each window. A touch screen has larger buttons.
    heights = [if has_touch_screen { 198.6 } else { 157.5 }, 129.1]
    expect game.tab.bounding_box(css(".masthead")).height <= heights[k]
  }

  game.resize(320, 600)
  expect_masthead_fits(game)
}
