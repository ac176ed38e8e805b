// A season as the page shows it. Little is drawn here, which lets whole seasons pass quickly.
import random
import shading { Vec2, vec2 }
import test_tabs { BoundingBox, becomes_true, css, role, wait }
import ./life/helpers { aim_for }
import ./life/meters
import ./life/migration { Migration }
import ./page_helpers { Device, Game, Pane, as_read, is_inside, is_pool }
import ./report

with test_tabs

test "the clock keeps the world's time" {
  set_time_limit(30m)
  game = Game.for_words("/?seed=7")
  expect game.clock() == "9:00" and game.tally() == "0 of 46"
  expect game.tab.has_text(css(".tally"), "reached open water")
  expect game.tab.has_text(css("hgroup p"), "Get seven pods to open water before freeze-up.")
  game.skip(10s)
  expect game.clock() == "8:50"
  game.tab.click("Pause")
  game.skip(10s)
  game.tab.click("Pause")
  game.tab.click("Guide")
  game.skip(10s)
  expect game.clock() == "8:50"
  game.tab.click("Back to the ice")
  game.tab.click("Fast forward")
  game.skip(10s)
  expect game.clock() == "8:10"
}

test "a seed that isn't a number opens a season all the same, and stays in the address" {
  set_time_limit(30m)
  game = Game.for_words("/?seed=abc")
  expect game.tab.count(css(".pod")) == 3
    and game.clock() == "9:00"
    and game.tab.address() == "/?seed=abc"
}

test "notices come at 5:30, 5:00 and 1:00, and none outlasts the season" {
  set_time_limit(30m)
  game = Game.for_words("/?seed=7")
  game.tab.press("f")
  for (time, reading, notice) in [
    (52_500ms, "5:30", "The deep cold comes in 30 seconds."),
    (7500ms, "5:00", "The deep cold has begun."),
    (1m, "1:00", "Freeze-up comes in a minute."),
  ] {
    game.skip(time - 250ms)
    expect not game.notices().contains(notice)
    game.skip(250ms)
    expect game.clock() == reading and game.notices().contains(notice)
  }

  // A notice stays while the pointer is on its button.
  game.tab.hover(css(".toast button"))
  wait(14s)
  expect game.notices().contains("Freeze-up comes in a minute.")
  wait_for_result(game)
  expect game.notices() == ""
}

test "the endless migration has no clock, and seed 7 gets 54 out in 20 minutes" {
  set_time_limit(120m)
  game = Game.for_words("/?seed=7&endless")
  expect game.tally() == "0" and game.tab.has_text(css("hgroup p"), "Get the pods to open water.")
  game.tab.press("f")
  game.skip(5m)
  expect game.tally() == "54"
    and game.tab.count(css(".clock")) == 0
    and game.tab.count(css("dialog")) == 0
}

// ## Notices over the ice

// Seed 7 at 4:58, in a window of 1280 by 720. Two notices lie ahead of the Hoarfrost pod.
fn open_with_notices() -> Game {
  var game = Game.for_words("/?seed=7")
  game.tab.press("f")
  game.skip(1m)
  game.tab.press("f")
  game.resize(1280, 720)
  wait(2s)
  expect game.clock() == "4:58" and game.tab.count(css(".toast")) == 2
  game
}

test "a mouse or a finger on a notice opens a hole beneath it, and the notice still goes" {
  set_time_limit(30m)
  (device, pixel) = (each(Device.mouse, Device.finger), vec2(1010, 170))
  game = open_with_notices()
  spot = BoundingBox { x: F64(pixel.x), y: F64(pixel.y), width: 1.0, height: 1.0 }
  expect game.tab.bounding_boxes(css(".toast")).any(notice => is_inside(spot, notice))
  game.redraw()
  expect not is_pool(game.color_at(pixel))
  game.tap(device, pixel)
  wait(1250ms)
  game.redraw()
  expect is_pool(game.color_at(pixel))
  wait(5750ms)
  expect game.clock() == "4:50" and game.notices() == ""
}

fn middle_of(box: BoundingBox) -> Vec2 {
  vec2(F32(box.x + box.width / 2.0), F32(box.y + box.height / 2.0))
}

// The points are too close for a tooltip to fit between them. A move fails if one is covered.
test "nothing but a button comes between the pointer and the ice" {
  set_time_limit(60m)
  var game = open_with_notices()
  game.tab.tap(css("canvas"))
  game.tab.press("tab")
  wait(500ms)
  for (width, height) in [(1280, 720), (390, 780), (844, 340)] {
    game.resize(width, height)
    expect game.tab.count(css(".toast, .strength")) == 3 and game.tab.count(role(:tooltip)) == 1
    buttons = game.tab.bounding_boxes(css("button"))
    for y in 5..height by 20 {
      for x in 5..width by 60 {
        spot = BoundingBox { x: F64(x - 1), y: F64(y - 1), width: 2.0, height: 2.0 }
        if not buttons.any(button => button.overlaps(spot)) {
          game.move(:mouse, vec2(F32(x), F32(y)))
        }
      }
    }
  }
}

test "only a Dismiss button keeps notices up, and a press on it just takes its own away" {
  set_time_limit(30m)
  device = each(Device.mouse, Device.finger)
  game = open_with_notices()

  // A finger on the sea brings up the strength. The buttons are over the sea too, till it's zoomed.
  game.tap(:finger, vec2(1200, 400))
  wait(250ms)
  for _ in 0..3 { game.tab.press("+") }
  button = css(".toast:last-of-type button")
  game.tab.focus(button)
  wait(6s)
  game.tab.hover(button)
  game.tab.focus(css("canvas"))
  wait(6s)
  expect game.tab.count(css(".toast")) == 2

  pixel = middle_of(game.tab.bounding_box(button))
  if device == :finger {
    game.move(:mouse, vec2(100, 300))
    game.tab.tap(button)
  } else {
    game.tab.click(button)
  }

  expect game.tab.count(css(".toast")) == 1 and game.notices().starts_with("All 8 of the Ivory pod")
  wait(250ms)
  expect game.strength() == 100
  wait(4500ms)
  game.redraw()
  expect game.notices() == "" and not is_pool(game.color_at(pixel))

  // A press on the ice there would have shown.
  game.tap(device, pixel)
  wait(4750ms)
  game.redraw()
  expect is_pool(game.color_at(pixel))
}

// ## The result

fn hurry_to_last_second(game: Game) {
  expect game.clock() == "9:00"
  game.tab.press("f")
  game.skip(134_750ms)
  game.tab.press("f")
  expect game.clock() == "0:01" and not has_result(game)
}

fn has_result(game: Game) -> Bool { game.tab.is_visible(css(".result")) }

fn wait_for_result(game: Game) { expect becomes_true(1m, () => has_result(game)) }

fn result_lines(game: Game) -> List<Text> { game.tab.texts(css(".result :is(h2, p, li)")) }

const left_alone: List<Text> = [
  "15 of 46 whales reached open water",
  "Aurora pod, 7 whales: reached open water",
  "Lantern pod, 6 whales: wintering 90 m west of the sea",
  "Ivory pod, 8 whales: reached open water",
  "Hoarfrost pod, 7 whales: wintering 47 m west of the sea",
  "Solstice pod, 6 whales: wintering 210 m west of the sea",
  "Canary pod, 7 whales: never entered the sound",
  "Polaris pod, 5 whales: never entered the sound",
]

test "the result lists the pods, and a mouse, a finger or the keys close it and bring it back" {
  set_time_limit(30m)
  var game = Game.for_words("/?seed=7")
  hurry_to_last_second(game)
  wait_for_result(game)
  expect result_lines(game) == left_alone and game.clock() == "0:00" and game.tally() == "15 of 46"
  expect game.tab.texts(css(".pod .doing")) == List.filled(3, "Wintering at this hole.")

  for (width, height) in small_windows { expect_result_fits(edit game, width, height) }
  game.resize(768, 576)
  game.tab.press("escape")
  game.skip(10s)
  expect not has_result(game)
  game.tab.press("tab")
  expect game.tab.is_focused("Result")
  game.tab.press("enter")
  expect result_lines(game) == left_alone
  game.tab.press("tab")
  expect game.tab.is_focused("Watch")
  game.tab.press("space")
  expect not has_result(game)

  for is_finger in [false, true] {
    for label in ["Result", "Watch"] {
      wait(1s)
      if is_finger { game.tab.tap(label) } else { game.tab.click(label) }
      expect result_lines(game) == if label == "Result" { left_alone } else { [] }
    }
  }
}

// What the page says of the pods in each of a season's first seconds.
fn first_seconds(game: Game) -> List<Text> {
  var said = List<Text>()
  expect becomes_true(2s, () => game.clock() == "9:00")
  for _ in 0..12 {
    said += [game.clock(), game.tally()] + game.tab.texts(css(".pod"))
    game.skip(1s)
  }

  said
}

// A pixel for each waiting pod that has no hole in reach. They're in the south, clear of notices,
// and odd, so that none is halfway between two centimeters.
fn aims(twin: Migration, pane: Pane) -> List<Vec2> {
  twin.pods.filter_map(pod => {
    home = meters.of(pod.home())
    ahead = try aim_for(pod, twin, (vec2(home.x + 120, 95) - home).normalize_or_zero())
    pane.pixel_of(ahead).map(at => (at / 2).round() * 2 + 1)
  })
}

// Plays seed 7 at fast forward until it's over. Its twin gets the same pushes, and says where.
fn play_well(game: Game) -> Migration {
  var twin = Migration(7, mode: :season)
  game.tab.press("f")
  while twin.season?.ticks_left != 5400 - 120 { twin.tick() }
  while twin.outcome() is none {
    expect game.tab.texts(css(".pod .doing"))
      == report.of(twin).pods.map(pod => as_read(pod.status))
    pixels = aims(twin, game.pane).filter(pixel => pixel.y > 260 or pixel.x < 350)
    for pixel in pixels {
      game.tap(:finger, pixel)
      twin.push(game.pane.place_of(pixel), is_first: true)
    }

    wait(250ms)
    game.skip(750ms)
    for _ in 0..40 { twin.tick() }
  }

  twin
}

test "a won season shows its time to spare, and trying again starts it afresh" {
  set_time_limit(30m)
  var game = Game.for_words("/?seed=7")
  at_first = first_seconds(game)
  outcome = play_well(game).outcome() else panic("no result")
  spare = outcome.ticks_left.ceil_div(10)
  reading = "{spare / 60}:{(spare % 60).zero_pad(2)}"
  expect outcome.is_won() and spare > 0 and game.clock() == reading and game.tally() == "46 of 46"
  for (width, height) in small_windows { expect_result_fits(edit game, width, height) }
  expect result_lines(game)
    == ["46 of 46 whales reached open water", "Every pod is out, with {reading} to spare."]
      + left_alone[1..].map(line => "{line.cut(':').0}: reached open water")

  game.tab.click("Watch")
  game.tab.click("Pause")
  game.tab.click("Result")
  expect game.notices() == "" and game.clock() == reading
  game.tab.click("Try again")
  expect game.notices() == "" and not has_result(game) and not game.tab.is_visible("Result")
  expect game.tab.is_focused(css("canvas"))
  expect ["Pause", "Fast forward"].all(
    label => game.tab.attribute(label, "aria-pressed") == "false"
  )
  game.resize(768, 576)
  expect first_seconds(game) == at_first and game.strength() == 100
}

// A season is slow to play, so this does all that it can with two of them.
test "a press that's under way chooses nothing, and a fresh one starts the same season or another" {
  set_time_limit(40m)
  game = Game.for_words("/?seed=7")
  hurry_to_last_second(game)
  game.land(:mouse, vec2(300, 200))
  for key in ["enter", "space"] { game.tab.key_down(key) }
  wait_for_result(game)
  game.tab.point_at("Try again", 5.0, 5.0)
  game.release(:mouse)
  for key in ["enter", "space"] {
    game.tab.key_repeat(key)
    game.tab.key_up(key)
  }

  wait(1s)
  expect has_result(game) and game.clock() == "0:00"
  button = game.tab.bounding_box("Try again")
  game.tab.press("shift+tab")
  game.tab.press_in("Try again", "enter")
  expect becomes_true(1s, () => game.clock() == "9:00") and not has_result(game)

  // This time a pod is being followed, and a finger is down just where the button will be.
  hurry_to_last_second(game)
  game.tab.click(css(".pod strong", text: "Lantern pod"))
  expect game.tab.count(css(".pod[aria-pressed=true]")) == 1
  game.land(:finger, vec2(F32(button.x + 5.0), F32(button.y + 5.0)))
  wait_for_result(game)
  game.release(:finger)
  wait(1s)
  expect result_lines(game) == left_alone

  game.tab.tap("New season")
  fresh = first_seconds(game)
  expect game.tab.count(css(".pod[aria-pressed=true]")) == 0 and game.clock() == "8:48"
  address = game.tab.address()
  expect address.starts_with("/?seed=") and address != "/?seed=7"
  game.tab.close()
  expect fresh == first_seconds(Game.for_words(address))
}

// ## Small windows

const small_windows = [(390, 780), (844, 340)]

// All that's in the masthead is in the window, and none of it lies over the rest.
fn expect_masthead_fits(game: Game) {
  parts = game.tab.bounding_boxes(css("h1, hgroup p, .season > button, .clock, .tally, .toolbar"))
  expect game.tab.is_visible(css(".clock"))
    and game.tab.is_visible(css(".tally"))
    and parts.size >= 5
  for k, part in parts {
    expect is_inside(part, game.window()) and not parts[..k].any(other => other.overlaps(part))
  }
}

// It needs no scrolling.
fn expect_result_fits(edit game: Game, width: Int, height: Int) {
  game.resize(width, height)
  expect_masthead_fits(game)
  result = game.tab.bounding_box(css(".result"))
  parts = game.tab.bounding_boxes(css(".result :is(h2, p, li, button)"))
  expect is_inside(result, game.window())
  expect parts.size >= 11 and parts.all(part => is_inside(part, result))
}

test "in a small window, each card shows its calf's range, in no more room than before" {
  set_time_limit(30m)
  var game = Game.for_words("/?seed=7&endless")
  game.skip(500ms)
  game.tab.press("f")

  // These were measured a minute apart, when a phone's cards left out the range.
  for heights in [[184.1, 104.5], [167.0, 137.7], [149.8, 120.5]] {
    for k, (width, height) in small_windows {
      game.resize(width, height)
      expect game.tab.bounding_box(css(".cards")).height <= heights[k]
      cards = game.tab.bounding_boxes(css(".pod"))
      ranges = game.tab.bounding_boxes(css(".pod small"))
      expect cards.size >= 3 and game.tab.texts(css(".pod small")).size == cards.size
      for place, range in ranges { expect range.width > 80.0 and is_inside(range, cards[place]) }
    }

    game.resize(768, 576)
    game.skip(15s)
  }
}

test "in a small window, the clock and the tally are in view, in no more room than before" {
  set_time_limit(30m)
  has_touch_screen = each(false, true)
  var game = Game.for_words("/?seed=7", has_touch_screen: has_touch_screen)
  for k, (width, height) in small_windows {
    game.resize(width, height)
    expect_masthead_fits(game)

    // These were measured before there was a clock.
    before = [if has_touch_screen { 198.6 } else { 157.5 }, 129.1]
    expect game.tab.bounding_box(css(".masthead")).height <= before[k]
  }

  game.resize(320, 600)
  expect_masthead_fits(game)
}

// ## Strength on a touch screen

fn is_amber(game: Game) -> Bool { game.tab.is_visible(css(".strength.weak")) }

// The bar is as full as it says, and lies clear of all else that's to be read.
fn expect_strength_in_view(game: Game) {
  meter = game.tab.bounding_box(css(".strength"))
  expect is_inside(meter, game.window())
  others = game.tab.bounding_boxes(css("h1, hgroup p, .clock, .tally, .toolbar, .pod, .toast"))
  expect not others.any(other => other.overlaps(meter))
  [bar, fill] = game.tab.bounding_boxes(css(".strength .bar, .strength .fill")) else panic("no bar")
  expect bar.width > 60.0 and (fill.width / bar.width * 100.0 - F64(game.strength())).abs() < 1.0
}

test "after six taps, strength is in view and amber with no finger down, and then it returns" {
  set_time_limit(30m)
  (width, height, first_tap, gap) =
    each<(Int, Int, Vec2, F32)>((390, 780, vec2(40, 320), 50), (844, 340, vec2(90, 60), 80))
  var game = Game.for_words("/?seed=7", has_touch_screen: true)
  game.resize(width, height)
  wait(250ms)
  for k in 0..6 {
    game.tap(:finger, first_tap + vec2(F32(k) * gap, 0))
    wait(250ms)
  }

  expect_strength_in_view(game)
  expect 4 <= game.strength() <= 9 and is_amber(game)
  before = game.strength()
  wait(10s)
  expect_strength_in_view(game)
  expect 27 <= game.strength() - before <= 28 and not is_amber(game)
}

test "once a finger has touched the ice, strength shows, and is amber just when a tap opens nothing" {
  set_time_limit(30m)
  var game = open_with_notices()
  game.tab.tap("See the whole sound")
  game.tap(:mouse, vec2(1200, 400))
  wait(250ms)
  expect not game.tab.is_visible(css(".strength"))

  // That's the sea, where a press costs nothing.
  game.tap(:finger, vec2(1200, 400))
  wait(250ms)
  for (width, height) in [(390, 780), (844, 340), (1280, 720)] {
    game.resize(width, height)
    expect_strength_in_view(game)
  }

  // These are on bare ice, 15 meters apart.
  var rng = random.new(1), refused = 0
  for k in 0..15 {
    wait(250ms * rng.below(16))
    (before, was_amber) = (game.strength(), is_amber(game))
    device: Device = if rng.chance(0.7) { :finger } else { :mouse }
    game.tap(device, vec2(230, 300) + vec2(F32(k % 5), F32(k / 5)) * 76)
    wait(250ms)
    expect (game.strength() >= before) == was_amber
    refused += Int(was_amber)
  }

  expect 3 <= refused <= 12
}
