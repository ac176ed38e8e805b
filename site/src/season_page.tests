// A season as the page shows it. Little is drawn here, which lets whole seasons pass quickly.
import shading { Vec2, vec2 }
import test_tabs { becomes_true, css, wait }
import ./life/helpers { aim_for }
import ./life/meters
import ./life/migration { Migration }
import ./page_helpers { Game, Pane, as_read }
import ./report
import ./small_windows { expect_result_fits }

with test_tabs

test "the README's example plays as it says" {
  set_time_limit(30m)
  game = Game.for_words("/?seed=3")
  game.tab.press("p")
  expect aurora_says(game) == "The next hole is 52 m on: too far for Pip."

  // The pod is at (106, 85), and Pip can swim 42 meters.
  game.tap(:mouse, game.pane.pixel_of(vec2(146, 85)))
  game.tab.press("p")
  game.skip(12s)
  expect aurora_says(game) == "Gathering for a crossing of 40 m."
  game.skip(10s)
  expect aurora_says(game) == "Resting while Pip nurses."
}

// The Aurora pod is the farthest east.
fn aurora_says(game: Game) -> Text {
  expect game.tab.texts(css(".pod strong"))[2] == "Aurora pod"
  game.tab.texts(css(".pod .doing"))[2]
}

// ## The clock

test "the clock keeps the world's time" {
  set_time_limit(30m)
  game = Game.for_words("/?seed=7")
  expect game.clock() == "9:00" and game.tally() == "0 of 46"
  expect game.tab.has_text(css(".tally"), "reached open water")
  expect game.tab.has_text(css("hgroup p"), "Get seven pods to open water before freeze-up.")
  game.skip(10s)
  expect game.clock() == "8:50"
  game.tab.click("Pause")
  game.skip(10s)
  game.tab.click("Pause")
  game.tab.click("Guide")
  game.skip(10s)
  expect game.clock() == "8:50"
  game.tab.click("Back to the ice")
  game.tab.click("Fast forward")
  game.skip(10s)
  expect game.clock() == "8:10"
}

test "a seed that isn't a number opens a season all the same, and stays in the address" {
  set_time_limit(30m)
  game = Game.for_words("/?seed=abc")
  expect game.tab.count(css(".pod")) == 3
    and game.clock() == "9:00"
    and game.tab.address() == "/?seed=abc"
}

test "notices come at 5:30, 5:00 and 1:00, and none outlasts the season" {
  set_time_limit(30m)
  game = Game.for_words("/?seed=7")
  game.tab.press("f")
  for (time, reading, notice) in [
    (52_500ms, "5:30", "The deep cold comes in 30 seconds."),
    (7500ms, "5:00", "The deep cold has begun."),
    (1m, "1:00", "Freeze-up comes in a minute."),
  ] {
    game.skip(time - 250ms)
    expect not game.notices().contains(notice)
    game.skip(250ms)
    expect game.clock() == reading and game.notices().contains(notice)
  }

  // A notice stays while the pointer is on its button.
  game.tab.hover(css(".toast button"))
  wait(14s)
  expect game.notices().contains("Freeze-up comes in a minute.")
  wait_for_result(game)
  expect game.notices() == ""
}

test "the endless migration has no clock, and seed 7 gets 54 out in 20 minutes" {
  set_time_limit(120m)
  game = Game.for_words("/?seed=7&endless")
  expect game.tally() == "0" and game.tab.has_text(css("hgroup p"), "Get the pods to open water.")
  game.tab.press("f")
  game.skip(5m)
  expect game.tally() == "54"
    and game.tab.count(css(".clock")) == 0
    and game.tab.count(css("dialog")) == 0
}

// ## The result

fn hurry_to_last_second(game: Game) {
  expect game.clock() == "9:00"
  game.tab.press("f")
  game.skip(134_750ms)
  game.tab.press("f")
  expect game.clock() == "0:01" and not has_result(game)
}

fn has_result(game: Game) -> Bool { game.tab.is_visible(css(".result")) }

fn wait_for_result(game: Game) { expect becomes_true(1m, () => has_result(game)) }

fn result_lines(game: Game) -> List<Text> { game.tab.texts(css(".result :is(h2, p, li)")) }

const left_alone: List<Text> = [
  "15 of 46 whales reached open water",
  "Aurora pod, 7 whales: reached open water",
  "Lantern pod, 6 whales: wintering 90 m west of the sea",
  "Ivory pod, 8 whales: reached open water",
  "Hoarfrost pod, 7 whales: wintering 47 m west of the sea",
  "Solstice pod, 6 whales: wintering 210 m west of the sea",
  "Canary pod, 7 whales: never entered the sound",
  "Polaris pod, 5 whales: never entered the sound",
]

test "the result lists the pods, and a mouse, a finger or the keys close it and bring it back" {
  set_time_limit(30m)
  var game = Game.for_words("/?seed=7")
  hurry_to_last_second(game)
  wait_for_result(game)
  expect result_lines(game) == left_alone and game.clock() == "0:00" and game.tally() == "15 of 46"
  expect game.tab.texts(css(".pod .doing")) == List.filled(3, "Wintering at this hole.")

  expect_result_fits(edit game)
  game.resize(768, 576)
  game.tab.press("escape")
  game.skip(10s)
  expect not has_result(game)
  game.tab.press("tab")
  expect game.tab.is_focused("Result")
  game.tab.press("enter")
  expect result_lines(game) == left_alone
  game.tab.press("tab")
  expect game.tab.is_focused("Watch")
  game.tab.press("space")
  expect not has_result(game)

  for is_finger in [false, true] {
    for label in ["Result", "Watch"] {
      wait(1s)
      if is_finger { game.tab.tap(label) } else { game.tab.click(label) }
      expect result_lines(game) == if label == "Result" { left_alone } else { [] }
    }
  }
}

// What the page says of the pods in each of a season's first seconds.
fn first_seconds(game: Game) -> List<Text> {
  var said = List<Text>()
  expect becomes_true(2s, () => game.clock() == "9:00")
  for _ in 0..12 {
    said += [game.clock(), game.tally()] + game.tab.texts(css(".pod"))
    game.skip(1s)
  }

  said
}

// A pixel for each waiting pod that has no hole in reach. They're in the south, clear of notices,
// and odd, so that none is halfway between two centimeters.
fn aims(twin: Migration, pane: Pane) -> List<Vec2> {
  twin.pods.filter_map(pod => {
    home = meters.of(pod.home())
    ahead = try aim_for(pod, twin, (vec2(home.x + 120, 95) - home).normalize_or_zero())
    pane.pixel_of(ahead).map(at => (at / 2).round() * 2 + 1)
  })
}

// Plays seed 7 at fast forward until it's over. Its twin gets the same pushes, and says where.
fn play_well(game: Game) -> Migration {
  var twin = Migration(7, mode: :season)
  game.tab.press("f")
  while twin.season?.ticks_left != 5400 - 120 { twin.tick() }
  while twin.outcome() is none {
    expect game.tab.texts(css(".pod .doing"))
      == report.of(twin).pods.map(pod => as_read(pod.status))
    pixels = aims(twin, game.pane).filter(pixel => pixel.y > 260 or pixel.x < 350)
    for pixel in pixels {
      game.tap(:finger, pixel)
      twin.push(game.pane.place_of(pixel), is_first: true)
    }

    wait(250ms)
    game.skip(750ms)
    for _ in 0..40 { twin.tick() }
  }

  twin
}

test "a won season shows its time to spare, and trying again starts it afresh" {
  set_time_limit(30m)
  var game = Game.for_words("/?seed=7")
  at_first = first_seconds(game)
  outcome = play_well(game).outcome() else panic("no result")
  spare = outcome.ticks_left.ceil_div(10)
  reading = "{spare / 60}:{(spare % 60).zero_pad(2)}"
  expect outcome.is_won() and spare > 0 and game.clock() == reading and game.tally() == "46 of 46"
  expect_result_fits(edit game)
  expect result_lines(game)
    == ["46 of 46 whales reached open water", "Every pod is out, with {reading} to spare."]
      + left_alone[1..].map(line => "{line.cut(':').0}: reached open water")

  game.tab.click("Watch")
  game.tab.click("Pause")
  game.tab.click("Result")
  expect game.notices() == "" and game.clock() == reading
  game.tab.click("Try again")
  expect game.notices() == "" and not has_result(game) and not game.tab.is_visible("Result")
  expect game.tab.is_focused(css("canvas"))
  expect ["Pause", "Fast forward"].all(
    label => game.tab.attribute(label, "aria-pressed") == "false"
  )
  game.resize(768, 576)
  expect first_seconds(game) == at_first and game.strength() == 100
}

// A season is slow to play, so this does all that it can with two of them.
test "a press that's under way chooses nothing, and a fresh one starts the same season or another" {
  set_time_limit(40m)
  game = Game.for_words("/?seed=7")
  hurry_to_last_second(game)
  game.land(:mouse, vec2(300, 200))
  for key in ["enter", "space"] { game.tab.key_down(key) }
  wait_for_result(game)
  game.tab.point_at("Try again", 5.0, 5.0)
  game.release(:mouse)
  for key in ["enter", "space"] {
    game.tab.key_repeat(key)
    game.tab.key_up(key)
  }

  wait(1s)
  expect has_result(game) and game.clock() == "0:00"
  button = game.tab.bounding_box("Try again")
  game.tab.press("shift+tab")
  game.tab.press_in("Try again", "enter")
  expect becomes_true(1s, () => game.clock() == "9:00") and not has_result(game)

  // This time a pod is being followed, and a finger is down just where the button will be.
  hurry_to_last_second(game)
  game.tab.click(css(".pod strong", text: "Lantern pod"))
  expect game.tab.count(css(".pod[aria-pressed=true]")) == 1
  game.land(:finger, vec2(F32(button.x + 5.0), F32(button.y + 5.0)))
  wait_for_result(game)
  game.release(:finger)
  wait(1s)
  expect result_lines(game) == left_alone

  game.tab.tap("New season")
  fresh = first_seconds(game)
  expect game.tab.count(css(".pod[aria-pressed=true]")) == 0 and game.clock() == "8:48"
  address = game.tab.address()
  expect address.starts_with("/?seed=") and address != "/?seed=7"
  game.tab.close()
  expect fresh == first_seconds(Game.for_words(address))
}
