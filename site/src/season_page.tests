// A season as the page shows it. Little is drawn here, which lets whole seasons pass quickly.
import random
import shading { Vec2, vec2 }
import test_tabs { BoundingBox, BrowserTab, becomes_true, css, open_blank_tab, role, wait }
import ./helpers { as_read, is_pool }
import ./life/helpers as playing { aim_for }
import ./life/meters
import ./life/migration { Migration }
import ./report

with test_tabs

fn open(address: Str, has_touch_screen: Bool = false) -> BrowserTab {
  tab = open_blank_tab()
  tab.add_gpu()
  if has_touch_screen { tab.add_touch_screen() }
  tab.set_frame_rate(4)
  tab.set_gpu_drawing(false)
  tab.resize(768, 576, pixel_ratio: 0.25)
  tab.visit(address)
  expect becomes_true(2s, () => tab.count(css(".pod")) == 3)
  tab
}

// Even a frame that isn't drawn takes time for each of its pixels. Both windows have just the same
// shape, so a tap lands in the same place whichever the page thinks that it has.
fn pass(tab: BrowserTab, time: Duration) {
  tab.resize(160, 120, pixel_ratio: 0.25)
  wait(time)
  tab.resize(768, 576, pixel_ratio: 0.25)
}

fn clock(tab: BrowserTab) -> Text { tab.texts(css(".clock")).join("") }

fn tally(tab: BrowserTab) -> Text { tab.texts(css(".tally strong")).join("") }

fn notices(tab: BrowserTab) -> Text { tab.texts(css(".toast")).join("\n") }

test "the clock keeps the world's time" {
  set_time_limit(30m)
  tab = open("/?seed=7")
  expect clock(tab) == "9:00" and tally(tab) == "0 of 46"
  expect tab.has_text(css(".tally"), "reached open water")
  expect tab.has_text(css("hgroup p"), "Get seven pods to open water before freeze-up.")
  pass(tab, 10s)
  expect clock(tab) == "8:50"
  tab.click("Pause")
  pass(tab, 10s)
  tab.click("Pause")
  tab.click("Guide")
  pass(tab, 10s)
  expect clock(tab) == "8:50"
  tab.click("Back to the ice")
  tab.click("Fast forward")
  pass(tab, 10s)
  expect clock(tab) == "8:10"
}

test "a seed that isn't a number opens a season all the same, and stays in the address" {
  set_time_limit(30m)
  tab = open("/?seed=abc")
  expect tab.count(css(".pod")) == 3 and clock(tab) == "9:00" and tab.address() == "/?seed=abc"
}

test "notices come at 5:30, 5:00 and 1:00, and none outlasts the season" {
  set_time_limit(30m)
  tab = open("/?seed=7")
  tab.press("f")
  for (time, reading, notice) in [
    (52_500ms, "5:30", "The deep cold comes in 30 seconds."),
    (7500ms, "5:00", "The deep cold has begun."),
    (1m, "1:00", "Freeze-up comes in a minute."),
  ] {
    pass(tab, time - 250ms)
    expect not notices(tab).contains(notice)
    pass(tab, 250ms)
    expect clock(tab) == reading and notices(tab).contains(notice)
  }

  // A notice stays while the pointer is on its button.
  tab.hover(css(".toast button"))
  wait(14s)
  expect notices(tab).contains("Freeze-up comes in a minute.")
  wait_for_result(tab)
  expect notices(tab) == ""
}

test "the endless migration has no clock, and seed 7 gets 54 out in 20 minutes" {
  set_time_limit(120m)
  tab = open("/?seed=7&endless")
  expect tally(tab) == "0" and tab.has_text(css("hgroup p"), "Get the pods to open water.")
  tab.press("f")
  pass(tab, 5m)
  expect tally(tab) == "54" and tab.count(css(".clock")) == 0 and tab.count(css("dialog")) == 0
}

// ## Notices over the ice

// Seed 7 at 4:58, in a window of 1280 by 720. Two notices lie ahead of the Hoarfrost pod.
fn open_with_notices() -> BrowserTab {
  tab = open("/?seed=7")
  tab.press("f")
  pass(tab, 1m)
  tab.press("f")
  tab.resize(1280, 720, pixel_ratio: 0.25)
  wait(2s)
  expect clock(tab) == "4:58" and tab.count(css(".toast")) == 2
  tab
}

// The mouse stays where it clicked.
fn press_at(tab: BrowserTab, x: F64, y: F64, is_finger: Bool) {
  if is_finger {
    tab.finger_down(css("canvas"), x, y)
    tab.finger_up()
  } else {
    tab.point_at(css("canvas"), x, y)
    tab.pointer_down()
    tab.pointer_up()
  }
}

fn draw_frame(tab: BrowserTab) {
  tab.set_gpu_drawing(true)
  wait(250ms)
  tab.set_gpu_drawing(false)
}

test "a mouse or a finger on a notice opens a hole beneath it, and the notice still goes" {
  set_time_limit(30m)
  is_finger = each(false, true)
  tab = open_with_notices()
  spot = BoundingBox { x: 1010.0, y: 170.0, width: 1.0, height: 1.0 }
  expect tab.bounding_boxes(css(".toast")).any(notice => is_inside(spot, notice))
  draw_frame(tab)
  expect not is_pool(tab.color_at(css("canvas"), spot.x, spot.y))
  press_at(tab, spot.x, spot.y, is_finger)
  wait(1500ms)
  draw_frame(tab)
  expect is_pool(tab.color_at(css("canvas"), spot.x, spot.y))
  wait(6s)
  expect clock(tab) == "4:50" and notices(tab) == ""
}

fn middle_of(box: BoundingBox) -> (F64, F64) { (box.x + box.width / 2.0, box.y + box.height / 2.0) }

// The points are too close for a tooltip to fit between them. `point_at` fails if one is covered.
test "nothing but a button comes between the pointer and the ice" {
  set_time_limit(60m)
  tab = open_with_notices()
  tab.tap(css("canvas"))
  tab.press("tab")
  wait(500ms)
  for (width, height) in [(1280, 720), (390, 780), (844, 340)] {
    tab.resize(width, height, pixel_ratio: 0.25)
    expect tab.count(css(".toast, .strength")) == 3 and tab.count(role(:tooltip)) == 1
    buttons = tab.bounding_boxes(css("button"))
    for y in 5..height by 20 {
      for x in 5..width by 60 {
        spot = BoundingBox { x: F64(x - 1), y: F64(y - 1), width: 2.0, height: 2.0 }
        if not buttons.any(button => button.overlaps(spot)) {
          tab.point_at(css("canvas"), F64(x), F64(y))
        }
      }
    }
  }
}

test "only a Dismiss button keeps notices up, and a press on it just takes its own away" {
  set_time_limit(30m)
  is_finger = each(false, true)
  tab = open_with_notices()

  // A finger on the sea brings up the strength. The buttons are over the sea too, till it's zoomed.
  press_at(tab, 1200.0, 400.0, true)
  wait(250ms)
  for _ in 0..3 { tab.press("+") }
  button = css(".toast:last-of-type button")
  tab.focus(button)
  wait(6s)
  tab.hover(button)
  tab.focus(css("canvas"))
  wait(6s)
  expect tab.count(css(".toast")) == 2

  (x, y) = middle_of(tab.bounding_box(button))
  if is_finger {
    tab.point_at(css("canvas"), 100.0, 300.0)
    tab.tap(button)
  } else {
    tab.click(button)
  }

  expect tab.count(css(".toast")) == 1 and notices(tab).starts_with("All 8 of the Ivory pod")
  wait(250ms)
  expect strength(tab) == 100
  wait(4750ms)
  draw_frame(tab)
  expect notices(tab) == "" and not is_pool(tab.color_at(css("canvas"), x, y))

  // A press on the ice there would have shown.
  press_at(tab, x, y, is_finger)
  wait(5s)
  draw_frame(tab)
  expect is_pool(tab.color_at(css("canvas"), x, y))
}

// ## The result

fn hurry_to_last_second(tab: BrowserTab) {
  expect clock(tab) == "9:00"
  tab.press("f")
  pass(tab, 134_750ms)
  tab.press("f")
  expect clock(tab) == "0:01" and not has_result(tab)
}

fn has_result(tab: BrowserTab) -> Bool { tab.is_visible(css(".result")) }

fn wait_for_result(tab: BrowserTab) { expect becomes_true(1m, () => has_result(tab)) }

fn result_lines(tab: BrowserTab) -> List<Text> { tab.texts(css(".result :is(h2, p, li)")) }

const left_alone: List<Text> = [
  "15 of 46 whales reached open water",
  "Aurora pod, 7 whales: reached open water",
  "Lantern pod, 6 whales: wintering 90 m west of the sea",
  "Ivory pod, 8 whales: reached open water",
  "Hoarfrost pod, 7 whales: wintering 47 m west of the sea",
  "Solstice pod, 6 whales: wintering 210 m west of the sea",
  "Canary pod, 7 whales: never entered the sound",
  "Polaris pod, 5 whales: never entered the sound",
]

test "the result lists the pods, and a mouse, a finger or the keys close it and bring it back" {
  set_time_limit(30m)
  tab = open("/?seed=7")
  hurry_to_last_second(tab)
  wait_for_result(tab)
  expect result_lines(tab) == left_alone and clock(tab) == "0:00" and tally(tab) == "15 of 46"
  expect tab.texts(css(".pod .doing")) == List.filled(3, "Wintering at this hole.")

  for (width, height) in small_windows { expect_result_fits(tab, width, height) }
  tab.resize(768, 576, pixel_ratio: 0.25)
  tab.press("escape")
  pass(tab, 10s)
  expect not has_result(tab)
  tab.press("tab")
  expect tab.is_focused("Result")
  tab.press("enter")
  expect result_lines(tab) == left_alone
  tab.press("tab")
  expect tab.is_focused("Watch")
  tab.press("space")
  expect not has_result(tab)

  for is_finger in [false, true] {
    for label in ["Result", "Watch"] {
      wait(1s)
      if is_finger { tab.tap(label) } else { tab.click(label) }
      expect result_lines(tab) == if label == "Result" { left_alone } else { [] }
    }
  }
}

// What the page says of the pods in each of a season's first seconds.
fn first_seconds(tab: BrowserTab) -> List<Text> {
  var said = List<Text>()
  expect becomes_true(2s, () => clock(tab) == "9:00")
  for _ in 0..12 {
    said += [clock(tab), tally(tab)] + tab.texts(css(".pod"))
    pass(tab, 1s)
  }

  said
}

const top_left: Vec2 = vec2(-6, -22.5)
const meters_per_pixel: F32 = 0.328125

// A pixel for each waiting pod that has no hole in reach. They're in the south, clear of notices,
// and odd, so that none is halfway between two centimeters.
fn aims(twin: Migration) -> List<Vec2> {
  twin.pods.filter_map(pod => {
    home = meters.of(pod.home())
    ahead = try aim_for(pod, twin, (vec2(home.x + 120, 95) - home).normalize_or_zero())
    ((ahead - top_left) / meters_per_pixel).map(at => (at / 2).round() * 2 + 1)
  })
}

// Plays seed 7 at fast forward until it's over. Its twin gets the same pushes, and says where.
fn play_well(tab: BrowserTab) -> Migration {
  var twin = Migration(7, mode: :season)
  tab.press("f")
  while twin.season?.ticks_left != 5400 - 120 { twin.tick() }
  while twin.outcome() is none {
    expect tab.texts(css(".pod .doing")) == report.of(twin).pods.map(pod => as_read(pod.status))
    pixels = aims(twin).filter(pixel => pixel.y > 260 or pixel.x < 350)
    for pixel in pixels {
      tab.finger_down(css("canvas"), F64(pixel.x), F64(pixel.y))
      tab.finger_up()
      twin.push(top_left + pixel * meters_per_pixel, is_first: true)
    }

    wait(250ms)
    pass(tab, 750ms)
    for _ in 0..40 { twin.tick() }
  }

  twin
}

test "a won season shows its time to spare, and trying again starts it afresh" {
  set_time_limit(30m)
  tab = open("/?seed=7")
  at_first = first_seconds(tab)
  outcome = play_well(tab).outcome() else panic("no result")
  spare = outcome.ticks_left.ceil_div(10)
  reading = "{spare / 60}:{(spare % 60).zero_pad(2)}"
  expect outcome.is_won() and spare > 0 and clock(tab) == reading and tally(tab) == "46 of 46"
  for (width, height) in small_windows { expect_result_fits(tab, width, height) }
  expect result_lines(tab)
    == ["46 of 46 whales reached open water", "Every pod is out, with {reading} to spare."]
      + left_alone[1..].map(line => "{line.cut(':').0}: reached open water")

  tab.click("Watch")
  tab.click("Pause")
  tab.click("Result")
  expect notices(tab) == "" and clock(tab) == reading
  tab.click("Try again")
  expect notices(tab) == "" and not has_result(tab) and not tab.is_visible("Result")
  expect tab.is_focused(css("canvas"))
  expect ["Pause", "Fast forward"].all(label => tab.attribute(label, "aria-pressed") == "false")
  expect first_seconds(tab) == at_first and strength(tab) == 100
}

// A season is slow to play, so this does all that it can with two of them.
test "a press that's under way chooses nothing, and a fresh one starts the same season or another" {
  set_time_limit(40m)
  tab = open("/?seed=7")
  hurry_to_last_second(tab)
  tab.point_at(css("canvas"), 300.0, 200.0)
  tab.pointer_down()
  for key in ["enter", "space"] { tab.key_down(key) }
  wait_for_result(tab)
  tab.point_at("Try again", 5.0, 5.0)
  tab.pointer_up()
  for key in ["enter", "space"] {
    tab.key_repeat(key)
    tab.key_up(key)
  }

  wait(1s)
  expect has_result(tab) and clock(tab) == "0:00"
  button = tab.bounding_box("Try again")
  tab.press("shift+tab")
  tab.press_in("Try again", "enter")
  expect becomes_true(1s, () => clock(tab) == "9:00") and not has_result(tab)

  // This time a pod is being followed, and a finger is down just where the button will be.
  hurry_to_last_second(tab)
  tab.click(css(".pod strong", text: "Lantern pod"))
  expect tab.count(css(".pod[aria-pressed=true]")) == 1
  tab.finger_down(css("canvas"), button.x + 5.0, button.y + 5.0)
  wait_for_result(tab)
  tab.finger_up()
  wait(1s)
  expect result_lines(tab) == left_alone

  tab.tap("New season")
  fresh = first_seconds(tab)
  expect tab.count(css(".pod[aria-pressed=true]")) == 0 and clock(tab) == "8:48"
  address = tab.address()
  expect address.starts_with("/?seed=") and address != "/?seed=7"
  tab.close()
  expect fresh == first_seconds(open(address))
}

// ## Small windows

const small_windows = [(390, 780), (844, 340)]

fn is_inside(box: BoundingBox, outer: BoundingBox) -> Bool {
  outer.x <= box.x
    and box.x + box.width <= outer.x + outer.width
    and outer.y <= box.y
    and box.y + box.height <= outer.y + outer.height
}

// All that's in the masthead is in the window, and none of it lies over the rest.
fn expect_masthead_fits(tab: BrowserTab, width: Int, height: Int) {
  window = BoundingBox { x: 0.0, y: 0.0, width: F64(width), height: F64(height) }
  parts = tab.bounding_boxes(css("h1, hgroup p, .season > button, .clock, .tally, .toolbar"))
  expect tab.is_visible(css(".clock")) and tab.is_visible(css(".tally")) and parts.size >= 5
  for k, part in parts {
    expect is_inside(part, window) and not parts[..k].any(other => other.overlaps(part))
  }
}

// It needs no scrolling.
fn expect_result_fits(tab: BrowserTab, width: Int, height: Int) {
  tab.resize(width, height, pixel_ratio: 0.25)
  expect_masthead_fits(tab, width, height)
  result = tab.bounding_box(css(".result"))
  parts = tab.bounding_boxes(css(".result :is(h2, p, li, button)"))
  expect is_inside(result, BoundingBox { x: 0.0, y: 0.0, width: F64(width), height: F64(height) })
  expect parts.size >= 11 and parts.all(part => is_inside(part, result))
}

test "in a small window, each card shows its calf's range, in no more room than before" {
  set_time_limit(30m)
  tab = open("/?seed=7&endless")
  pass(tab, 500ms)
  tab.press("f")

  // These were measured a minute apart, when a phone's cards left out the range.
  for heights in [[184.1, 104.5], [167.0, 137.7], [149.8, 120.5]] {
    for k, (width, height) in small_windows {
      tab.resize(width, height, pixel_ratio: 0.25)
      expect tab.bounding_box(css(".cards")).height <= heights[k]
      cards = tab.bounding_boxes(css(".pod"))
      ranges = tab.bounding_boxes(css(".pod small"))
      expect cards.size >= 3 and tab.texts(css(".pod small")).size == cards.size
      for place, range in ranges { expect range.width > 80.0 and is_inside(range, cards[place]) }
    }

    pass(tab, 15s)
  }
}

test "in a small window, the clock and the tally are in view, in no more room than before" {
  set_time_limit(30m)
  has_touch_screen = each(false, true)
  tab = open("/?seed=7", has_touch_screen: has_touch_screen)
  for k, (width, height) in small_windows {
    tab.resize(width, height, pixel_ratio: 0.25)
    expect_masthead_fits(tab, width, height)

    // These were measured before there was a clock.
    before = [if has_touch_screen { 198.6 } else { 157.5 }, 129.1]
    expect tab.bounding_box(css(".masthead")).height <= before[k]
  }

  tab.resize(320, 600, pixel_ratio: 0.25)
  expect_masthead_fits(tab, 320, 600)
}

// ## Strength on a touch screen

fn strength(tab: BrowserTab) -> Int {
  tab.attribute(css(".strength"), "aria-valuenow")?.to_int() else panic("no strength")
}

fn is_amber(tab: BrowserTab) -> Bool { tab.is_visible(css(".strength.weak")) }

// The bar is as full as it says, and lies clear of all else that's to be read.
fn expect_strength_in_view(tab: BrowserTab, width: Int, height: Int) {
  meter = tab.bounding_box(css(".strength"))
  expect is_inside(meter, BoundingBox { x: 0.0, y: 0.0, width: F64(width), height: F64(height) })
  others = tab.bounding_boxes(css("h1, hgroup p, .clock, .tally, .toolbar, .pod, .toast"))
  expect not others.any(other => other.overlaps(meter))
  [bar, fill] = tab.bounding_boxes(css(".strength .bar, .strength .fill")) else panic("no bar")
  expect bar.width > 60.0 and (fill.width / bar.width * 100.0 - F64(strength(tab))).abs() < 1.0
}

test "after six taps, strength is in view and amber with no finger down, and then it returns" {
  set_time_limit(30m)
  (width, height, top_left_tap, gap) =
    each((390, 780, (40.0, 320.0), 50.0), (844, 340, (90.0, 60.0), 80.0))
  tab = open("/?seed=7", has_touch_screen: true)
  tab.resize(width, height, pixel_ratio: 0.25)
  wait(250ms)
  for k in 0..6 {
    press_at(tab, top_left_tap.0 + F64(k) * gap, top_left_tap.1, true)
    wait(250ms)
  }

  expect_strength_in_view(tab, width, height)
  expect 4 <= strength(tab) <= 9 and is_amber(tab)
  before = strength(tab)
  wait(10s)
  expect_strength_in_view(tab, width, height)
  expect 27 <= strength(tab) - before <= 28 and not is_amber(tab)
}

test "once a finger has touched the ice, strength shows, and is amber just when a tap opens nothing" {
  set_time_limit(30m)
  tab = open_with_notices()
  tab.tap("See the whole sound")
  press_at(tab, 1200.0, 400.0, false)
  wait(250ms)
  expect not tab.is_visible(css(".strength"))

  // That's the sea, where a press costs nothing.
  press_at(tab, 1200.0, 400.0, true)
  wait(250ms)
  for (width, height) in [(390, 780), (844, 340), (1280, 720)] {
    tab.resize(width, height, pixel_ratio: 0.25)
    expect_strength_in_view(tab, width, height)
  }

  // These are on bare ice, 15 meters apart.
  var rng = random.new(1), refused = 0
  for k in 0..15 {
    wait(250ms * rng.below(16))
    (before, was_amber) = (strength(tab), is_amber(tab))
    press_at(tab, 230.0 + F64(k % 5) * 76.0, 300.0 + F64(k / 5) * 76.0, rng.chance(0.7))
    wait(250ms)
    expect (strength(tab) >= before) == was_amber
    refused += Int(was_amber)
  }

  expect 3 <= refused <= 12
}
