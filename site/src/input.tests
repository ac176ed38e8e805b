// Pinching and panning move the view, and never push the ice. Places here are in pixels.
import shading { Camera2d, direction }
import test_tabs { css, wait }
import ./life/migration { Mode }
import ./page_helpers { Device, Game, is_pool, twin_after }
import ./picture/scene { Scene }
import ./picture/snow

with test_tabs

// Two fingers start here, over ice that a push would open.
const first: Vec2 = vec2(460, 205)
const second: Vec2 = vec2(540, 235)
const middle: Vec2 = vec2(500, 220)

// A test moves one finger at a time, so a pan runs along the line between them.
const pan: Vec2 = vec2(160, 60)

// This takes a second. As a person's do, the fingers land and lift one after the other.
fn drag_fingers(game: Game, moved: fn(Vec2) -> Vec2) {
  game.land(:finger, first)
  wait(100ms)
  game.land(:second_finger, second)
  wait(300ms)
  move_and_lift(game, moved)
}

fn move_and_lift(game: Game, moved: fn(Vec2) -> Vec2) {
  // They take turns in short moves, or one would get so far ahead that the zoom hit its limit.
  for share in [F32(0.25), 0.5, 0.75, 1] {
    game.move(:second_finger, second.mix(moved(second), share))
    game.move(:finger, first.mix(moved(first), share))
  }

  for finger in [Device.finger, :second_finger] {
    wait(300ms)
    game.release(finger)
  }
}

fn doubled(at: Vec2) -> Vec2 { middle + (at - middle) * 2 }

// Whether the pools are drawn where `moved` takes them from the whole view. Whales and snowflakes
// hide some of the water.
fn shows_pools(game: Game, world: World, moved: fn(Vec2) -> Vec2) -> Bool {
  in_pixels = Scene(F32(world.time), Camera2d { top_left: vec2(0, 0), size: vec2(756, 564) }, 1)
  flakes = snow.flakes.map(flake => snow.quad(flake, in_pixels).center)
  spots = world.pools.all()
    .filter(pool => pool.radius > 2)
    .flat_map(pool => List.filled_by(6, k => pool.at + direction(F32(k)) * pool.radius * 0.45))
    .filter(at => world.bodies.all(body => (body.at - at).length() > 3.5))
    .map(at => moved(game.pane.pixel_of(at)))
    .filter(at => 0 < at.x < 755 and 0 < at.y < 563)
    .filter(at => flakes.all(flake => (flake - at).length() > 2))
  expect spots.size >= 6
  spots.all(at => is_pool(game.color_at(at)))
}

// Any push leaves a gap for some seconds in the ring of strength, just left of its top.
fn has_pushed(game: Game) -> Bool {
  hand = vec2(600, 330)
  game.move(:mouse, hand)
  game.redraw()
  [start, end] = [F32(-1.3), -1.84].map(
    angle => game.color_at(hand + direction(angle) * 11.3).r > 150
  ) else panic("no ring")
  expect start
  not end
}

test "one finger pushes the ice, by a tap or a long press, and leaves the view alone" {
  set_time_limit(20m)
  held = each(0ms, 500ms)
  game = Game.for_picture()
  game.land(:finger, first)
  wait(held)
  if held > 0ms { game.move(:finger, second) }
  game.release(:finger)
  wait(1s - held)
  expect has_pushed(game) and is_pool(game.color_at(first))
  expect shows_pools(game, twin_after(2200ms), at => at)
}

test "a pinch zooms about the fingers, and doesn't push the ice" {
  set_time_limit(20m)
  game = Game.for_picture()
  drag_fingers(game, doubled)
  expect not has_pushed(game)
  world = twin_after(2200ms)
  expect shows_pools(game, world, doubled) and not shows_pools(game, world, at => at)
}

// Time passes at 60 frames a second, which are too slow to draw.
fn wait_smoothly(game: Game, time: Duration) {
  game.tab.set_frame_rate(60)
  wait(time)
  game.tab.set_frame_rate(game.frame_rate)
}

test "a slow pinch zooms, and doesn't push the ice" {
  set_time_limit(20m)
  lag = each(200ms, 249ms)
  game = Game.for_picture()
  game.land(:finger, first)
  wait_smoothly(game, lag)
  game.land(:second_finger, second)
  wait(400ms - lag)
  move_and_lift(game, doubled)
  expect not has_pushed(game) and not is_pool(game.color_at(doubled(first)))
  expect shows_pools(game, twin_after(2200ms), doubled)
}

test "a pinch that has one finger on a card doesn't push the ice" {
  set_time_limit(20m)
  fingers = each([Device.finger, :second_finger], [Device.second_finger, :finger])
  game = Game.for_picture()
  for finger in fingers {
    if finger == :finger {
      game.land(finger, first)
    } else {
      game.tab.finger_down(css(".pod strong", text: "Ivory pod"), 5.0, 5.0, finger: 2)
    }

    wait(200ms)
  }

  wait(500ms)
  for finger in fingers { game.release(finger) }
  expect not has_pushed(game)
}

test "a lone finger opens a hole if it's lifted after 200 ms, and widens it if it's held" {
  set_time_limit(20m)
  held = each(200ms, 1s)
  game = Game.for_picture()
  game.land(:finger, first)
  wait_smoothly(game, held)
  game.release(:finger)
  wait(2s - held)
  expect has_pushed(game) and is_pool(game.color_at(first))

  // A new hole's radius is under 10 pixels, and a second's hold takes it to over 15.
  rim = List.filled_by(12, k => game.color_at(first + direction(F32(k) / 2) * 12))
  expect (rim.count(color => is_pool(color)) > 6) == (held == 1s)
}

test "a mouse's button has pushed the ice by 200 ms, when a finger has yet to" {
  set_time_limit(20m)
  device = each(Device.mouse, Device.finger)
  game = Game.for_picture()
  game.move(:mouse, first)
  game.land(device, first)
  wait_smoothly(game, 200ms)

  // In a pause, letting go can't push.
  game.tab.press("p")
  game.release(device)
  expect has_pushed(game) == (device == :mouse)
}

test "two fingers pan, and don't push the ice" {
  set_time_limit(20m)
  game = Game.for_picture()
  drag_fingers(game, doubled)
  drag_fingers(game, at => at + pan)
  expect not has_pushed(game)
  expect shows_pools(game, twin_after(3200ms), at => doubled(at) + pan)
}

test "a drag pans with Shift, and pushes the ice without it" {
  set_time_limit(20m)
  has_shift = each(true, false)
  game = Game.for_picture()
  drag_fingers(game, doubled)
  if has_shift { game.tab.key_down("shift") }
  game.land(:mouse, first)
  wait(500ms)
  game.move(:mouse, first + pan)
  wait(500ms)
  game.release(:mouse)
  expect has_pushed(game) == not has_shift
  expect shows_pools(game, twin_after(3200ms), at => doubled(at) + pan * F32(Int(has_shift)))
}

test "a touch that the browser cancels doesn't push the ice, and the next one does" {
  set_time_limit(20m)
  game = Game.for_picture()
  game.land(:finger, first)
  game.tab.cancel_touch()
  wait(500ms)
  expect not has_pushed(game)
  game.tap(:second_finger, second)
  expect has_pushed(game)
}

test "two taps between one frame and the next both push the ice" {
  set_time_limit(20m)
  game = Game.for_picture()
  for at in [first, second] { game.tap(:finger, at) }

  wait(1s)
  game.redraw()
  expect [first, second].map(at => is_pool(game.color_at(at))) == [true, true]
}

test "closing the guide with a long press of Enter doesn't push the ice" {
  set_time_limit(20m)
  game = Game.for_picture()
  game.tab.press("?")
  game.tab.focus("Back to the ice")
  game.tab.key_down("enter")
  wait(100ms)
  game.tab.key_repeat("enter")
  game.tab.key_up("enter")
  expect game.tab.is_focused(css("canvas")) and not has_pushed(game)
}

// ## Drawing a hole

const hole: Vec2 = vec2(528, 186)

// It's nine meters west.
const beside: Vec2 = vec2(501, 186)

// The hole's radius is about 5 meters.
fn open_hole(game: Game) {
  game.land(:mouse, hole)
  wait(900ms)
  game.release(:mouse)
  wait(500ms)
}

// The chips of ice settle first.
fn pools_at(game: Game, places: [Vec2]) -> List<Bool> {
  game.move(:mouse, vec2(700, 330))
  wait(1500ms)
  game.redraw()
  places.map(at => is_pool(game.color_at(at)))
}

test "a tap of the mouse, a finger or Enter draws a hole, and leaves ice where it was" {
  set_time_limit(20m)
  (device, mode) = each<(Device, Mode)>((:mouse, :season), (:finger, :endless), (:enter, :season))
  game = Game.for_picture(mode: mode)
  open_hole(game)
  game.tap(device, beside)
  expect pools_at(game, [hole, beside]) == [false, true]
}

test "a hole that's drawn by a long press doesn't follow the hand" {
  set_time_limit(20m)
  (device, stray) = (each(Device.mouse, Device.finger, Device.enter), beside + vec2(0, 32))
  game = Game.for_picture()
  open_hole(game)
  game.land(device, beside)
  wait(400ms)
  game.move(device, stray)
  wait(200ms)
  game.release(device)
  expect pools_at(game, [hole + vec2(6, 0), beside, stray]) == [false, true, false]
}
