// Pinching and panning move the view, and never push the ice. Places here are in pixels.
import shading { Camera2d, direction }
import test_tabs { BrowserTab, TestColor, css, wait }
import ./helpers { is_pool, open_sound, redraw, twin_after }
import ./life/migration { Mode }
import ./picture/scene { Scene }
import ./picture/snow

with test_tabs

// Two fingers start here, over ice that a push would open.
const first: Vec2 = vec2(460, 205)
const second: Vec2 = vec2(540, 235)
const middle: Vec2 = vec2(500, 220)

// A test moves one finger at a time, so a pan runs along the line between them.
const pan: Vec2 = vec2(160, 60)

fn touch(tab: BrowserTab, finger: Int, at: Vec2) {
  tab.finger_down(css("canvas"), F64(at.x), F64(at.y), finger: finger)
}

fn slide(tab: BrowserTab, finger: Int, to: Vec2) {
  tab.finger_move(css("canvas"), F64(to.x), F64(to.y), finger: finger)
}

fn point(tab: BrowserTab, at: Vec2) { tab.point_at(css("canvas"), F64(at.x), F64(at.y)) }

fn color_at(tab: BrowserTab, at: Vec2) -> TestColor {
  tab.color_at(css("canvas"), F64(at.x), F64(at.y))
}

// This takes a second. As a person's do, the fingers land and lift one after the other.
fn drag_fingers(tab: BrowserTab, moved: fn(Vec2) -> Vec2) {
  touch(tab, 1, first)
  wait(100ms)
  touch(tab, 2, second)
  wait(300ms)
  move_and_lift(tab, moved)
}

fn move_and_lift(tab: BrowserTab, moved: fn(Vec2) -> Vec2) {
  // They take turns in short moves, or one would get so far ahead that the zoom hit its limit.
  for share in [F32(0.25), 0.5, 0.75, 1] {
    slide(tab, 2, second.mix(moved(second), share))
    slide(tab, 1, first.mix(moved(first), share))
  }

  for finger in [1, 2] {
    wait(300ms)
    tab.finger_up(finger: finger)
  }
}

fn doubled(at: Vec2) -> Vec2 { middle + (at - middle) * 2 }

// Whether the pools are drawn where `moved` takes them from the whole view. Whales and snowflakes
// hide some of the water.
fn shows_pools(tab: BrowserTab, world: World, moved: fn(Vec2) -> Vec2) -> Bool {
  in_pixels = Scene(F32(world.time), Camera2d { top_left: vec2(0, 0), size: vec2(756, 564) }, 1)
  flakes = snow.flakes.map(flake => snow.quad(flake, in_pixels).center)
  spots = world.pools.all()
    .filter(pool => pool.radius > 2)
    .flat_map(pool => List.filled_by(6, k => pool.at + direction(F32(k)) * pool.radius * 0.45))
    .filter(at => world.bodies.all(body => (body.at - at).length() > 3.5))
    .map(at => moved((at + vec2(6, 22)) * 3))
    .filter(at => 0 < at.x < 755 and 0 < at.y < 563)
    .filter(at => flakes.all(flake => (flake - at).length() > 2))
  expect spots.size >= 6
  spots.all(at => is_pool(color_at(tab, at)))
}

// Any push leaves a gap for some seconds in the ring of strength, just left of its top.
fn has_pushed(tab: BrowserTab) -> Bool {
  hand = vec2(600, 330)
  point(tab, hand)
  redraw(tab)
  [start, end] = [F32(-1.3), -1.84].map(
    angle => color_at(tab, hand + direction(angle) * 11.3).r > 150
  ) else panic("no ring")
  expect start
  not end
}

test "one finger pushes the ice, by a tap or a long press, and leaves the view alone" {
  set_time_limit(20m)
  held = each(0ms, 500ms)
  tab = open_sound()
  touch(tab, 1, first)
  wait(held)
  if held > 0ms { slide(tab, 1, second) }
  tab.finger_up()
  wait(1s - held)
  expect has_pushed(tab) and is_pool(color_at(tab, first))
  expect shows_pools(tab, twin_after(2200ms), at => at)
}

test "a pinch zooms about the fingers, and doesn't push the ice" {
  set_time_limit(20m)
  tab = open_sound()
  drag_fingers(tab, doubled)
  expect not has_pushed(tab)
  world = twin_after(2200ms)
  expect shows_pools(tab, world, doubled) and not shows_pools(tab, world, at => at)
}

// Time passes at 60 frames a second, which are too slow to draw.
fn wait_smoothly(tab: BrowserTab, time: Duration) {
  tab.set_frame_rate(60)
  wait(time)
  tab.set_frame_rate(10)
}

test "a slow pinch zooms, and doesn't push the ice" {
  set_time_limit(20m)
  lag = each(200ms, 249ms)
  tab = open_sound()
  touch(tab, 1, first)
  wait_smoothly(tab, lag)
  touch(tab, 2, second)
  wait(400ms - lag)
  move_and_lift(tab, doubled)
  expect not has_pushed(tab) and not is_pool(color_at(tab, doubled(first)))
  expect shows_pools(tab, twin_after(2200ms), doubled)
}

test "a pinch that has one finger on a card doesn't push the ice" {
  set_time_limit(20m)
  fingers = each([1, 2], [2, 1])
  tab = open_sound()
  for finger in fingers {
    if finger == 1 {
      touch(tab, 1, first)
    } else {
      tab.finger_down(css(".pod strong", text: "Ivory pod"), 5.0, 5.0, finger: 2)
    }

    wait(200ms)
  }

  wait(500ms)
  for finger in fingers { tab.finger_up(finger: finger) }
  expect not has_pushed(tab)
}

test "a lone finger opens a hole if it's lifted after 200 ms, and widens it if it's held" {
  set_time_limit(20m)
  held = each(200ms, 1s)
  tab = open_sound()
  touch(tab, 1, first)
  wait_smoothly(tab, held)
  tab.finger_up()
  wait(2s - held)
  expect has_pushed(tab) and is_pool(color_at(tab, first))

  // A new hole's radius is under 10 pixels, and a second's hold takes it to over 15.
  rim = List.filled_by(12, k => color_at(tab, first + direction(F32(k) / 2) * 12))
  expect (rim.count(color => is_pool(color)) > 6) == (held == 1s)
}

test "a mouse's button has pushed the ice by 200 ms, when a finger has yet to" {
  set_time_limit(20m)
  is_finger = each(false, true)
  tab = open_sound()
  point(tab, first)
  if is_finger { touch(tab, 1, first) } else { tab.pointer_down() }
  wait_smoothly(tab, 200ms)

  // In a pause, letting go can't push.
  tab.press("p")
  if is_finger { tab.finger_up() } else { tab.pointer_up() }
  expect has_pushed(tab) == not is_finger
}

test "two fingers pan, and don't push the ice" {
  set_time_limit(20m)
  tab = open_sound()
  drag_fingers(tab, doubled)
  drag_fingers(tab, at => at + pan)
  expect not has_pushed(tab)
  expect shows_pools(tab, twin_after(3200ms), at => doubled(at) + pan)
}

test "a drag pans with Shift, and pushes the ice without it" {
  set_time_limit(20m)
  has_shift = each(true, false)
  tab = open_sound()
  drag_fingers(tab, doubled)
  if has_shift { tab.key_down("shift") }
  point(tab, first)
  tab.pointer_down()
  wait(500ms)
  point(tab, first + pan)
  wait(500ms)
  tab.pointer_up()
  expect has_pushed(tab) == not has_shift
  expect shows_pools(tab, twin_after(3200ms), at => doubled(at) + pan * F32(Int(has_shift)))
}

test "a touch that the browser cancels doesn't push the ice, and the next one does" {
  set_time_limit(20m)
  tab = open_sound()
  touch(tab, 1, first)
  tab.cancel_touch()
  wait(500ms)
  expect not has_pushed(tab)
  touch(tab, 2, second)
  tab.finger_up(finger: 2)
  expect has_pushed(tab)
}

test "two taps between one frame and the next both push the ice" {
  set_time_limit(20m)
  tab = open_sound()
  for at in [first, second] {
    touch(tab, 1, at)
    tab.finger_up()
  }

  wait(1s)
  redraw(tab)
  expect [first, second].map(at => is_pool(color_at(tab, at))) == [true, true]
}

test "closing the guide with a long press of Enter doesn't push the ice" {
  set_time_limit(20m)
  tab = open_sound()
  tab.press("?")
  tab.focus("Back to the ice")
  tab.key_down("enter")
  wait(100ms)
  tab.key_repeat("enter")
  tab.key_up("enter")
  expect tab.is_focused(css("canvas")) and not has_pushed(tab)
}

// ## Drawing a hole

const hole: Vec2 = vec2(528, 186)

// It's nine meters west.
const beside: Vec2 = vec2(501, 186)

// The hole's radius is about 5 meters.
fn open_hole(tab: BrowserTab) {
  point(tab, hole)
  tab.pointer_down()
  wait(900ms)
  tab.pointer_up()
  wait(500ms)
}

type Device = mouse | finger | enter

// Enter pushes wherever the pointer has left the hand.
fn land(tab: BrowserTab, device: Device, at: Vec2) {
  if device == :finger { return touch(tab, 1, at) }
  point(tab, at)
  if device == :mouse { tab.pointer_down() } else { tab.key_down("enter") }
}

fn release(tab: BrowserTab, device: Device) {
  match device {
    :mouse => tab.pointer_up()
    :finger => tab.finger_up()
    :enter => tab.key_up("enter")
  }
}

// The chips of ice settle first.
fn pools_at(tab: BrowserTab, places: [Vec2]) -> List<Bool> {
  point(tab, vec2(700, 330))
  wait(1500ms)
  redraw(tab)
  places.map(at => is_pool(color_at(tab, at)))
}

test "a tap of the mouse, a finger or Enter draws a hole, and leaves ice where it was" {
  set_time_limit(20m)
  (device, mode) = each<(Device, Mode)>((:mouse, :season), (:finger, :endless), (:enter, :season))
  tab = open_sound(mode: mode)
  open_hole(tab)
  land(tab, device, beside)
  release(tab, device)
  expect pools_at(tab, [hole, beside]) == [false, true]
}

test "a hole that's drawn by a long press doesn't follow the hand" {
  set_time_limit(20m)
  (device, stray) = (each(Device.mouse, Device.finger, Device.enter), beside + vec2(0, 32))
  tab = open_sound()
  open_hole(tab)
  land(tab, device, beside)
  wait(400ms)
  if device == :finger { slide(tab, 1, stray) } else { point(tab, stray) }
  wait(200ms)
  release(tab, device)
  expect pools_at(tab, [hole + vec2(6, 0), beside, stray]) == [false, true, false]
}
