import ../life/meters
import ../life/migration { Migration }
import ../rules/hole

fn share(amount: u8) -> F32 { F32(amount) / 255 }

test "zooming keeps what's under the pointer there" (x: u8, y: u8) {
  uv = vec2(share(x), share(y))
  var camera = Camera()
  before = camera.place_at(uv)
  camera.drag(uv, uv, 3)
  expect (camera.place_at(uv) - before).length() < 0.01 and camera.view().size.x == 84
}

test "the view never leaves its bounds, in any window" (aspect: u8, drags: List<(u8, u8, u8)>) {
  var camera = Camera()
  camera.resize(0.1 + share(aspect) * 4)

  // The bounds reach farther only where the whole view does, and never farther west.
  whole = camera.view()
  (north, south_east) =
    (min(whole.top_left.y, -22), camera.place_at(vec2(1, 1)).max(vec2(246, 166)))
  for (x, y, scale) in drags {
    camera.drag(vec2(0.5, 0.5), vec2(share(x), share(y)), share(scale) * 3)
    (start, end) = (camera.place_at(vec2(0, 0)), camera.place_at(vec2(1, 1)))
    expect start.x >= -6 and start.y >= north
    expect end.x < south_east.x + 0.01 and end.y < south_east.y + 0.01
  }
}

// Windows run from three times as tall as they're wide to three times as wide as they're tall.
type Side = Int where 400 <= it <= 1200
data Shape { width: Side, height: Side }

fn Shape.aspect(self) -> F32 { F32(@width) / F32(@height) }

data Spot { x: u8, y: u8 }

fn Spot.uv(self) -> Vec2 { vec2(share(@x), share(@y)) }

// All that a player can do to the camera.
type Move = resize(Shape) | drag(Spot, Spot, scale: u8) | follow(Spot, frames: u8) | pull_back(u8)

// Returns the camera, and the shape that its window has by then.
fn camera_after(first: Shape, moves: [Move]) -> (Camera, Shape) {
  var camera = Camera(), shape = first
  camera.resize(shape.aspect())
  for move in moves {
    match move {
      :resize(next) => shape = next
      :drag(from, to, scale) => camera.drag(from.uv(), to.uv(), F32(scale) / 32)
      :follow(spot, frames) => for _ in 0..frames {
        camera.close_in_on(spot.uv() * vec2(240, 135), 1.0 / 60)
      }
      :pull_back(frames) => for _ in 0..frames { camera.pull_back(1.0 / 60) }
    }

    camera.resize(shape.aspect())
  }

  (camera, shape)
}

// The inlet, the sea and the corners of the ice in which holes open all have room for the widest
// hole. These come from the migration, and owe nothing to the camera's own figures.
fn expect_whole_sound(camera: Camera, shape: Shape) {
  (view, room) = (camera.view(), F32(hole.widest) / 1000)
  holes = Migration(1).sound.holes.keys().map(meters.of)
  for place in holes + [meters.channel_start, meters.channel_end] {
    at = place - view.top_left
    expect room <= at.x <= view.size.x - room and room <= at.y <= view.size.y - room
  }

  // Nothing is stretched, and the sound is no smaller than on a laptop unless it has to be.
  expect (view.size.x / view.size.y - shape.aspect()).abs() < 0.001
  expect view.size.x < 252.01 or view.size.y < 141.76
}

test "any window opens on the whole sound" (shape: Shape) {
  expect_whole_sound(camera_after(shape, []).0, shape)
}

test "pulling back shows the whole sound, whatever came before, and in any window after" (
  first: Shape,
  moves: List<Move>,
  last: Shape,
) {
  var (camera, shape) = camera_after(first, moves)
  for _ in 0..300 { camera.pull_back(1.0 / 60) }
  expect_whole_sound(camera, shape)
  camera.resize(last.aspect())
  expect_whole_sound(camera, last)
}

test "zooming out by hand shows the whole sound, whatever came before, and in any window after" (
  first: Shape,
  moves: List<Move>,
  pointer: Spot,
  last: Shape,
) {
  // A trackpad zooms in many small steps, and a key or a wheel in a few large ones.
  (steps, scale) = each((400, F32(0.99)), (14, F32(0.8)))
  var (camera, shape) = camera_after(first, moves)
  for _ in 0..steps { camera.drag(pointer.uv(), pointer.uv(), scale) }
  expect_whole_sound(camera, shape)
  camera.resize(last.aspect())
  expect_whole_sound(camera, last)
}

test "a press lands on the place that's drawn under the pointer, in any window and at any zoom" (
  first: Shape,
  moves: List<Move>,
  pointer: Spot,
) {
  (camera, _) = camera_after(first, moves)
  drawn = camera.view().project(camera.place_at(pointer.uv()))
  expect (vec2(1 + drawn.x, 1 - drawn.y) / 2 - pointer.uv()).length() < 0.0001
}

test "in any window, zooming in keeps its place under the pointer, down to 48 meters" (
  shape: Shape,
  pointer: Spot,
) {
  var (camera, _) = camera_after(shape, [])
  before = camera.place_at(pointer.uv())
  for _ in 0..12 {
    camera.drag(pointer.uv(), pointer.uv(), 1.25)
    expect (camera.place_at(pointer.uv()) - before).length() < 0.01
  }

  expect (camera.view().size.x - 48).abs() < 0.01
}

test "a pod is followed from 110 meters across, or closer in an upright window" {
  (aspect, width) = each((F32(3), F32(110)), (F32(1), F32(110)), (F32(0.5), F32(94)))
  var camera = Camera()
  camera.resize(aspect)
  for _ in 0..600 { camera.close_in_on(vec2(100, 72), 1.0 / 60) }
  expect (camera.view().size.x - width).abs() < 0.01
  expect (camera.place_at(vec2(0.5, 0.5)) - vec2(100, 72)).length() < 0.01
}

test "a laptop's whole view can be panned to a shore, and zooming out brings it back" {
  var camera = Camera()
  camera.resize(1280.0 / 720)
  whole = camera.view()
  expect whole.top_left == vec2(-6, 0.125) and whole.size == vec2(252, 141.75)

  camera.drag(vec2(0.5, 0.9), vec2(0.5, 0.1), 1)
  camera.resize(1280.0 / 720)
  expect camera.place_at(vec2(1, 1)) == vec2(246, 166)
  camera.drag(vec2(0.5, 0.5), vec2(0.5, 0.5), 0.8)
  expect camera.view() == whole
}

test "a drag that can't move a phone's whole view doesn't skew it once the phone is turned" {
  moves: List<Move> = [
    :drag(Spot { x: 0, y: 255 }, Spot { x: 0, y: 0 }, scale: 32),
    :resize(Shape { width: 800, height: 400 }),
  ]
  (camera, shape) = camera_after(Shape { width: 400, height: 800 }, moves)
  expect_whole_sound(camera, shape)
}
