import shading { vec2 }
import ./grip { Grip }
import ./life/helpers { radius_at }
import ./life/spacing
import ./picture/pools { Opening, Pool }
import ./picture/scene { Scene }
import ./picture/shore
import ./rules/sound { Sound }

test "each body keeps near its whale, and one that has surfaced is over its hole" {
  set_time_limit(2m)
  var world = World(1)
  world.run(10)
  for _ in 0..600 {
    world.run(0.1)
    for whale in world.migration.sound.whales {
      body = world.bodies.first_where(body => body.id == whale.id) else panic("no body")
      distance = (body.at - meters.of(whale.position())).length()
      is_entering = body.at.x < 0
      expect is_entering or distance < 16
      if body.depth == 0 and whale.doing == :breathing { expect is_entering or distance < 11 }
    }
  }
}

test "old tracks are dropped, so they don't pile up" {
  set_time_limit(2m)
  var world = World(1)
  world.run(120)
  expect 200 < world.tracks.dashes.size < 4000
  expect world.tracks.dashes.all(dash => F64(dash.born) > world.time - 76.0)
}

test "a whale blows when it surfaces, and the mist clears" {
  var world = World(1)
  surfaced = world.bodies.filter(body => body.depth == 0)
  world.run(2)
  expect not surfaced.is_empty() and not world.effects.puffs.is_empty()
  world.run(30)
  expect world.effects.puffs.all(puff => F64(puff.born) > world.time - 3.0)
}

test "whales that reach the sea swim right out of the picture" {
  set_time_limit(2m)
  var world = World(1)
  world.camera.resize(each(F32(0.5), 1.8, 3))
  east = world.camera.place_at(vec2(1, 1)).x
  var gone = 0
  while gone < 5 {
    before = copy world.bodies
    world.run(0.1)
    expect world.time < 600.0
    for body in before {
      if world.bodies.any(other => other.id == body.id) { continue }
      expect east + body.length < body.at.x < east + 20
      gone += 1
    }
  }
}

test "whales that leave by either end of the sea never swim onto land" (id: u8) {
  scene = Scene(0, Camera().view(), 1)
  var leaving: List<Body> = [Body { id, pod: 0, youth: 0, length: 6, at: vec2(219, each(9, 126)) }]
  while leaving.first() is some(body) {
    expect shore.color_at(body.at, scene) is none
    bodies.follow(edit leaving, Sound(), Pools(), 400, longest_step)
  }
}

test "three presses during a pause open three holes when it ends" {
  places = [vec2(170, 25), vec2(185, 25), vec2(200, 25)]
  var world = World(1)
  for place in places {
    world.press(place)
    world.run(0)
  }

  world.run(0.2)
  expect places.map(place => radius_at(world.migration, place) > 3000) == [true, true, true]
}

// A press is a tap or a hold, and lasts for one frame, in which no time passes if it's paused.
type Frame = paused | lasting(milliseconds: u8)
data Press { is_held: Bool, frame: Frame }

fn Frame.seconds(self) -> F32 {
  if self is :lasting(milliseconds) { F32(milliseconds) / 1000 } else { 0 }
}

test "every press opens its hole, however the frames and pauses fall" (presses: [Press; 4]) {
  places = List.filled_by(4, k => vec2(60 + F32(k) * 30, 20))
  var world = World { migration: Migration(1), floes: [] }
  for k, press in presses {
    if not press.is_held { world.press(places[k]) }
    world.point(Hand { at: places[k], is_pushing: press.is_held })
    world.run(press.frame.seconds())
    world.point(none)
  }

  world.run(0.15)
  expect places.all(place => radius_at(world.migration, place) > 3000)
}

test "a press cracks the ice in the first frame that isn't paused, however near a tick is" (
  milliseconds_before: u8,
  press: Press,
) {
  place = vec2(170, 25)
  var world = World { migration: Migration(1), floes: [] }
  world.run(F32(milliseconds_before) / 1000)
  if not press.is_held { world.press(place) }
  world.point(Hand { at: place, is_pushing: press.is_held })
  world.run(press.frame.seconds())
  has_run = press.frame.seconds() > 0
  expect (radius_at(world.migration, place) > 3000) == has_run
  expect world.take_events().has(:cracked(meters.to_point(place))) == has_run
}

test "at 60 frames a second, a mouse's button has opened its hole by 200 ms, whenever it lands" {
  (place, frame) = (vec2(170, 25), F32(1) / 60)
  var world = World { migration: Migration(1), floes: [] }, grip = Grip.landed(:button)
  for _ in 0..each(0..6) { world.run(frame) }
  for _ in 0..12 {
    grip = grip.after_frame(frame)
    world.point(Hand { at: place, is_pushing: grip.is_pushing() })
    world.run(frame)
  }

  expect radius_at(world.migration, place) > 3000
}

// On a slow machine that's hurrying, one frame can be a whole second.
test "a hold pushes once in each tick, however long the frames are" {
  frames = each(1, 4, 7, 60)
  place = vec2(170, 25)
  var world = World { migration: Migration(1), floes: [] }, expected = Migration(1)
  for _ in 0..frames {
    world.point(Hand { at: place, is_pushing: true })
    world.run(1.05 / F32(frames))
  }

  for _ in 0..10 {
    expected.push(place)
    expected.tick()
  }

  expect world.migration.sound.holes == expected.sound.holes
}

test "the picture has water in the smallest hole that a push takes to be in view" (x: u8, y: u8) {
  pool = Pool { at: vec2(F32(x), F32(y)), radius: F32(spacing.least_visible) / 1000 }
  expect Opening.of(pool.map_at(pool.at + vec2(0.5, 0))).water > 0
}

// ## Drawing a hole

const old_place: Vec2 = vec2(170, 30)
const new_place: Vec2 = vec2(162, 30)

// The hole's radius is about 4 meters.
fn world_with_hole() -> World {
  var world = World { migration: Migration(1) }
  for _ in 0..4 { world.press(old_place) }
  world.run(1)
  _ = world.take_events()
  world
}

test "a held press draws a hole once, and then widens it wherever the hand strays" {
  stray = new_place + each(vec2(-10, 0), vec2(0, 10), vec2(10, 0))
  var world = world_with_hole()
  for at in [new_place, stray] {
    before = max(radius_at(world.migration, old_place), radius_at(world.migration, new_place))
    for _ in 0..10 {
      world.point(Hand { at, is_pushing: true })
      world.run(0.05)
    }

    expect radius_at(world.migration, new_place) > before + 1000
    expect radius_at(world.migration, old_place) == 0 and radius_at(world.migration, stray) == 0
  }

  expect world.take_events().count(event => event == :cracked(meters.to_point(new_place))) == 1
}

test "every press beside a hole draws it, however the frames and pauses fall" (
  presses: [Press; 4],
) {
  places = List.filled_by(5, k => old_place - vec2(F32(k) * 8, 0))
  var world = World { migration: Migration(1), floes: [] }
  world.press(places[0])
  for k, press in presses {
    if not press.is_held { world.press(places[k + 1]) }
    world.point(Hand { at: places[k + 1], is_pushing: press.is_held })
    world.run(press.frame.seconds())
    world.point(none)
  }

  world.run(0.15)
  expect places.map(place => radius_at(world.migration, place) > 0)
    == [false, false, false, false, true]
}

test "a drawn hole's water goes at once, and the floes part as they do for a new hole" {
  var world = world_with_hole()
  world.press(new_place)
  world.run(0.01)
  expect world.pools.radius_at(meters.to_point(old_place)) == 0
  expect world.effects.rings.any(ring => ring.at == new_place)
  before = copy world.floes
  world.run(2)
  expect 3.5 < (world.pools.radius_at(meters.to_point(new_place)) else 0) < 4.1
  [nearest_before, nearest_now] = [before, world.floes].map(
    floes => floes.map(floe => (floe.at - new_place).length()).min() else panic("no floes")
  ) else panic("no floes")
  expect nearest_now > nearest_before + 1
}
