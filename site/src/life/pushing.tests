import ./helpers { bare_ice, clock, minute, opening, radius_at, run, run_to, spent, tap }
import ./pod { Family }

const center: Vec2 = vec2(120, 60)

fn expect_open_holes(migration: Migration, holes: [(Vec2, Radius)]) {
  open = migration.sound.holes.map((at, hole) => (at, hole.radius)).filter(hole => hole.1 > 0)
  expect Set.of(open) == Set.of(holes.map(((place, radius)) => (meters.to_point(place), radius)))
}

// The holes whose radius a tap changes, with their new radii, and what it costs.
fn changes_by_tap(edit migration: Migration, place: Vec2) -> (List<(Vec2, Int)>, Int) {
  before = copy migration
  tap(edit migration, place)
  changed = migration.sound.holes
    .map((at, hole) => (meters.of(at), Int(hole.radius)))
    .filter(((at, radius)) => radius != radius_at(before, at))
  (changed, spent(migration) - spent(before))
}

// ## Where a push lands

test "pushing at the land or the open sea does nothing, and costs nothing" {
  var migration = Migration(1)
  holes = migration.sound.holes
  migration.push(each(vec2(100, 2), vec2(100, 140), vec2(240, 60), vec2(-5, 20)))
  expect migration.sound.holes == holes and migration.strength.left == strength.full
}

test "a tap up to 6 meters outside the ice that can move lands at its edge, and no farther" {
  (place, edge) = each<(Vec2, Vec2?)>(
    (vec2(120, 11), vec2(120, 17)),
    (vec2(213, 100), vec2(207, 100)),
    (vec2(211, 122), vec2(207, 118)),
    (vec2(120, 10.9), none),
    (vec2(213.1, 100), none),
    (vec2(212, 122), none),
  )
  var migration = opening(7)
  expect changes_by_tap(edit migration, place)
    == if edge is some(at) { ([(at, 3200)], 3200) } else { ([], 0) }
}

test "a tap on the ice along a shore draws a hole to where it would open one" {
  var migration = with_holes([(vec2(120, 20), 4000)]), bare = with_holes([])
  tap(edit migration, vec2(112, 14))
  tap(edit bare, vec2(112, 14))
  expect_open_holes(migration, [(vec2(112, 17), 4000)])
  expect_open_holes(bare, [(vec2(112, 17), 3200)])
}

// ## Opening and widening

test "a push opens a hole, and more pushing nearby widens the same one" {
  place = vec2(170, 40)
  var migration = Migration(1)
  migration.push(place)
  expect radius_at(migration, place) == 3200
  migration.push(place + vec2(5, 0))
  expect (radius_at(migration, place), radius_at(migration, place + vec2(5, 0))) == (3500, 0)

  for _ in 0..50 { migration.push(place) }
  expect radius_at(migration, place) == hole.widest
  expect migration.strength.left == strength.full - hole.widest
}

test "a tap on a pool's outer water widens it" {
  (held, hand) = (vec2(175, 30), vec2(182, 30))
  var migration = opening(7)
  while radius_at(migration, held) < 6000 {
    migration.push(held)
    migration.tick()
  }

  (radius, before) = (radius_at(migration, held), spent(migration))
  tap(edit migration, hand)
  expect (radius_at(migration, held), radius_at(migration, hand)) == (radius + 300, 0)
  expect spent(migration) - before == 300
}

test "a tap midway between two holes widens the one that was opened first" {
  (first, second) = each((vec2(170, 30), vec2(186, 30)), (vec2(186, 30), vec2(170, 30)))
  var migration = opening(7)
  for place in [first, second] { tap(edit migration, place) }
  expect changes_by_tap(edit migration, vec2(178, 30)) == ([(first, 3500)], 300)
  expect radius_at(migration, second) == 3200
}

test "a tap beside the inlet moves nothing, and costs nothing" {
  var migration = staged(0, [])
  holes = migration.sound.holes
  expect not tap(edit migration, meters.of(inlet) + vec2(10, 0))
  expect migration.sound.holes == holes and spent(migration) == 0
}

test "a tap beside a hole that whales are at widens it" {
  var migration = with_holes([(center, 5000)])
  migration.add_pod(meters.to_point(center))
  tap(edit migration, center + vec2(8, 0))
  expect_open_holes(migration, [(center, 5300)])
  expect spent(migration) == 300
}

// ## Drawing

test "a tap beside a hole draws it, at least as wide as a new hole and for the same cost" {
  (before, offset, after) = each<(Radius, Vec2, Radius)>(
    (5000, vec2(-8, 0), 5000),
    (1000, vec2(0, -6), 3200),
    (500, vec2(1, 0), 3200),
  )
  var migration = with_holes([(center, before)])
  if each(false, true) { start_clock(edit migration, clock(5, 0) + 1) }
  expect tap(edit migration, center + offset)
  expect_open_holes(migration, [(center + offset, after)])
  expect migration.take_events() == [:cracked(meters.to_point(center + offset))]
  expect spent(migration) == 3200
  expect bare_ice(migration)[..6].map(place => tap(edit migration, place))
    == List.filled(5, true) + [false]
}

test "a tap widens a hole within 1.5 radii, draws it from under 11 meters, or else opens another" {
  for (radius, distance, at_center, at_hand, cost) in [
    (Radius(5000), F32(4), 5300, 0, 300),
    (5000, 5, 5300, 0, 300),
    (5000, 5.1, 5300, 0, 300),
    (5000, 7.5, 5300, 0, 300),
    (5000, 7.6, 0, 5000, 3200),
    (5000, 10.9, 0, 5000, 3200),
    (5000, 11, 5000, 3200, 3200),
    (8000, 10.9, 8300, 0, 300),
  ] {
    hand = center + vec2(distance, 0)
    var migration = with_holes([(center, radius)])
    tap(edit migration, hand)
    expect (radius_at(migration, center), radius_at(migration, hand), spent(migration))
      == (at_center, at_hand, cost)
  }
}

test "a tap between two holes widens the nearer, and one on its other side draws it" {
  second = center + vec2(16, 0)
  var migration = with_holes([(center, 3000), (second, 3000)])
  tap(edit migration, center + vec2(7, 0))
  expect_open_holes(migration, [(center, 3300), (second, 3000)])
  expect spent(migration) == 300
  tap(edit migration, center - vec2(7, 0))
  expect_open_holes(migration, [(center - vec2(7, 0), 3300), (second, 3000)])
}

test "only a hole that shows, under 11 meters from the hand, is in the way of a draw" {
  (distance, radius, is_drawn) =
    each<(F32, Radius, Bool)>((10.99, 500, false), (11, 500, true), (9, 499, true))
  hand = center + vec2(7, 0)
  var migration = with_holes([(center, 4000), (hand + vec2(distance, 0), radius)])
  tap(edit migration, hand)
  expect (radius_at(migration, center), radius_at(migration, hand))
    == if is_drawn { (0, 4000) } else { (4300, 0) }
}

test "a drawn hole's old place is bare ice to the next push" {
  drawn = center - vec2(8, 0)
  (hand, is_first, after) = each<(Vec2, Bool, (Vec2, Radius))>(
    (center - vec2(2, 0), true, (drawn, 5300)),
    (center, false, (drawn, 5300)),
    (center, true, (center, 5000)),
    (center + vec2(2, 0), true, (center + vec2(2, 0), 5000)),
  )
  var migration = with_holes([(center, 5000)])
  tap(edit migration, drawn)
  migration.push(hand, is_first: is_first)
  expect_open_holes(migration, [after])
}

test "a hole that's drawn onto the last of another is no wider for that" {
  hand = center + vec2(8, 0)
  var migration = with_holes([(center, 4000), (hand, 499)])
  tap(edit migration, hand)
  expect_open_holes(migration, [(hand, 4000)])
}

// ## Near a hole that has frozen

const frozen: Vec2 = vec2(170, 30)

// Seed 7 at 8:19, when the hole that was opened at 8:59 has frozen shut.
fn after_a_hole_froze() -> Migration {
  var migration = opening(7)
  run_to(edit migration, clock(8, 59))
  tap(edit migration, frozen)
  run_to(edit migration, clock(8, 19))
  expect migration.sound.holes.get(meters.to_point(frozen))?.radius == 0
  migration
}

test "a push beside a hole that has frozen over, or is too small to see, opens one where it lands" {
  first = vec2(170, 20)
  (shrunk_to, second) = each((0, vec2(178, 20)), (100, vec2(180, 20)))
  var migration = Migration(1)
  migration.push(first)
  while radius_at(migration, first) > shrunk_to { migration.tick() }
  before = radius_at(migration, first)
  migration.push(second)
  expect (radius_at(migration, first), radius_at(migration, second)) == (before, 3200)
}

test "with no hole that shows under 11 meters away, a tap reopens one that has frozen" {
  hand = vec2(167, 30)
  var migration = after_a_hole_froze()
  tap(edit migration, hand)
  expect (radius_at(migration, frozen), radius_at(migration, hand)) == (3200, 0)
}

test "a tap reopens a hole that has frozen from 3.65 meters, and opens a new one from 3.66" {
  (place, opened) = each((vec2(166.35, 30), frozen), (vec2(166.34, 30), vec2(166.34, 30)))
  var migration = after_a_hole_froze()
  expect changes_by_tap(edit migration, place) == ([(opened, 3200)], 3200)
}

test "a tap beside a hole draws it, though one that has frozen is nearer" {
  (first, hand) = (vec2(176, 30), vec2(168, 30))
  var migration = after_a_hole_froze()
  tap(edit migration, first)
  run(edit migration, 10)
  before = spent(migration)
  tap(edit migration, hand)
  expect [frozen, first, hand].map(place => radius_at(migration, place)) == [0, 0, 3200]
  expect spent(migration) - before == 3200
}

test "a tap or a straying hold in a hole widens it, though one that has frozen is nearer" {
  (held, is_tap) = (vec2(175, 30), each(true, false))
  var migration = after_a_hole_froze()
  for tick in 0..10 {
    migration.push(held, is_first: tick == 0)
    migration.tick()
  }

  if is_tap { run(edit migration, 10) }
  (radius, before) = (radius_at(migration, held), spent(migration))
  migration.push(vec2(172, 30), is_first: is_tap)
  expect (radius_at(migration, held), radius_at(migration, frozen)) == (radius + 300, 0)
  expect spent(migration) - before == 300
}

// A hole that's up to 13 meters across and down from the hand. Over a third don't show.
data Neighbor { east: i8, south: i8, size: u8 }

fn Neighbor.at(self) -> Point {
  Point.nearest(12_000 + Int(@east) * 10, 6000 + Int(@south) * 10)
}

fn Neighbor.radius(self) -> Radius {
  if @size < 100 { Int(@size) * 5 } else { 500 + (Int(@size) - 100) * 50 }
}

test "a push widens or draws the nearest hole that shows, however the holes lie" (
  neighbors: [Neighbor; 3],
  is_first: Bool,
) {
  hand = meters.to_point(center)
  before = Map.of(neighbors, neighbor => (neighbor.at(), neighbor.radius()))
  near = before
    .map((at, radius) => (at, radius))
    .filter(((at, radius)) => radius >= 500 and at.distance_to(hand) < 1100)
  (nearest, radius) = near.min_by(((at, _)) => at.distance_to(hand)) else return

  // Each starts a millimeter wider, so that one which has frozen shut is still remembered.
  var migration = with_holes(before.map((at, size) => (meters.of(at), Radius(size + 1))))
  migration.sound.tick(_ => 1)
  migration.push(center, is_first: is_first)

  var after = copy before
  is_beside = F64(nearest.distance_to(hand)) * 10.0 > F64(radius) * 1.5
  is_drawn = is_first and is_beside and near.size == 1
  after[nearest] = if is_drawn { 0 } else { radius + 300 }
  if is_drawn { after[hand] = max(radius, 3200) }
  expect_open_holes(
    migration,
    after.map((at, size) => (meters.of(at), size)).filter(it => it.1 > 0),
  )
  expect spent(migration) == if is_drawn { 3200 } else { 300 }
}

// ## Strength, and the deep cold

test "strength runs out after six holes, and comes back" {
  var migration = Migration(1)
  places = List.filled_by(7, k => vec2(30 + F32(k) * 20, 20))
  for place in places { migration.push(place) }
  expect places.map(place => radius_at(migration, place) > 0) == List.filled(6, true) + [false]
  run(edit migration, minute)
  expect migration.strength.left == strength.full
}

test "without the strength to draw a hole, a tap beside it does nothing, and one in it widens it" {
  var migration = opening(7)
  for k in 0..6 { tap(edit migration, vec2(170 - F32(k) * 20, 22)) }
  expect migration.strength.left == 800
  expect changes_by_tap(edit migration, vec2(178, 22)) == ([], 0)
  expect changes_by_tap(edit migration, vec2(172, 22)) == ([(vec2(170, 22), 3500)], 300)
  expect migration.strength.left == 500
}

test "full strength opens six holes before the deep cold, and three in it, each as wide" {
  (reading, holes, cost) =
    each((clock(5, 10), 6, 3200), (clock(5, 0), 3, 6400), (clock(4, 50), 3, 6400))
  var migration = opening(7)
  run_to(edit migration, reading)
  for k, place in bare_ice(migration)[..holes + 1] {
    before = migration.strength.left
    expect migration.can_open_hole() == (k < holes)
    migration.push(place)
    expect (radius_at(migration, place), before - migration.strength.left)
      == if k < holes { (3200, cost) } else { (0, 0) }
    run(edit migration, 3)
  }
}

test "widening costs double from 5:00 on, and strength returns as before" {
  (reading, cost) = each((clock(5, 0) + 1, 3500), (clock(5, 0), 7000))
  var migration = opening(7)
  run_to(edit migration, reading)
  place = bare_ice(migration)[0]
  for _ in 0..2 { migration.push(place) }
  expect radius_at(migration, place) == 3500 and migration.strength.left == strength.full - cost
  run(edit migration, 10)
  expect migration.strength.left == strength.full - cost + 550
  expect 3300 <= radius_at(migration, place) <= 3460
}

test "the last push to a hole's full width costs just what it adds, and the next costs nothing" {
  place = vec2(130, 110)
  var migration = opening(7), costs = List<Int>()
  run_to(edit migration, clock(5, 0))
  for _ in 0..22 { costs.push(changes_by_tap(edit migration, place).1) }
  expect costs == [6400] + List.filled(19, 600) + [200, 0]
  expect radius_at(migration, place) == 9000 and migration.strength.left == 2000
}

test "in the deep cold, full strength draws three holes, and a fourth tap does nothing" {
  places = List.filled_by(4, k => vec2(60 + F32(k) * 40, 60))
  var migration = with_holes(places.map(place => (place, Radius(4000))))
  start_clock(edit migration, clock(4, 50))
  for k, place in places {
    (radius, before, hand) = (radius_at(migration, place), spent(migration), place - vec2(8, 0))
    expect tap(edit migration, hand) == (k < 3)
    expect (radius_at(migration, place), radius_at(migration, hand), spent(migration) - before)
      == if k < 3 { (0, radius, 6400) } else { (radius, 0, 0) }
    run(edit migration, 6)
  }
}

test "a hole can be drawn in the last tick before freeze-up, and not from then on" {
  (reading, place, cost) = each((1, center - vec2(8, 0), 6400), (0, center, 0))
  var migration = with_holes([(center, 4000)])
  start_clock(edit migration, reading)
  tap(edit migration, center - vec2(8, 0))
  expect_open_holes(migration, [(place, 4000)])
  expect spent(migration) == cost
}

// ## Pods and drawn holes

fn east_of_center(distance: F32) -> Point { meters.to_point(center + vec2(distance, 0)) }

// A pod has just arrived at `center`, and its calf can swim 45 meters. The only hole ahead is 50
// meters east, and in the deep cold the tide cracks no other.
fn trapped_pod() -> Migration {
  var migration = with_holes([(center, 6000), (center + vec2(50, 0), 4000)])
  start_clock(edit migration, clock(5, 0))
  family = Family { name: "Trapped", calf_name: "Tiny", efforts: [16, 17, 20, 20, 44] }
  migration.pods.push(Pod(0, family, east_of_center(0), edit migration.sound))
  expect migration.pods[0].range() == 4500
  migration
}

test "a hole is drawn inside a pod's arc, a scout goes to look, and the pod crosses to it" {
  drawn = east_of_center(42)
  var migration = trapped_pod()
  tap(edit migration, meters.of(drawn))
  expect_open_holes(migration, [(center, 6000), (meters.of(drawn), 4000)])
  expect migration.sound.news_of(drawn) is none
  run_until(edit migration, now => not now.pods[0].scouts[0].is_home())
  expect migration.pods[0].scouts[0].errand == :checking(drawn)
  run_until(edit migration, now => now.pods[0].plan == :crossing(drawn))
  run_until(edit migration, now => now.pods[0].home() == drawn)
  expect migration.sound.whales.all(whale => whale.is_at(drawn))
}

test "that frees the pod whatever its scouts are doing, unless one is at the hole" {
  set_time_limit(2m)
  (old_place, drawn) = (east_of_center(50), east_of_center(42))
  var waiting = trapped_pod(), refused = 0, broken = 0
  waiting.pods[0].hear_ice(old_place)
  for ticks in 0..clock(0, 30) by 3 {
    run_until(edit waiting, now => now.ticks == ticks)
    var migration = copy waiting
    tap(edit migration, meters.of(drawn))
    is_in_use = migration.sound.whales.any(whale => whale.is_at(old_place))
    expect migration.is_open(old_place) == is_in_use and migration.is_open(drawn) != is_in_use
    refused += Int(is_in_use)
    if is_in_use { continue }
    run_until(edit migration, now => now.pods[0].home() == drawn)
    expect migration.ticks - ticks < minute
    broken += Int(migration.take_events().has(:broke_through(old_place)))
  }

  expect refused > 0 and broken > 0
}

test "a pod remembers a hole that was drawn while it crossed" {
  (next, drawn) = (east_of_center(42), east_of_center(82))
  var migration = trapped_pod()
  tap(edit migration, meters.of(next))
  run_until(edit migration, now => now.pods[0].plan == :crossing(next))
  migration.sound.open(east_of_center(90), 4000)
  tap(edit migration, meters.of(drawn))
  run_until(edit migration, now => now.pods[0].home() == next)
  run_until(edit migration, now => not now.pods[0].scouts[0].is_home())
  expect migration.pods[0].scouts[0].errand == :checking(drawn)
}

test "a pod whose holes are drawn away, ahead and behind, turns back and breaks the new ice" {
  (home, ahead) = (west_of_sea(120), west_of_sea(88))
  var migration = staged(0, [home])
  for _ in 0..5 { migration.push(meters.of(ahead)) }
  run_until(edit migration, now => now.pods[0].plan == :crossing(ahead))
  for at in [home, ahead] {
    tap(edit migration, meters.of(at) + vec2(0, 10))
    expect not migration.is_open(at)
  }

  run_until(edit migration, now => now.pods[0].plan == :searching)
  events = migration.take_events()
  expect events.has(:turned_back("Pod 0")) and events.has(:broke_through(home))
  expect migration.sound.whales.all(whale => whale.is_at(home))
}
