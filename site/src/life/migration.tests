import ../picture/hues
import ./helpers {
  aim, bare_ice, clock, minute, opening, push_at_random, radius_at, result_of, run, run_to, spent,
  tap, ticks_left,
}
import ./outcome { Fate }
import ./pod { Family }
import ../rules/whale

test "left alone, pods find their way to the sea, and more come" {
  set_time_limit(60s)
  var migration = Migration(each(1, 2, 3))
  run(edit migration, 20 * minute)
  expect migration.whales_at_sea >= 20 and migration.next_id > most_pods
}

test "every family fits the sound, and its last whale is its weakest" (seed: u32, number: u8) {
  var rng = random.new(seed)
  efforts = families.family(number, edit rng).efforts
  expect 5 <= efforts.size <= families.largest and efforts.last() == efforts.max()
}

test "holes close faster where the tide presses the floes together" {
  (tight, slack) = (vec2(0, 0), vec2(87, 0))
  expect (tide.ice_growth(tight, 0), tide.ice_growth(slack, 0)) == (20, 4)
  expect tide.drift(tight + vec2(5, 0), 0).x < tide.drift(tight - vec2(5, 0), 0).x
}

test "no two pods in the sound share a name" {
  var migration = Migration(4)
  for _ in 0..40 {
    run(edit migration, minute)
    expect Set.of(migration.pods.map(pod => pod.name)).size == migration.pods.size
  }
}

test "a push opens a hole, and more pushing nearby widens the same one" {
  place = vec2(170, 40)
  var migration = Migration(1)
  migration.push(place)
  expect radius_at(migration, place) == 3200
  migration.push(place + vec2(5, 0))
  expect (radius_at(migration, place), radius_at(migration, place + vec2(5, 0))) == (3500, 0)

  for _ in 0..50 { migration.push(place) }
  expect radius_at(migration, place) == hole.widest
  expect migration.strength.left == strength.full - hole.widest
}

test "pushing at the land or the open sea does nothing, and costs nothing" {
  var migration = Migration(1)
  holes = migration.sound.holes
  migration.push(each(vec2(100, 2), vec2(100, 140), vec2(240, 60), vec2(-5, 20)))
  expect migration.sound.holes == holes and migration.strength.left == strength.full
}

test "strength runs out after six holes, and comes back" {
  var migration = Migration(1)
  places = List.filled_by(7, k => vec2(30 + F32(k) * 20, 20))
  for place in places { migration.push(place) }
  expect places.map(place => radius_at(migration, place) > 0) == List.filled(6, true) + [false]
  run(edit migration, minute)
  expect migration.strength.left == strength.full
}

// Opens a hole 30 meters ahead of each pod that's looking for one.
fn help(edit migration: Migration) {
  for pod in copy migration.pods {
    if pod.plan == :searching and not pod.is_nursing() {
      for _ in 0..6 {
        migration.push(meters.in_channel(meters.of(pod.home()) + vec2(30, 0)))
      }
    }
  }
}

test "a helpful player gets far more whales to the sea" {
  seed = each(1, 2, 3)
  var helped = Migration(seed), alone = Migration(seed)
  for _ in 0..120 {
    help(edit helped)
    run(edit helped, 100)
    run(edit alone, 100)
  }

  expect helped.whales_at_sea * 2 > alone.whales_at_sea * 3
}

// The proofs cover the sound. This covers the pods' part, whatever the player does.
test "pods stay whole, and calves stay with them" (seed: u8, pushes: List<(Point, u8)>) {
  var migration = Migration(seed)
  for (at, ticks) in pushes[..min(pushes.size, 12)] {
    migration.push(meters.of(at))
    for _ in 0..ticks {
      migration.tick()
      for pod in migration.pods { expect is_together(pod, migration.sound) }
    }
  }
}

fn is_together(pod: Pod, sound: Sound) -> Bool {
  calf = pod.weakest(sound)
  pod.members[pod.scouts.size..].all(id => {
    whale = sound.whale(id) else return false
    whale.position().distance_to(calf.position()) <= 4 * chart.stride
  })
}

test "a push beside a hole that has frozen over, or is too small to see, opens one where it lands" {
  first = vec2(170, 20)
  (shrunk_to, second) = each((0, vec2(178, 20)), (100, vec2(180, 20)))
  var migration = Migration(1)
  migration.push(first)
  while radius_at(migration, first) > shrunk_to { migration.tick() }
  before = radius_at(migration, first)
  migration.push(second)
  expect (radius_at(migration, first), radius_at(migration, second)) == (before, 3200)
}

// Counts how long it is since each pod was last searching. It's called after each tick.
fn expect_none_stuck(migration: Migration, edit busy_for: Map<Int, Int>) {
  for pod in migration.pods {
    edit ticks = busy_for.get_or_insert(pod.id, 0)
    ticks = if pod.plan == :searching { 0 } else { ticks + 1 }
    expect ticks < minute
  }
}

test "no pod is stuck for long in gathering, crossing or turning back" {
  set_time_limit(2m)
  var migration = Migration(each(0..6)), busy_for = Map<Int, Int>()
  for tick in 0..30 * minute {
    if tick % 450 == 0 { help(edit migration) }
    migration.tick()
    expect_none_stuck(migration, edit busy_for)
  }
}

// The ticks in which a pod came into the sound, and last settled at a hole.
data Stay { came: Int, settled: Int }

test "scouts are sent only to holes that the player opened lately, while their pod was about" {
  set_time_limit(2m)
  var migration = Migration(each(0..4)), rng = random.new(1)
  var opened = Map<Point, Int>(), stays = Map<Int, Stay>(), recalled = Set<Point>()
  for tick in 0..15 * minute {
    if tick % 30 == 0 and push_at_random(edit migration, edit rng) is some(at) { opened[at] = tick }
    before = copy migration.pods
    migration.tick()
    _ = migration.take_events()
    for pod in migration.pods {
      edit stay = stays.get_or_insert(pod.id, Stay { came: tick, settled: tick })
      was = before.first_where(other => other.id == pod.id) else continue
      if was.plan is :crossing(_) | :retreating { stay.settled = tick }
      for scout in pod.scouts {
        :checking(lead) = scout.errand else continue
        at_tick = opened.get(lead) else panic("the player didn't open this hole")
        expect at_tick > stay.came or stay.came == 0
        expect at_tick > stay.settled - 300
        if at_tick < stay.settled { recalled.add(lead) }
      }
    }
  }

  expect recalled.size > 20
}

// ## The season

// Each pod that comes in a whole season: its name, its number of whales and its calf's range.
fn arrivals(seed: Int, is_aimed: Bool) -> List<(Text, Int, Int)> {
  var migration = opening(seed), seen = Map<Int, (Text, Int, Int)>()
  for tick in 0..12 * minute {
    if is_aimed and tick % 10 == 0 { aim(edit migration) }
    migration.tick()
    for pod in migration.pods { seen[pod.id] = (pod.name, pod.members.size, pod.range()) }
    expect Set.of(migration.pods.map(pod => hues.of_pod(pod.id).css)).size == migration.pods.size
  }

  seen.values()
}

test "a seed's seven families come in the same order whatever the player does, and no eighth" {
  set_time_limit(2m)
  seed = each(7, 1, 2, 3)
  (aimed, alone) = (arrivals(seed, true), arrivals(seed, false))
  expect aimed.size == 7 and alone.size > 3 and alone == aimed[..alone.size]
  expect Set.of(aimed.map(((name, _, _)) => name)).size == 7

  total = aimed.sum(((_, whales, _)) => whales)
  expect 35 <= total <= 56 and opening(seed).season?.whales() == total
}

test "a season opens with nine minutes left, and just as the endless migration does" (seed: u16) {
  var endless = Migration(seed)
  run(edit endless, season.head_start)
  migration = opening(seed)
  expect ticks_left(migration) == 9 * minute and migration.pods.size == 3
  expect migration.sound == endless.sound
}

// Nearly any change to the pods or the tide shows here. In seed 42, a pod's news is forgotten while
// it crosses.
test "left alone for 20 minutes, three endless migrations come to just these tallies and pods" {
  set_time_limit(2m)
  (seed, tally, names) = each(
    (7, 54, "Aurora Ivory Hoarfrost Canary"),
    (1, 55, "Halo Winterlight Moonrise Rime"),
    (42, 60, "Lantern Ivory"),
  )
  var migration = Migration(seed, mode: :endless)
  run(edit migration, season.head_start + 20 * minute)
  expect migration.whales_at_sea == tally and migration.season is none
  expect migration.pods.map(pod => pod.name).join(" ") == names
}

test "full strength opens six holes before the deep cold, and three in it, each as wide" {
  (reading, holes, cost) =
    each((clock(5, 10), 6, 3200), (clock(5, 0), 3, 6400), (clock(4, 50), 3, 6400))
  var migration = opening(7)
  run_to(edit migration, reading)
  for k, place in bare_ice(migration)[..holes + 1] {
    before = migration.strength.left
    expect migration.can_open_hole() == (k < holes)
    migration.push(place)
    expect (radius_at(migration, place), before - migration.strength.left)
      == if k < holes { (3200, cost) } else { (0, 0) }
    run(edit migration, 3)
  }
}

test "widening costs double from 5:00 on, and strength returns as before" {
  (reading, cost) = each((clock(5, 0) + 1, 3500), (clock(5, 0), 7000))
  var migration = opening(7)
  run_to(edit migration, reading)
  place = bare_ice(migration)[0]
  for _ in 0..2 { migration.push(place) }
  expect radius_at(migration, place) == 3500 and migration.strength.left == strength.full - cost
  run(edit migration, 10)
  expect migration.strength.left == strength.full - cost + 550
  expect 3300 <= radius_at(migration, place) <= 3460
}

test "the tide cracks holes until 5:00, and none from then on" {
  var migration = opening(each(7, 1, 2)), cracks = 0
  for _ in 0..10 * minute {
    before = migration.sound.holes.keys()
    migration.tick()
    is_new = migration.sound.holes.keys().any(at => not before.has(at))
    cracks += Int(is_new)
    expect not is_new or ticks_left(migration) > clock(5, 0)
  }

  expect cracks > 15
}

test "the warnings come at 5:30, 5:00 and 1:00, once each" {
  var migration = opening(7), warnings = List<(Int, events.Warning)>()
  for _ in 0..11 * minute {
    migration.tick()
    for event in migration.take_events() {
      if event is :warned(warning) { warnings.push((ticks_left(migration), warning)) }
    }
  }

  expect warnings == [
    (clock(5, 30), :deep_cold_soon),
    (clock(5, 0), :deep_cold_now),
    (clock(1, 0), :freeze_up_soon),
  ]
}

test "after 20 endless minutes, the tide still cracks holes and full strength still opens six" {
  var migration = Migration(7, mode: :endless)
  run(edit migration, season.head_start + 20 * minute)
  _ = migration.take_events()
  run(edit migration, minute)
  expect migration.take_events().any(event => event is :cracked(_))
  expect bare_ice(migration)[..7].map(place => migration.push(place))
    == List.filled(6, true) + [false]
}

// ## Freeze-up

// The calf can swim 49.8 meters.
fn family_of(number: Int, whales: Int) -> Family {
  efforts: List<whale.Effort> =
    List.filled_by(whales, k => if k < 2 { 16 } else if k < whales - 1 { 20 } else { 40 })
  Family { name: "Pod {number}", calf_name: "Tiny", efforts }
}

fn west_of_sea(distance: Int) -> Point { Point.nearest(21_900 - distance * 100, 6200) }

// A season of 47 whales in the deep cold. The first `pods_out` pods have reached open water, and
// the next are at `homes`.
fn staged(pods_out: Int, homes: [Point]) -> Migration {
  sizes = [6, 7, 5, 8, 6, 7, 8]
  var migration = Migration { sound: Sound(), rng: random.new(1) }
  migration.season = Season(List.filled_by(7, k => family_of(k, sizes[k])))
  wind_clock(edit migration, clock(5, 0))
  migration.sound.open(inlet, hole.widest, kind: :inlet)
  migration.sound.open(west_of_sea(0), hole.widest, kind: :sea)
  for _ in 0..pods_out {
    migration.sound.open(west_of_sea(12), 6000)
    migration.add_pod(west_of_sea(12))
    while not migration.pods.is_empty() {
      migration.inlet_empty_for = 0
      migration.tick()
    }
  }

  for home in homes {
    migration.sound.open(home, 6000)
    migration.add_pod(home)
  }

  migration
}

// Only the clock moves.
fn wind_clock(edit migration: Migration, reading: Int) {
  expect ticks_left(migration) >= reading
  for _ in reading..ticks_left(migration) {
    if edit migration.season is some(season) { season.tick() }
  }
}

// No new pod comes meanwhile.
fn run_until(edit migration: Migration, is_done: fn(Migration) -> Bool) {
  while not is_done(migration) {
    migration.inlet_empty_for = 0
    migration.tick()
    expect ticks_left(migration) > 0
  }
}

fn fates(migration: Migration) -> List<Fate> { result_of(migration).pods.map(pod => pod.fate) }

// The season's last pod is 40 meters from the sea, where its scout is calling.
fn last_pod_gathering() -> Migration {
  var migration = staged(6, [west_of_sea(40)])
  migration.pods[0].hear_ice(west_of_sea(0))
  migration
}

test "a pod that's under way at freeze-up goes on, and counts if it reaches the sea" {
  var migration = last_pod_gathering()
  run_until(edit migration, now => now.pods[0].plan == :crossing(west_of_sea(0)))
  expect migration.sound.news_of(west_of_sea(0))?.is_fresh() == true
  wind_clock(edit migration, clock(0, 2))
  run(edit migration, clock(0, 10))
  expect migration.whales_at_sea == 39 and migration.outcome() is none
  run(edit migration, clock(0, 1))
  outcome = result_of(migration)
  expect migration.whales_at_sea == 47 and outcome.whales_at_sea() == 47
  expect outcome.is_won() and outcome.ticks_left == 0
}

test "a pod that would have set out at 0:00 never does" {
  var migration = last_pod_gathering()
  run_until(edit migration, now => {
    var next = copy now
    next.tick()
    next.pods[0].plan is :crossing(_)
  })

  expect migration.pods[0].plan == :gathering(west_of_sea(0))
  wind_clock(edit migration, 1)
  for _ in 0..2 * minute {
    migration.tick()
    pod = migration.pods[0]
    expect pod.plan == :wintering and pod.weakest(migration.sound).is_at(west_of_sea(40))
  }

  expect fates(migration) == List.filled(6, Fate.reached_sea) + [Fate.wintering(4000)]
  expect result_of(migration).whales_at_sea() == 39 and not result_of(migration).is_won()
}

test "a pod that sets out at 0:01 for a hole that has frozen winters at the hole that it left" {
  (home, ahead) = (west_of_sea(120), west_of_sea(88))
  var migration = staged(0, [home])
  migration.push(meters.of(ahead))
  run_until(edit migration, now => now.pods[0].plan == :crossing(ahead))
  expect migration.sound.news_of(ahead)?.is_fresh() == false

  // The hole freezes in the tick that the pod is taking its first stroke.
  migration.sound.tick(at => if at == ahead { hole.widest } else { 0 })
  wind_clock(edit migration, clock(0, 1))
  run(edit migration, clock(0, 2))
  expect migration.pods[0].plan == :crossing(ahead) and migration.outcome() is none
  run(edit migration, clock(0, 8))
  expect migration.take_events().has(:turned_back("Pod 0"))
  expect migration.pods[0].is_together_for_winter(migration.sound)
  expect migration.pods[0].home() == home and fates(migration)[0] == :wintering(12_000)
}

test "a scout that's calling from 40 meters ahead at freeze-up swims home before the result" {
  (home, ahead) = (west_of_sea(120), west_of_sea(80))
  var migration = staged(0, [home])
  migration.push(meters.of(ahead))
  run_until(edit migration, now => now.pods[0].scouts.any(scout => scout.is_calling_about(ahead)))
  wind_clock(edit migration, 1)

  // It's 67 strokes.
  run(edit migration, 66)
  expect not migration.pods[0].is_together_for_winter(migration.sound)
  expect migration.outcome() is none
  migration.tick()
  expect migration.pods[0].is_together_for_winter(migration.sound)
  expect fates(migration)[0] == :wintering(12_000)
}

test "through ten minutes of winter, the result stands, whales breathe and presses do nothing" {
  var migration = staged(3, [west_of_sea(80), inlet]), last_breath = Map<Int, Int>()
  migration.push(vec2(60, 30))
  wind_clock(edit migration, 0)
  migration.tick()
  outcome = result_of(migration)
  expect (outcome.whales_at_sea(), outcome.whales()) == (18, 47)
  expect outcome.pods.map(pod => (pod.whales, pod.fate)) == [
    (6, :reached_sea),
    (7, :reached_sea),
    (5, :reached_sea),
    (8, :wintering(8000)),
    (6, :wintering(21_000)),
    (7, :never_came),
    (8, :never_came),
  ]

  var unpressed = copy migration
  for tick in 0..10 * minute {
    for place in [vec2(60, 30), vec2(100, 100), meters.of(west_of_sea(80))] {
      expect not migration.push(place)
    }

    migration.tick()
    unpressed.tick()
    for whale in migration.sound.whales {
      if whale.doing == :breathing { last_breath[whale.id] = tick }
      expect not whale.is_swimming() and tick - (last_breath.get(whale.id) else 0) < clock(0, 15)
    }
  }

  expect migration.sound == unpressed.sound and not migration.can_open_hole()
  expect migration.strength.left == unpressed.strength.left
  expect migration.outcome() == outcome and migration.sound.whales.size == 14
  expect migration.pods.map(pod => pod.home()) == [west_of_sea(80), inlet]
}

test "no pod comes to an empty inlet from freeze-up on" {
  (reading, pods) = each((251, 1), (250, 0))
  var migration = staged(0, [])
  wind_clock(edit migration, reading)
  run(edit migration, 2 * minute)
  expect migration.pods.size == pods
}

// The player aims until `aims_for` ticks have passed, and pushes at random throughout.
fn played(seed: Int, aims_for: Int) -> Migration {
  var migration = opening(seed), rng = random.new(seed)
  for tick in 0..9 * minute - 1 {
    if tick < aims_for and tick % 10 == 0 { aim(edit migration) }
    if tick % 170 == 0 { _ = push_at_random(edit migration, edit rng) }
    migration.tick()
  }

  migration
}

test "whatever the pods are doing at freeze-up, nobody sets out, and the result adds up" (
  seed: u16,
  aims_for: u8,
) {
  set_time_limit(2m)
  var migration = played(seed, Int(aims_for) * 10)
  for _ in 0..minute {
    before = copy migration.sound
    migration.tick()
    for pod in migration.pods {
      for id in pod.members {
        was = before.whale(id) else panic("a whale came after freeze-up")
        now = migration.sound.whale(id) else panic("a whale left without its pod")
        if was.is_at(pod.home()) { expect now.is_at(pod.home()) }
      }
    }
  }

  outcome = result_of(migration)
  wintering = outcome.pods.filter(pod => pod.fate is :wintering(_))
  expect migration.pods.all(pod => pod.is_together_for_winter(migration.sound))
  expect wintering.map(pod => (pod.name, pod.whales, pod.fate)) == migration.pods.map(
    pod => (pod.name, pod.members.size, Fate.wintering(21_900 - pod.home().x))
  )
  expect wintering.sum(pod => pod.whales) == migration.sound.whales.size
  expect outcome.whales_at_sea() == migration.whales_at_sea
  expect outcome.whales() == opening(seed).season?.whales()
}

test "a seed's result lists the same pods in the same order, whether it's won or lost" {
  (aimed, alone) = (played(7, 9 * minute), played(7, 0))
  [won, lost] = [aimed, alone].map(migration => {
    var ended = copy migration
    run(edit ended, minute)
    result_of(ended)
  }) else panic("no results")

  expect won.is_won() and not lost.is_won() and won.whales() == lost.whales()
  expect won.pods.map(pod => (pod.name, pod.whales)) == lost.pods.map(pod => (pod.name, pod.whales))
}

test "the seventh pod stops the clock as it's counted, and no warning follows" {
  reading = each(clock(1, 12), clock(1, 0))
  var migration = last_pod_gathering()
  run_until(edit migration, now => {
    var next = copy now
    next.tick()
    next.pods.is_empty()
  })

  wind_clock(edit migration, reading + 1)
  _ = migration.take_events()
  expect migration.outcome() is none
  migration.tick()
  outcome = result_of(migration)
  expect outcome.is_won() and outcome.ticks_left == reading
  run(edit migration, 3 * minute)
  expect ticks_left(migration) == reading and migration.outcome() == outcome
  expect migration.take_events() == [:reached_sea("Pod 6", 8)] and migration.pods.is_empty()
}

test "an empty sound doesn't end a season that has pods to come" {
  var migration = staged(3, [])
  run(edit migration, 10)
  expect migration.pods.is_empty() and migration.outcome() is none
}

// ## Drawing a hole

const center: Vec2 = vec2(120, 60)

// An endless migration that has just these holes, and no pods.
fn with_holes(holes: [(Vec2, Radius)]) -> Migration {
  var migration = Migration { sound: Sound(), rng: random.new(1) }
  for (place, radius) in holes { migration.sound.open(meters.to_point(place), radius) }
  migration
}

fn start_clock(edit migration: Migration, reading: Int) {
  migration.season = Season(List.filled_by(7, k => family_of(k, 5)))
  wind_clock(edit migration, reading)
}

fn expect_open_holes(migration: Migration, holes: [(Vec2, Radius)]) {
  open = migration.sound.holes.map((at, hole) => (at, hole.radius)).filter(hole => hole.1 > 0)
  expect Set.of(open) == Set.of(holes.map(((place, radius)) => (meters.to_point(place), radius)))
}

test "a tap beside a hole draws it, at least as wide as a new hole and for the same cost" {
  (before, offset, after) = each<(Radius, Vec2, Radius)>(
    (5000, vec2(-8, 0), 5000),
    (1000, vec2(0, -6), 3200),
    (500, vec2(1, 0), 3200),
  )
  var migration = with_holes([(center, before)])
  if each(false, true) { start_clock(edit migration, clock(5, 0) + 1) }
  expect tap(edit migration, center + offset)
  expect_open_holes(migration, [(center + offset, after)])
  expect migration.take_events() == [:cracked(meters.to_point(center + offset))]
  expect spent(migration) == 3200
  expect bare_ice(migration)[..6].map(place => tap(edit migration, place))
    == List.filled(5, true) + [false]
}

test "a tap widens a hole within 1.5 radii, draws it from under 11 meters, or else opens another" {
  for (radius, distance, at_center, at_hand, cost) in [
    (Radius(5000), F32(4), 5300, 0, 300),
    (5000, 5, 5300, 0, 300),
    (5000, 5.1, 5300, 0, 300),
    (5000, 7.5, 5300, 0, 300),
    (5000, 7.6, 0, 5000, 3200),
    (5000, 10.9, 0, 5000, 3200),
    (5000, 11, 5000, 3200, 3200),
    (8000, 10.9, 8300, 0, 300),
  ] {
    hand = center + vec2(distance, 0)
    var migration = with_holes([(center, radius)])
    tap(edit migration, hand)
    expect (radius_at(migration, center), radius_at(migration, hand), spent(migration))
      == (at_center, at_hand, cost)
  }
}

test "a tap on a pool's outer water widens it" {
  (held, hand) = (vec2(175, 30), vec2(182, 30))
  var migration = opening(7)
  while radius_at(migration, held) < 6000 {
    migration.push(held)
    migration.tick()
  }

  (radius, before) = (radius_at(migration, held), spent(migration))
  tap(edit migration, hand)
  expect (radius_at(migration, held), radius_at(migration, hand)) == (radius + 300, 0)
  expect spent(migration) - before == 300
}

test "a tap between two holes widens the nearer, and one on its other side draws it" {
  second = center + vec2(16, 0)
  var migration = with_holes([(center, 3000), (second, 3000)])
  tap(edit migration, center + vec2(7, 0))
  expect_open_holes(migration, [(center, 3300), (second, 3000)])
  expect spent(migration) == 300
  tap(edit migration, center - vec2(7, 0))
  expect_open_holes(migration, [(center - vec2(7, 0), 3300), (second, 3000)])
}

test "only a hole that shows, under 11 meters from the hand, is in the way of a draw" {
  (distance, radius, is_drawn) =
    each<(F32, Radius, Bool)>((10.99, 500, false), (11, 500, true), (9, 499, true))
  hand = center + vec2(7, 0)
  var migration = with_holes([(center, 4000), (hand + vec2(distance, 0), radius)])
  tap(edit migration, hand)
  expect (radius_at(migration, center), radius_at(migration, hand))
    == if is_drawn { (0, 4000) } else { (4300, 0) }
}

test "a tap beside the inlet moves nothing, and costs nothing" {
  var migration = staged(0, [])
  holes = migration.sound.holes
  expect not tap(edit migration, meters.of(inlet) + vec2(10, 0))
  expect migration.sound.holes == holes and spent(migration) == 0
}

test "a tap beside a hole that whales are at widens it" {
  var migration = with_holes([(center, 5000)])
  migration.add_pod(meters.to_point(center))
  tap(edit migration, center + vec2(8, 0))
  expect_open_holes(migration, [(center, 5300)])
  expect spent(migration) == 300
}

test "a tap on the ice along a shore draws a hole to where it would open one" {
  var migration = with_holes([(vec2(120, 20), 4000)]), bare = with_holes([])
  tap(edit migration, vec2(112, 14))
  tap(edit bare, vec2(112, 14))
  expect_open_holes(migration, [(vec2(112, 17), 4000)])
  expect_open_holes(bare, [(vec2(112, 17), 3200)])
}

test "a drawn hole's old place is bare ice to the next push" {
  drawn = center - vec2(8, 0)
  (hand, is_first, after) = each<(Vec2, Bool, (Vec2, Radius))>(
    (center - vec2(2, 0), true, (drawn, 5300)),
    (center, false, (drawn, 5300)),
    (center, true, (center, 5000)),
    (center + vec2(2, 0), true, (center + vec2(2, 0), 5000)),
  )
  var migration = with_holes([(center, 5000)])
  tap(edit migration, drawn)
  migration.push(hand, is_first: is_first)
  expect_open_holes(migration, [after])
}

test "in the deep cold, full strength draws three holes, and a fourth tap does nothing" {
  places = List.filled_by(4, k => vec2(60 + F32(k) * 40, 60))
  var migration = with_holes(places.map(place => (place, Radius(4000))))
  start_clock(edit migration, clock(4, 50))
  for k, place in places {
    (radius, before, hand) = (radius_at(migration, place), spent(migration), place - vec2(8, 0))
    expect tap(edit migration, hand) == (k < 3)
    expect (radius_at(migration, place), radius_at(migration, hand), spent(migration) - before)
      == if k < 3 { (0, radius, 6400) } else { (radius, 0, 0) }
    run(edit migration, 6)
  }
}

test "a hole can be drawn in the last tick before freeze-up, and not from then on" {
  (reading, place, cost) = each((1, center - vec2(8, 0), 6400), (0, center, 0))
  var migration = with_holes([(center, 4000)])
  start_clock(edit migration, reading)
  tap(edit migration, center - vec2(8, 0))
  expect_open_holes(migration, [(place, 4000)])
  expect spent(migration) == cost
}

test "left alone, seed 7's season ends at 15 of 46" {
  var migration = opening(7)
  run(edit migration, 10 * minute)
  expect (result_of(migration).whales_at_sea(), result_of(migration).whales()) == (15, 46)
}

// ## Pushing near a hole that has frozen

const frozen: Vec2 = vec2(170, 30)

// Seed 7 at 8:19, when the hole that was opened at 8:59 has frozen shut.
fn after_a_hole_froze() -> Migration {
  var migration = opening(7)
  run_to(edit migration, clock(8, 59))
  tap(edit migration, frozen)
  run_to(edit migration, clock(8, 19))
  expect migration.sound.holes.get(meters.to_point(frozen))?.radius == 0
  migration
}

test "a tap beside a hole draws it, though one that has frozen is nearer" {
  (first, hand) = (vec2(176, 30), vec2(168, 30))
  var migration = after_a_hole_froze()
  tap(edit migration, first)
  run(edit migration, 10)
  before = spent(migration)
  tap(edit migration, hand)
  expect [frozen, first, hand].map(place => radius_at(migration, place)) == [0, 0, 3200]
  expect spent(migration) - before == 3200
}

test "a tap or a straying hold in a hole widens it, though one that has frozen is nearer" {
  (held, is_tap) = (vec2(175, 30), each(true, false))
  var migration = after_a_hole_froze()
  for tick in 0..10 {
    migration.push(held, is_first: tick == 0)
    migration.tick()
  }

  if is_tap { run(edit migration, 10) }
  (radius, before) = (radius_at(migration, held), spent(migration))
  migration.push(vec2(172, 30), is_first: is_tap)
  expect (radius_at(migration, held), radius_at(migration, frozen)) == (radius + 300, 0)
  expect spent(migration) - before == 300
}

test "with no hole that shows under 11 meters away, a tap reopens one that has frozen" {
  hand = vec2(167, 30)
  var migration = after_a_hole_froze()
  tap(edit migration, hand)
  expect (radius_at(migration, frozen), radius_at(migration, hand)) == (3200, 0)
}

test "a hole that's drawn onto the last of another is no wider for that" {
  hand = center + vec2(8, 0)
  var migration = with_holes([(center, 4000), (hand, 499)])
  tap(edit migration, hand)
  expect_open_holes(migration, [(hand, 4000)])
}

// A hole that's up to 13 meters across and down from the hand. Over a third don't show.
data Neighbor { east: i8, south: i8, size: u8 }

fn Neighbor.at(self) -> Point {
  Point.nearest(12_000 + Int(@east) * 10, 6000 + Int(@south) * 10)
}

fn Neighbor.radius(self) -> Radius {
  if @size < 100 { Int(@size) * 5 } else { 500 + (Int(@size) - 100) * 50 }
}

test "a push widens or draws the nearest hole that shows, however the holes lie" (
  neighbors: [Neighbor; 3],
  is_first: Bool,
) {
  hand = meters.to_point(center)
  before = Map.of(neighbors, neighbor => (neighbor.at(), neighbor.radius()))
  near = before
    .map((at, radius) => (at, radius))
    .filter(((at, radius)) => radius >= 500 and at.distance_to(hand) < 1100)
  (nearest, radius) = near.min_by(((at, _)) => at.distance_to(hand)) else return

  // Each starts a millimeter wider, so that one which has frozen shut is still remembered.
  var migration = with_holes(before.map((at, size) => (meters.of(at), Radius(size + 1))))
  migration.sound.tick(_ => 1)
  migration.push(center, is_first: is_first)

  var after = copy before
  is_beside = F64(nearest.distance_to(hand)) * 10.0 > F64(radius) * 1.5
  is_drawn = is_first and is_beside and near.size == 1
  after[nearest] = if is_drawn { 0 } else { radius + 300 }
  if is_drawn { after[hand] = max(radius, 3200) }
  expect_open_holes(
    migration,
    after.map((at, size) => (meters.of(at), size)).filter(it => it.1 > 0),
  )
  expect spent(migration) == if is_drawn { 3200 } else { 300 }
}

// ## Pods and drawn holes

fn east_of_center(distance: F32) -> Point { meters.to_point(center + vec2(distance, 0)) }

// A pod has just arrived at `center`, and its calf can swim 45 meters. The only hole ahead is 50
// meters east, and in the deep cold the tide cracks no other.
fn trapped_pod() -> Migration {
  var migration = with_holes([(center, 6000), (center + vec2(50, 0), 4000)])
  start_clock(edit migration, clock(5, 0))
  family = Family { name: "Trapped", calf_name: "Tiny", efforts: [16, 17, 20, 20, 44] }
  migration.pods.push(Pod(0, family, east_of_center(0), edit migration.sound))
  expect migration.pods[0].range() == 4500
  migration
}

test "a hole is drawn inside a pod's arc, a scout goes to look, and the pod crosses to it" {
  drawn = east_of_center(42)
  var migration = trapped_pod()
  tap(edit migration, meters.of(drawn))
  expect_open_holes(migration, [(center, 6000), (meters.of(drawn), 4000)])
  expect migration.sound.news_of(drawn) is none
  run_until(edit migration, now => not now.pods[0].scouts[0].is_home())
  expect migration.pods[0].scouts[0].errand == :checking(drawn)
  run_until(edit migration, now => now.pods[0].plan == :crossing(drawn))
  run_until(edit migration, now => now.pods[0].home() == drawn)
  expect migration.sound.whales.all(whale => whale.is_at(drawn))
}

test "that frees the pod whatever its scouts are doing, unless one is at the hole" {
  set_time_limit(2m)
  (old_place, drawn) = (east_of_center(50), east_of_center(42))
  var waiting = trapped_pod(), refused = 0, broken = 0
  waiting.pods[0].hear_ice(old_place)
  for ticks in 0..clock(0, 30) by 3 {
    run_until(edit waiting, now => now.ticks == ticks)
    var migration = copy waiting
    tap(edit migration, meters.of(drawn))
    is_in_use = migration.sound.whales.any(whale => whale.is_at(old_place))
    expect migration.is_open(old_place) == is_in_use and migration.is_open(drawn) != is_in_use
    refused += Int(is_in_use)
    if is_in_use { continue }
    run_until(edit migration, now => now.pods[0].home() == drawn)
    expect migration.ticks - ticks < minute
    broken += Int(migration.take_events().has(:broke_through(old_place)))
  }

  expect refused > 0 and broken > 0
}

test "a pod remembers a hole that was drawn while it crossed" {
  (next, drawn) = (east_of_center(42), east_of_center(82))
  var migration = trapped_pod()
  tap(edit migration, meters.of(next))
  run_until(edit migration, now => now.pods[0].plan == :crossing(next))
  migration.sound.open(east_of_center(90), 4000)
  tap(edit migration, meters.of(drawn))
  run_until(edit migration, now => now.pods[0].home() == next)
  run_until(edit migration, now => not now.pods[0].scouts[0].is_home())
  expect migration.pods[0].scouts[0].errand == :checking(drawn)
}

test "a pod whose holes are drawn away, ahead and behind, turns back and breaks the new ice" {
  (home, ahead) = (west_of_sea(120), west_of_sea(88))
  var migration = staged(0, [home])
  for _ in 0..5 { migration.push(meters.of(ahead)) }
  run_until(edit migration, now => now.pods[0].plan == :crossing(ahead))
  for at in [home, ahead] {
    tap(edit migration, meters.of(at) + vec2(0, 10))
    expect not migration.is_open(at)
  }

  run_until(edit migration, now => now.pods[0].plan == :searching)
  events = migration.take_events()
  expect events.has(:turned_back("Pod 0")) and events.has(:broke_through(home))
  expect migration.sound.whales.all(whale => whale.is_at(home))
}

test "pods stay whole and never stick, though the player keeps drawing the holes that they know" {
  set_time_limit(2m)
  var migration = Migration(each(0..6)), rng = random.new(1), busy_for = Map<Int, Int>(), draws = 0
  for tick in 0..15 * minute {
    known = migration.sound.holes.keys().filter(at => migration.sound.news_of(at) is not none)
    if tick % 20 == 0 and not known.is_empty() {
      at = known[rng.below(known.size)]
      (was_open, (across, down)) = (migration.is_open(at), rng.float32_pair())
      tap(edit migration, meters.of(at) + (vec2(across, down) - 0.5) * 20)
      draws += Int(was_open and not migration.is_open(at))
    }

    migration.tick()
    expect_none_stuck(migration, edit busy_for)
    for pod in migration.pods { expect is_together(pod, migration.sound) }
  }

  expect draws > 30
}

// ## Just where a tap goes

// The holes whose radius a tap changes, with their new radii, and what it costs.
fn changes_by_tap(edit migration: Migration, place: Vec2) -> (List<(Vec2, Int)>, Int) {
  before = copy migration
  tap(edit migration, place)
  changed = migration.sound.holes
    .map((at, hole) => (meters.of(at), Int(hole.radius)))
    .filter(((at, radius)) => radius != radius_at(before, at))
  (changed, spent(migration) - spent(before))
}

test "a tap up to 6 meters outside the ice that can move lands at its edge, and no farther" {
  (place, edge) = each<(Vec2, Vec2?)>(
    (vec2(120, 11), vec2(120, 17)),
    (vec2(213, 100), vec2(207, 100)),
    (vec2(211, 122), vec2(207, 118)),
    (vec2(120, 10.9), none),
    (vec2(213.1, 100), none),
    (vec2(212, 122), none),
  )
  var migration = opening(7)
  expect changes_by_tap(edit migration, place)
    == if edge is some(at) { ([(at, 3200)], 3200) } else { ([], 0) }
}

test "a tap reopens a hole that has frozen from 3.65 meters, and opens a new one from 3.66" {
  (place, opened) = each((vec2(166.35, 30), frozen), (vec2(166.34, 30), vec2(166.34, 30)))
  var migration = after_a_hole_froze()
  expect changes_by_tap(edit migration, place) == ([(opened, 3200)], 3200)
}

test "a tap midway between two holes widens the one that was opened first" {
  (first, second) = each((vec2(170, 30), vec2(186, 30)), (vec2(186, 30), vec2(170, 30)))
  var migration = opening(7)
  for place in [first, second] { tap(edit migration, place) }
  expect changes_by_tap(edit migration, vec2(178, 30)) == ([(first, 3500)], 300)
  expect radius_at(migration, second) == 3200
}

test "without the strength to draw a hole, a tap beside it does nothing, and one in it widens it" {
  var migration = opening(7)
  for k in 0..6 { tap(edit migration, vec2(170 - F32(k) * 20, 22)) }
  expect migration.strength.left == 800
  expect changes_by_tap(edit migration, vec2(178, 22)) == ([], 0)
  expect changes_by_tap(edit migration, vec2(172, 22)) == ([(vec2(170, 22), 3500)], 300)
  expect migration.strength.left == 500
}

test "the last push to a hole's full width costs just what it adds, and the next costs nothing" {
  place = vec2(130, 110)
  var migration = opening(7), costs = List<Int>()
  run_to(edit migration, clock(5, 0))
  for _ in 0..22 { costs.push(changes_by_tap(edit migration, place).1) }
  expect costs == [6400] + List.filled(19, 600) + [200, 0]
  expect radius_at(migration, place) == 9000 and migration.strength.left == 2000
}
