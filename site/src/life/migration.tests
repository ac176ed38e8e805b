import ../picture/hues
import ./helpers {
  aim, bare_ice, clock, minute, opening, push_at_random, radius_at, result_of, run, run_to, spent,
  tap, ticks_left,
}
import ./outcome { Fate }
import ./pod { Family }
import ../rules/whale

test "left alone, pods find their way to the sea, and more come" {
  set_time_limit(60s)
  var migration = Migration(each(1, 2, 3))
  run(edit migration, 20 * minute)
  expect migration.whales_at_sea >= 20 and migration.next_id > most_pods
}

test "every family fits the sound, and its last whale is its weakest" (seed: u32, number: u8) {
  var rng = random.new(seed)
  efforts = families.family(number, edit rng).efforts
  expect 5 <= efforts.size <= families.largest and efforts.last() == efforts.max()
}

test "holes close faster where the tide presses the floes together" {
  (tight, slack) = (vec2(0, 0), vec2(87, 0))
  expect (tide.ice_growth(tight, 0), tide.ice_growth(slack, 0)) == (20, 4)
  expect tide.drift(tight + vec2(5, 0), 0).x < tide.drift(tight - vec2(5, 0), 0).x
}

test "no two pods in the sound share a name" {
  var migration = Migration(4)
  for _ in 0..40 {
    run(edit migration, minute)
    expect Set.of(migration.pods.map(pod => pod.name)).size == migration.pods.size
  }
}

// Opens a hole 30 meters ahead of each pod that's looking for one.
fn help(edit migration: Migration) {
  for pod in copy migration.pods {
    if pod.plan == :searching and not pod.is_nursing() {
      for _ in 0..6 {
        migration.push(meters.in_channel(meters.of(pod.home()) + vec2(30, 0)))
      }
    }
  }
}

test "a helpful player gets far more whales to the sea" {
  seed = each(1, 2, 3)
  var helped = Migration(seed), alone = Migration(seed)
  for _ in 0..120 {
    help(edit helped)
    run(edit helped, 100)
    run(edit alone, 100)
  }

  expect helped.whales_at_sea * 2 > alone.whales_at_sea * 3
}

// The proofs cover the sound. This covers the pods' part, whatever the player does.
test "pods stay whole, and calves stay with them" (seed: u8, pushes: List<(Point, u8)>) {
  var migration = Migration(seed)
  for (at, ticks) in pushes[..min(pushes.size, 12)] {
    migration.push(meters.of(at))
    for _ in 0..ticks {
      migration.tick()
      for pod in migration.pods { expect is_together(pod, migration.sound) }
    }
  }
}

fn is_together(pod: Pod, sound: Sound) -> Bool {
  calf = pod.weakest(sound)
  pod.members[pod.scouts.size..].all(id => {
    whale = sound.whale(id) else return false
    whale.position().distance_to(calf.position()) <= 4 * chart.stride
  })
}

// Counts how long it is since each pod was last searching. It's called after each tick.
fn expect_none_stuck(migration: Migration, edit busy_for: Map<Int, Int>) {
  for pod in migration.pods {
    edit ticks = busy_for.get_or_insert(pod.id, 0)
    ticks = if pod.plan == :searching { 0 } else { ticks + 1 }
    expect ticks < minute
  }
}

test "no pod is stuck for long in gathering, crossing or turning back" {
  set_time_limit(2m)
  var migration = Migration(each(0..6)), busy_for = Map<Int, Int>()
  for tick in 0..30 * minute {
    if tick % 450 == 0 { help(edit migration) }
    migration.tick()
    expect_none_stuck(migration, edit busy_for)
  }
}

// The ticks in which a pod came into the sound, and last settled at a hole.
data Stay { came: Int, settled: Int }

test "scouts are sent only to holes that the player opened lately, while their pod was about" {
  set_time_limit(2m)
  var migration = Migration(each(0..4)), rng = random.new(1)
  var opened = Map<Point, Int>(), stays = Map<Int, Stay>(), recalled = Set<Point>()
  for tick in 0..15 * minute {
    if tick % 30 == 0 and push_at_random(edit migration, edit rng) is some(at) { opened[at] = tick }
    before = copy migration.pods
    migration.tick()
    _ = migration.take_events()
    for pod in migration.pods {
      edit stay = stays.get_or_insert(pod.id, Stay { came: tick, settled: tick })
      was = before.first_where(other => other.id == pod.id) else continue
      if was.plan is :crossing(_) | :retreating { stay.settled = tick }
      for scout in pod.scouts {
        :checking(lead) = scout.errand else continue
        at_tick = opened.get(lead) else panic("the player didn't open this hole")
        expect at_tick > stay.came or stay.came == 0
        expect at_tick > stay.settled - 300
        if at_tick < stay.settled { recalled.add(lead) }
      }
    }
  }

  expect recalled.size > 20
}

// ## The season

// Each pod that comes in a whole season: its name, its number of whales and its calf's range.
fn arrivals(seed: Int, is_aimed: Bool) -> List<(Text, Int, Int)> {
  var migration = opening(seed), seen = Map<Int, (Text, Int, Int)>()
  for tick in 0..12 * minute {
    if is_aimed and tick % 10 == 0 { aim(edit migration) }
    migration.tick()
    for pod in migration.pods { seen[pod.id] = (pod.name, pod.members.size, pod.range()) }
    expect Set.of(migration.pods.map(pod => hues.of_pod(pod.id).css)).size == migration.pods.size
  }

  seen.values()
}

test "a seed's seven families come in the same order whatever the player does, and no eighth" {
  set_time_limit(2m)
  seed = each(7, 1, 2, 3)
  (aimed, alone) = (arrivals(seed, true), arrivals(seed, false))
  expect aimed.size == 7 and alone.size > 3 and alone == aimed[..alone.size]
  expect Set.of(aimed.map(((name, _, _)) => name)).size == 7

  total = aimed.sum(((_, whales, _)) => whales)
  expect 35 <= total <= 56 and opening(seed).season?.whales() == total
}

test "a season opens with nine minutes left, and just as the endless migration does" (seed: u16) {
  var endless = Migration(seed)
  run(edit endless, season.head_start)
  migration = opening(seed)
  expect ticks_left(migration) == 9 * minute and migration.pods.size == 3
  expect migration.sound == endless.sound
}

// Nearly any change to the pods or the tide shows here. In seed 42, a pod's news is forgotten while
// it crosses.
test "left alone for 20 minutes, three endless migrations come to just these tallies and pods" {
  set_time_limit(2m)
  (seed, tally, names) = each(
    (7, 54, "Aurora Ivory Hoarfrost Canary"),
    (1, 55, "Halo Winterlight Moonrise Rime"),
    (42, 60, "Lantern Ivory"),
  )
  var migration = Migration(seed, mode: :endless)
  run(edit migration, season.head_start + 20 * minute)
  expect migration.whales_at_sea == tally and migration.season is none
  expect migration.pods.map(pod => pod.name).join(" ") == names
}

test "the tide cracks holes until 5:00, and none from then on" {
  var migration = opening(each(7, 1, 2)), cracks = 0
  for _ in 0..10 * minute {
    before = migration.sound.holes.keys()
    migration.tick()
    is_new = migration.sound.holes.keys().any(at => not before.has(at))
    cracks += Int(is_new)
    expect not is_new or ticks_left(migration) > clock(5, 0)
  }

  expect cracks > 15
}

test "the warnings come at 5:30, 5:00 and 1:00, once each" {
  var migration = opening(7), warnings = List<(Int, events.Warning)>()
  for _ in 0..11 * minute {
    migration.tick()
    for event in migration.take_events() {
      if event is :warned(warning) { warnings.push((ticks_left(migration), warning)) }
    }
  }

  expect warnings == [
    (clock(5, 30), :deep_cold_soon),
    (clock(5, 0), :deep_cold_now),
    (clock(1, 0), :freeze_up_soon),
  ]
}

test "after 20 endless minutes, the tide still cracks holes and full strength still opens six" {
  var migration = Migration(7, mode: :endless)
  run(edit migration, season.head_start + 20 * minute)
  _ = migration.take_events()
  run(edit migration, minute)
  expect migration.take_events().any(event => event is :cracked(_))
  expect bare_ice(migration)[..7].map(place => migration.push(place))
    == List.filled(6, true) + [false]
}

// ## Freeze-up

// The calf can swim 49.8 meters.
fn family_of(number: Int, whales: Int) -> Family {
  efforts: List<whale.Effort> =
    List.filled_by(whales, k => if k < 2 { 16 } else if k < whales - 1 { 20 } else { 40 })
  Family { name: "Pod {number}", calf_name: "Tiny", efforts }
}

fn west_of_sea(distance: Int) -> Point { Point.nearest(21_900 - distance * 100, 6200) }

// A season of 47 whales in the deep cold. The first `pods_out` pods have reached open water, and
// the next are at `homes`.
fn staged(pods_out: Int, homes: [Point]) -> Migration {
  sizes = [6, 7, 5, 8, 6, 7, 8]
  var migration = Migration { sound: Sound(), rng: random.new(1) }
  migration.season = Season(List.filled_by(7, k => family_of(k, sizes[k])))
  wind_clock(edit migration, clock(5, 0))
  migration.sound.open(inlet, hole.widest, kind: :inlet)
  migration.sound.open(west_of_sea(0), hole.widest, kind: :sea)
  for _ in 0..pods_out {
    migration.sound.open(west_of_sea(12), 6000)
    migration.add_pod(west_of_sea(12))
    while not migration.pods.is_empty() {
      migration.inlet_empty_for = 0
      migration.tick()
    }
  }

  for home in homes {
    migration.sound.open(home, 6000)
    migration.add_pod(home)
  }

  migration
}

// Only the clock moves.
fn wind_clock(edit migration: Migration, reading: Int) {
  expect ticks_left(migration) >= reading
  for _ in reading..ticks_left(migration) {
    if edit migration.season is some(season) { season.tick() }
  }
}

// No new pod comes meanwhile.
fn run_until(edit migration: Migration, is_done: fn(Migration) -> Bool) {
  while not is_done(migration) {
    migration.inlet_empty_for = 0
    migration.tick()
    expect ticks_left(migration) > 0
  }
}

fn fates(migration: Migration) -> List<Fate> { result_of(migration).pods.map(pod => pod.fate) }

// The season's last pod is 40 meters from the sea, where its scout is calling.
fn last_pod_gathering() -> Migration {
  var migration = staged(6, [west_of_sea(40)])
  migration.pods[0].hear_ice(west_of_sea(0))
  migration
}

test "a pod that's under way at freeze-up goes on, and counts if it reaches the sea" {
  var migration = last_pod_gathering()
  run_until(edit migration, now => now.pods[0].plan == :crossing(west_of_sea(0)))
  expect migration.sound.news_of(west_of_sea(0))?.is_fresh() == true
  wind_clock(edit migration, clock(0, 2))
  run(edit migration, clock(0, 10))
  expect migration.whales_at_sea == 39 and migration.outcome() is none
  run(edit migration, clock(0, 1))
  outcome = result_of(migration)
  expect migration.whales_at_sea == 47 and outcome.whales_at_sea() == 47
  expect outcome.is_won() and outcome.ticks_left == 0
}

test "a pod that would have set out at 0:00 never does" {
  var migration = last_pod_gathering()
  run_until(edit migration, now => {
    var next = copy now
    next.tick()
    next.pods[0].plan is :crossing(_)
  })

  expect migration.pods[0].plan == :gathering(west_of_sea(0))
  wind_clock(edit migration, 1)
  for _ in 0..2 * minute {
    migration.tick()
    pod = migration.pods[0]
    expect pod.plan == :wintering and pod.weakest(migration.sound).is_at(west_of_sea(40))
  }

  expect fates(migration) == List.filled(6, Fate.reached_sea) + [Fate.wintering(4000)]
  expect result_of(migration).whales_at_sea() == 39 and not result_of(migration).is_won()
}

test "a pod that sets out at 0:01 for a hole that has frozen winters at the hole that it left" {
  (home, ahead) = (west_of_sea(120), west_of_sea(88))
  var migration = staged(0, [home])
  migration.push(meters.of(ahead))
  run_until(edit migration, now => now.pods[0].plan == :crossing(ahead))
  expect migration.sound.news_of(ahead)?.is_fresh() == false

  // The hole freezes in the tick that the pod is taking its first stroke.
  migration.sound.tick(at => if at == ahead { hole.widest } else { 0 })
  wind_clock(edit migration, clock(0, 1))
  run(edit migration, clock(0, 2))
  expect migration.pods[0].plan == :crossing(ahead) and migration.outcome() is none
  run(edit migration, clock(0, 8))
  expect migration.take_events().has(:turned_back("Pod 0"))
  expect migration.pods[0].is_together_for_winter(migration.sound)
  expect migration.pods[0].home() == home and fates(migration)[0] == :wintering(12_000)
}

test "a scout that's calling from 40 meters ahead at freeze-up swims home before the result" {
  (home, ahead) = (west_of_sea(120), west_of_sea(80))
  var migration = staged(0, [home])
  migration.push(meters.of(ahead))
  run_until(edit migration, now => now.pods[0].scouts.any(scout => scout.is_calling_about(ahead)))
  wind_clock(edit migration, 1)

  // It's 67 strokes.
  run(edit migration, 66)
  expect not migration.pods[0].is_together_for_winter(migration.sound)
  expect migration.outcome() is none
  migration.tick()
  expect migration.pods[0].is_together_for_winter(migration.sound)
  expect fates(migration)[0] == :wintering(12_000)
}

test "through ten minutes of winter, the result stands, whales breathe and presses do nothing" {
  var migration = staged(3, [west_of_sea(80), inlet]), last_breath = Map<Int, Int>()
  migration.push(vec2(60, 30))
  wind_clock(edit migration, 0)
  migration.tick()
  outcome = result_of(migration)
  expect (outcome.whales_at_sea(), outcome.whales()) == (18, 47)
  expect outcome.pods.map(pod => (pod.whales, pod.fate)) == [
    (6, :reached_sea),
    (7, :reached_sea),
    (5, :reached_sea),
    (8, :wintering(8000)),
    (6, :wintering(21_000)),
    (7, :never_came),
    (8, :never_came),
  ]

  var unpressed = copy migration
  for tick in 0..10 * minute {
    for place in [vec2(60, 30), vec2(100, 100), meters.of(west_of_sea(80))] {
      expect not migration.push(place)
    }

    migration.tick()
    unpressed.tick()
    for whale in migration.sound.whales {
      if whale.doing == :breathing { last_breath[whale.id] = tick }
      expect not whale.is_swimming() and tick - (last_breath.get(whale.id) else 0) < clock(0, 15)
    }
  }

  expect migration.sound == unpressed.sound and not migration.can_open_hole()
  expect migration.strength.left == unpressed.strength.left
  expect migration.outcome() == outcome and migration.sound.whales.size == 14
  expect migration.pods.map(pod => pod.home()) == [west_of_sea(80), inlet]
}

test "no pod comes to an empty inlet from freeze-up on" {
  (reading, pods) = each((251, 1), (250, 0))
  var migration = staged(0, [])
  wind_clock(edit migration, reading)
  run(edit migration, 2 * minute)
  expect migration.pods.size == pods
}

// The player aims until `aims_for` ticks have passed, and pushes at random throughout.
fn played(seed: Int, aims_for: Int) -> Migration {
  var migration = opening(seed), rng = random.new(seed)
  for tick in 0..9 * minute - 1 {
    if tick < aims_for and tick % 10 == 0 { aim(edit migration) }
    if tick % 170 == 0 { _ = push_at_random(edit migration, edit rng) }
    migration.tick()
  }

  migration
}

test "whatever the pods are doing at freeze-up, nobody sets out, and the result adds up" (
  seed: u16,
  aims_for: u8,
) {
  set_time_limit(2m)
  var migration = played(seed, Int(aims_for) * 10)
  for _ in 0..minute {
    before = copy migration.sound
    migration.tick()
    for pod in migration.pods {
      for id in pod.members {
        was = before.whale(id) else panic("a whale came after freeze-up")
        now = migration.sound.whale(id) else panic("a whale left without its pod")
        if was.is_at(pod.home()) { expect now.is_at(pod.home()) }
      }
    }
  }

  outcome = result_of(migration)
  wintering = outcome.pods.filter(pod => pod.fate is :wintering(_))
  expect migration.pods.all(pod => pod.is_together_for_winter(migration.sound))
  expect wintering.map(pod => (pod.name, pod.whales, pod.fate)) == migration.pods.map(
    pod => (pod.name, pod.members.size, Fate.wintering(21_900 - pod.home().x))
  )
  expect wintering.sum(pod => pod.whales) == migration.sound.whales.size
  expect outcome.whales_at_sea() == migration.whales_at_sea
  expect outcome.whales() == opening(seed).season?.whales()
}

test "a seed's result lists the same pods in the same order, whether it's won or lost" {
  (aimed, alone) = (played(7, 9 * minute), played(7, 0))
  [won, lost] = [aimed, alone].map(migration => {
    var ended = copy migration
    run(edit ended, minute)
    result_of(ended)
  }) else panic("no results")

  expect won.is_won() and not lost.is_won() and won.whales() == lost.whales()
  expect won.pods.map(pod => (pod.name, pod.whales)) == lost.pods.map(pod => (pod.name, pod.whales))
}

test "the seventh pod stops the clock as it's counted, and no warning follows" {
  reading = each(clock(1, 12), clock(1, 0))
  var migration = last_pod_gathering()
  run_until(edit migration, now => {
    var next = copy now
    next.tick()
    next.pods.is_empty()
  })

  wind_clock(edit migration, reading + 1)
  _ = migration.take_events()
  expect migration.outcome() is none
  migration.tick()
  outcome = result_of(migration)
  expect outcome.is_won() and outcome.ticks_left == reading
  run(edit migration, 3 * minute)
  expect ticks_left(migration) == reading and migration.outcome() == outcome
  expect migration.take_events() == [:reached_sea("Pod 6", 8)] and migration.pods.is_empty()
}

test "an empty sound doesn't end a season that has pods to come" {
  var migration = staged(3, [])
  run(edit migration, 10)
  expect migration.pods.is_empty() and migration.outcome() is none
}

// An endless migration that has just these holes, and no pods.
fn with_holes(holes: [(Vec2, Radius)]) -> Migration {
  var migration = Migration { sound: Sound(), rng: random.new(1) }
  for (place, radius) in holes { migration.sound.open(meters.to_point(place), radius) }
  migration
}

fn start_clock(edit migration: Migration, reading: Int) {
  migration.season = Season(List.filled_by(7, k => family_of(k, 5)))
  wind_clock(edit migration, reading)
}

test "left alone, seed 7's season ends at 15 of 46" {
  var migration = opening(7)
  run(edit migration, 10 * minute)
  expect (result_of(migration).whales_at_sea(), result_of(migration).whales()) == (15, 46)
}

test "pods stay whole and never stick, though the player keeps drawing the holes that they know" {
  set_time_limit(2m)
  var migration = Migration(each(0..6)), rng = random.new(1), busy_for = Map<Int, Int>(), draws = 0
  for tick in 0..15 * minute {
    known = migration.sound.holes.keys().filter(at => migration.sound.news_of(at) is not none)
    if tick % 20 == 0 and not known.is_empty() {
      at = known[rng.below(known.size)]
      (was_open, (across, down)) = (migration.is_open(at), rng.float32_pair())
      tap(edit migration, meters.of(at) + (vec2(across, down) - 0.5) * 20)
      draws += Int(was_open and not migration.is_open(at))
    }

    migration.tick()
    expect_none_stuck(migration, edit busy_for)
    for pod in migration.pods { expect is_together(pod, migration.sound) }
  }

  expect draws > 30
}
