import ./helpers { bare_ice, clock, minute, push_at_random, run, tap, ticks_left }
import ./pod { Family }
import ../rules/whale

// ## The endless migration

test "left alone, pods find their way to the sea, and more come" {
  set_time_limit(60s)
  var migration = Migration(each(1, 2, 3))
  run(edit migration, 20 * minute)
  expect migration.whales_at_sea >= 20 and migration.next_id > most_pods
}

// Nearly any change to the pods or the tide shows here. In seed 42, a pod's news is forgotten while
// it crosses.
test "left alone for 20 minutes, three endless migrations come to just these tallies and pods" {
  set_time_limit(2m)
  (seed, tally, names) = each(
    (7, 54, "Aurora Ivory Hoarfrost Canary"),
    (1, 55, "Halo Winterlight Moonrise Rime"),
    (42, 60, "Lantern Ivory"),
  )
  var migration = Migration(seed, mode: :endless)
  run(edit migration, season.head_start + 20 * minute)
  expect migration.whales_at_sea == tally and migration.season is none
  expect migration.pods.map(pod => pod.name).join(" ") == names
}

test "after 20 endless minutes, the tide still cracks holes and full strength still opens six" {
  var migration = Migration(7, mode: :endless)
  run(edit migration, season.head_start + 20 * minute)
  _ = migration.take_events()
  run(edit migration, minute)
  expect migration.take_events().any(event => event is :cracked(_))
  expect bare_ice(migration)[..7].map(place => migration.push(place))
    == List.filled(6, true) + [false]
}

test "no two pods in the sound share a name" {
  var migration = Migration(4)
  for _ in 0..40 {
    run(edit migration, minute)
    expect Set.of(migration.pods.map(pod => pod.name)).size == migration.pods.size
  }
}

// ## Pods, whatever the player does

// Opens a hole 30 meters ahead of each pod that's looking for one.
fn help(edit migration: Migration) {
  for pod in copy migration.pods {
    if pod.plan == :searching and not pod.is_nursing() {
      for _ in 0..6 {
        migration.push(meters.in_channel(meters.of(pod.home()) + vec2(30, 0)))
      }
    }
  }
}

test "a helpful player gets far more whales to the sea" {
  seed = each(1, 2, 3)
  var helped = Migration(seed), alone = Migration(seed)
  for _ in 0..120 {
    help(edit helped)
    run(edit helped, 100)
    run(edit alone, 100)
  }

  expect helped.whales_at_sea * 2 > alone.whales_at_sea * 3
}

fn is_together(pod: Pod, sound: Sound) -> Bool {
  calf = pod.weakest(sound)
  pod.members[pod.scouts.size..].all(id => {
    whale = sound.whale(id) else return false
    whale.position().distance_to(calf.position()) <= 4 * chart.stride
  })
}

// The proofs cover the sound. This covers the pods' part, whatever the player does.
test "pods stay whole, and calves stay with them" (seed: u8, pushes: List<(Point, u8)>) {
  var migration = Migration(seed)
  for (at, ticks) in pushes[..min(pushes.size, 12)] {
    migration.push(meters.of(at))
    for _ in 0..ticks {
      migration.tick()
      for pod in migration.pods { expect is_together(pod, migration.sound) }
    }
  }
}

// Counts how long it is since each pod was last searching. It's called after each tick.
fn expect_none_stuck(migration: Migration, edit busy_for: Map<Int, Int>) {
  for pod in migration.pods {
    edit ticks = busy_for.get_or_insert(pod.id, 0)
    ticks = if pod.plan == :searching { 0 } else { ticks + 1 }
    expect ticks < minute
  }
}

test "no pod is stuck for long in gathering, crossing or turning back" {
  set_time_limit(2m)
  var migration = Migration(each(0..6)), busy_for = Map<Int, Int>()
  for tick in 0..30 * minute {
    if tick % 450 == 0 { help(edit migration) }
    migration.tick()
    expect_none_stuck(migration, edit busy_for)
  }
}

test "pods stay whole and never stick, though the player keeps drawing the holes that they know" {
  set_time_limit(2m)
  var migration = Migration(each(0..6)), rng = random.new(1), busy_for = Map<Int, Int>(), draws = 0
  for tick in 0..15 * minute {
    known = migration.sound.holes.keys().filter(at => migration.sound.news_of(at) is not none)
    if tick % 20 == 0 and not known.is_empty() {
      at = known[rng.below(known.size)]
      (was_open, (across, down)) = (migration.is_open(at), rng.float32_pair())
      tap(edit migration, meters.of(at) + (vec2(across, down) - 0.5) * 20)
      draws += Int(was_open and not migration.is_open(at))
    }

    migration.tick()
    expect_none_stuck(migration, edit busy_for)
    for pod in migration.pods { expect is_together(pod, migration.sound) }
  }

  expect draws > 30
}

// The ticks in which a pod came into the sound, and last settled at a hole.
data Stay { came: Int, settled: Int }

test "scouts are sent only to holes that the player opened lately, while their pod was about" {
  set_time_limit(2m)
  var migration = Migration(each(0..4)), rng = random.new(1)
  var opened = Map<Point, Int>(), stays = Map<Int, Stay>(), recalled = Set<Point>()
  for tick in 0..15 * minute {
    if tick % 30 == 0 and push_at_random(edit migration, edit rng) is some(at) { opened[at] = tick }
    before = copy migration.pods
    migration.tick()
    _ = migration.take_events()
    for pod in migration.pods {
      edit stay = stays.get_or_insert(pod.id, Stay { came: tick, settled: tick })
      was = before.first_where(other => other.id == pod.id) else continue
      if was.plan is :crossing(_) | :retreating { stay.settled = tick }
      for scout in pod.scouts {
        :checking(lead) = scout.errand else continue
        at_tick = opened.get(lead) else panic("the player didn't open this hole")
        expect at_tick > stay.came or stay.came == 0
        expect at_tick > stay.settled - 300
        if at_tick < stay.settled { recalled.add(lead) }
      }
    }
  }

  expect recalled.size > 20
}

// ## Setting a scene
// These are for the tests of pushing and of the season. They're here because only this module's
// tests can reach inside a Migration.

// The calf can swim 49.8 meters.
fn family_of(number: Int, whales: Int) -> Family {
  efforts: List<whale.Effort> =
    List.filled_by(whales, k => if k < 2 { 16 } else if k < whales - 1 { 20 } else { 40 })
  Family { name: "Pod {number}", calf_name: "Tiny", efforts }
}

// An endless migration that has just these holes, and no pods.
fn with_holes(holes: [(Vec2, Radius)]) -> Migration {
  var migration = Migration { sound: Sound(), rng: random.new(1) }
  for (place, radius) in holes { migration.sound.open(meters.to_point(place), radius) }
  migration
}

fn start_clock(edit migration: Migration, reading: Int) {
  migration.season = Season(List.filled_by(7, k => family_of(k, 5)))
  wind_clock(edit migration, reading)
}

pub fn west_of_sea(distance: Int) -> Point { Point.nearest(21_900 - distance * 100, 6200) }

// A season of 47 whales in the deep cold. The first `pods_out` pods have reached open water, and
// the next are at `homes`.
pub fn staged(pods_out: Int, homes: [Point]) -> Migration {
  sizes = [6, 7, 5, 8, 6, 7, 8]
  var migration = Migration { sound: Sound(), rng: random.new(1) }
  migration.season = Season(List.filled_by(7, k => family_of(k, sizes[k])))
  wind_clock(edit migration, clock(5, 0))
  migration.sound.open(inlet, hole.widest, kind: :inlet)
  migration.sound.open(west_of_sea(0), hole.widest, kind: :sea)
  for _ in 0..pods_out {
    migration.sound.open(west_of_sea(12), 6000)
    migration.add_pod(west_of_sea(12))
    while not migration.pods.is_empty() {
      migration.inlet_empty_for = 0
      migration.tick()
    }
  }

  for home in homes {
    migration.sound.open(home, 6000)
    migration.add_pod(home)
  }

  migration
}

// The season's last pod is 40 meters from the sea, where its scout is calling.
pub fn last_pod_gathering() -> Migration {
  var migration = staged(6, [west_of_sea(40)])
  migration.pods[0].hear_ice(west_of_sea(0))
  migration
}

// Only the clock moves.
pub fn wind_clock(edit migration: Migration, reading: Int) {
  expect ticks_left(migration) >= reading
  for _ in reading..ticks_left(migration) {
    if edit migration.season is some(season) { season.tick() }
  }
}

// No new pod comes meanwhile.
pub fn run_until(edit migration: Migration, is_done: fn(Migration) -> Bool) {
  while not is_done(migration) {
    migration.inlet_empty_for = 0
    migration.tick()
    expect ticks_left(migration) > 0
  }
}

// Ice covers the hole at once, in a tick in which the pods don't think and the clock stands still.
pub fn freeze_shut(edit migration: Migration, at: Point) {
  migration.sound.tick(other => if other == at { hole.widest } else { 0 })
}
