import shading { vec2 }
import ../picture/hues
import ./helpers { aim, clock, minute, opening, push_at_random, result_of, run, ticks_left }
import ./meters
import ./migration {
  Migration, freeze_shut, inlet, last_pod_gathering, run_until, staged, west_of_sea, wind_clock,
}

// ## The families and the clock

test "a season opens with nine minutes left, and just as the endless migration does" (seed: u16) {
  var endless = Migration(seed)
  run(edit endless, head_start)
  migration = opening(seed)
  expect ticks_left(migration) == 9 * minute and migration.pods.size == 3
  expect migration.sound == endless.sound
}

// Each pod that comes in a whole season: its name, its number of whales and its calf's range.
fn arrivals(seed: Int, is_aimed: Bool) -> List<(Text, Int, Int)> {
  var migration = opening(seed), seen = Map<Int, (Text, Int, Int)>()
  for tick in 0..12 * minute {
    if is_aimed and tick % 10 == 0 { aim(edit migration) }
    migration.tick()
    for pod in migration.pods { seen[pod.id] = (pod.name, pod.members.size, pod.range()) }
    expect Set.of(migration.pods.map(pod => hues.of_pod(pod.id).css)).size == migration.pods.size
  }

  seen.values()
}

test "a seed's seven families come in the same order whatever the player does, and no eighth" {
  set_time_limit(2m)
  seed = each(7, 1, 2, 3)
  (aimed, alone) = (arrivals(seed, true), arrivals(seed, false))
  expect aimed.size == 7 and alone.size > 3 and alone == aimed[..alone.size]
  expect Set.of(aimed.map(((name, _, _)) => name)).size == 7

  total = aimed.sum(((_, whales, _)) => whales)
  expect 35 <= total <= 56 and opening(seed).season?.whales() == total
}

test "the warnings come at 5:30, 5:00 and 1:00, once each" {
  var migration = opening(7), warnings = List<(Int, Warning)>()
  for _ in 0..11 * minute {
    migration.tick()
    for event in migration.take_events() {
      if event is :warned(warning) { warnings.push((ticks_left(migration), warning)) }
    }
  }

  expect warnings == [
    (clock(5, 30), :deep_cold_soon),
    (clock(5, 0), :deep_cold_now),
    (clock(1, 0), :freeze_up_soon),
  ]
}

// ## Freeze-up

fn fates(migration: Migration) -> List<Fate> { result_of(migration).pods.map(pod => pod.fate) }

test "a pod that's under way at freeze-up goes on, and counts if it reaches the sea" {
  var migration = last_pod_gathering()
  run_until(edit migration, now => now.pods[0].plan == :crossing(west_of_sea(0)))
  expect migration.sound.news_of(west_of_sea(0))?.is_fresh() == true
  wind_clock(edit migration, clock(0, 2))
  run(edit migration, clock(0, 10))
  expect migration.whales_at_sea == 39 and migration.outcome() is none
  run(edit migration, clock(0, 1))
  outcome = result_of(migration)
  expect migration.whales_at_sea == 47 and outcome.whales_at_sea() == 47
  expect outcome.is_won() and outcome.ticks_left == 0
}

test "a pod that would have set out at 0:00 never does" {
  var migration = last_pod_gathering()
  run_until(edit migration, now => {
    var next = copy now
    next.tick()
    next.pods[0].plan is :crossing(_)
  })

  expect migration.pods[0].plan == :gathering(west_of_sea(0))
  wind_clock(edit migration, 1)
  for _ in 0..2 * minute {
    migration.tick()
    pod = migration.pods[0]
    expect pod.plan == :wintering and pod.weakest(migration.sound).is_at(west_of_sea(40))
  }

  expect fates(migration) == List.filled(6, Fate.reached_sea) + [Fate.wintering(4000)]
  expect result_of(migration).whales_at_sea() == 39 and not result_of(migration).is_won()
}

test "a pod that sets out at 0:01 for a hole that has frozen winters at the hole that it left" {
  (home, ahead) = (west_of_sea(120), west_of_sea(88))
  var migration = staged(0, [home])
  migration.push(meters.of(ahead))
  run_until(edit migration, now => now.pods[0].plan == :crossing(ahead))
  expect migration.sound.news_of(ahead)?.is_fresh() == false

  // The hole freezes in the tick that the pod is taking its first stroke.
  freeze_shut(edit migration, ahead)
  wind_clock(edit migration, clock(0, 1))
  run(edit migration, clock(0, 2))
  expect migration.pods[0].plan == :crossing(ahead) and migration.outcome() is none
  run(edit migration, clock(0, 8))
  expect migration.take_events().has(:turned_back("Pod 0"))
  expect migration.pods[0].is_together_for_winter(migration.sound)
  expect migration.pods[0].home() == home and fates(migration)[0] == :wintering(12_000)
}

test "a scout that's calling from 40 meters ahead at freeze-up swims home before the result" {
  (home, ahead) = (west_of_sea(120), west_of_sea(80))
  var migration = staged(0, [home])
  migration.push(meters.of(ahead))
  run_until(edit migration, now => now.pods[0].scouts.any(scout => scout.is_calling_about(ahead)))
  wind_clock(edit migration, 1)

  // It's 67 strokes.
  run(edit migration, 66)
  expect not migration.pods[0].is_together_for_winter(migration.sound)
  expect migration.outcome() is none
  migration.tick()
  expect migration.pods[0].is_together_for_winter(migration.sound)
  expect fates(migration)[0] == :wintering(12_000)
}

test "through ten minutes of winter, the result stands, whales breathe and presses do nothing" {
  var migration = staged(3, [west_of_sea(80), inlet]), last_breath = Map<Int, Int>()
  migration.push(vec2(60, 30))
  wind_clock(edit migration, 0)
  migration.tick()
  outcome = result_of(migration)
  expect (outcome.whales_at_sea(), outcome.whales()) == (18, 47)
  expect outcome.pods.map(pod => (pod.whales, pod.fate)) == [
    (6, :reached_sea),
    (7, :reached_sea),
    (5, :reached_sea),
    (8, :wintering(8000)),
    (6, :wintering(21_000)),
    (7, :never_came),
    (8, :never_came),
  ]

  var unpressed = copy migration
  for tick in 0..10 * minute {
    for place in [vec2(60, 30), vec2(100, 100), meters.of(west_of_sea(80))] {
      expect not migration.push(place)
    }

    migration.tick()
    unpressed.tick()
    for whale in migration.sound.whales {
      if whale.doing == :breathing { last_breath[whale.id] = tick }
      expect not whale.is_swimming() and tick - (last_breath.get(whale.id) else 0) < clock(0, 15)
    }
  }

  expect migration.sound == unpressed.sound and not migration.can_open_hole()
  expect migration.strength.left == unpressed.strength.left
  expect migration.outcome() == outcome and migration.sound.whales.size == 14
  expect migration.pods.map(pod => pod.home()) == [west_of_sea(80), inlet]
}

test "no pod comes to an empty inlet from freeze-up on" {
  (reading, pods) = each((251, 1), (250, 0))
  var migration = staged(0, [])
  wind_clock(edit migration, reading)
  run(edit migration, 2 * minute)
  expect migration.pods.size == pods
}

// ## The result

test "left alone, seed 7's season ends at 15 of 46" {
  var migration = opening(7)
  run(edit migration, 10 * minute)
  expect (result_of(migration).whales_at_sea(), result_of(migration).whales()) == (15, 46)
}

// The player aims until `aims_for` ticks have passed, and pushes at random throughout.
fn played(seed: Int, aims_for: Int) -> Migration {
  var migration = opening(seed), rng = random.new(seed)
  for tick in 0..9 * minute - 1 {
    if tick < aims_for and tick % 10 == 0 { aim(edit migration) }
    if tick % 170 == 0 { _ = push_at_random(edit migration, edit rng) }
    migration.tick()
  }

  migration
}

test "whatever the pods are doing at freeze-up, nobody sets out, and the result adds up" (
  seed: u16,
  aims_for: u8,
) {
  set_time_limit(2m)
  var migration = played(seed, Int(aims_for) * 10)
  for _ in 0..minute {
    before = copy migration.sound
    migration.tick()
    for pod in migration.pods {
      for id in pod.members {
        was = before.whale(id) else panic("a whale came after freeze-up")
        now = migration.sound.whale(id) else panic("a whale left without its pod")
        if was.is_at(pod.home()) { expect now.is_at(pod.home()) }
      }
    }
  }

  outcome = result_of(migration)
  wintering = outcome.pods.filter(pod => pod.fate is :wintering(_))
  expect migration.pods.all(pod => pod.is_together_for_winter(migration.sound))
  expect wintering.map(pod => (pod.name, pod.whales, pod.fate)) == migration.pods.map(
    pod => (pod.name, pod.members.size, Fate.wintering(21_900 - pod.home().x))
  )
  expect wintering.sum(pod => pod.whales) == migration.sound.whales.size
  expect outcome.whales_at_sea() == migration.whales_at_sea
  expect outcome.whales() == opening(seed).season?.whales()
}

test "a seed's result lists the same pods in the same order, whether it's won or lost" {
  (aimed, alone) = (played(7, 9 * minute), played(7, 0))
  [won, lost] = [aimed, alone].map(migration => {
    var ended = copy migration
    run(edit ended, minute)
    result_of(ended)
  }) else panic("no results")

  expect won.is_won() and not lost.is_won() and won.whales() == lost.whales()
  expect won.pods.map(pod => (pod.name, pod.whales)) == lost.pods.map(pod => (pod.name, pod.whales))
}

test "the seventh pod stops the clock as it's counted, and no warning follows" {
  reading = each(clock(1, 12), clock(1, 0))
  var migration = last_pod_gathering()
  run_until(edit migration, now => {
    var next = copy now
    next.tick()
    next.pods.is_empty()
  })

  wind_clock(edit migration, reading + 1)
  _ = migration.take_events()
  expect migration.outcome() is none
  migration.tick()
  outcome = result_of(migration)
  expect outcome.is_won() and outcome.ticks_left == reading
  run(edit migration, 3 * minute)
  expect ticks_left(migration) == reading and migration.outcome() == outcome
  expect migration.take_events() == [:reached_sea("Pod 6", 8)] and migration.pods.is_empty()
}

test "an empty sound doesn't end a season that has pods to come" {
  var migration = staged(3, [])
  run(edit migration, 10)
  expect migration.pods.is_empty() and migration.outcome() is none
}
