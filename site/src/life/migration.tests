const minute = 60 * chart.ticks_per_second

fn run(edit migration: Migration, ticks: Int) {
  for _ in 0..ticks { migration.tick() }
}

test "left alone, pods find their way to the sea, and more come" {
  set_time_limit(60s)
  var migration = Migration(each(1, 2, 3))
  run(edit migration, 20 * minute)
  expect migration.whales_at_sea >= 20 and migration.next_id > most_pods
}

test "every family fits the sound, and its last whale is its weakest" (seed: u32, number: u8) {
  var rng = random.new(seed)
  efforts = families.family(number, edit rng).efforts
  expect 5 <= efforts.size <= families.largest and efforts.last() == efforts.max()
}

test "holes close faster where the tide presses the floes together" {
  (tight, slack) = (vec2(0, 0), vec2(87, 0))
  expect (tide.ice_growth(tight, 0), tide.ice_growth(slack, 0)) == (20, 4)
  expect tide.drift(tight + vec2(5, 0), 0).x < tide.drift(tight - vec2(5, 0), 0).x
}

test "no two pods in the sound share a name" {
  var migration = Migration(4)
  for _ in 0..40 {
    run(edit migration, minute)
    expect Set.of(migration.pods.map(pod => pod.name)).size == migration.pods.size
  }
}
