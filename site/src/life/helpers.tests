// Ways to play a migration and to read it, which the tests of several modules share.
import random { Rng }
import shading { Vec2, vec2 }
import ../rules/chart { Point }
import ./meters
import ./migration { Migration, most_pods }
import ./outcome { Outcome }
import ./pod { Pod }
import ./season
import ./strength

// ## Time

pub const minute = 60 * chart.ticks_per_second

// A reading of the clock, in ticks.
pub fn clock(minutes: Int, seconds: Int) -> Int {
  minutes * minute + seconds * chart.ticks_per_second
}

// The season as it is when the page opens.
pub fn opening(seed: Int) -> Migration {
  var migration = Migration(seed, mode: :season)
  run(edit migration, season.head_start)
  migration
}

pub fn ticks_left(migration: Migration) -> Int {
  migration.season?.ticks_left else panic("no season")
}

pub fn run(edit migration: Migration, ticks: Int) {
  for _ in 0..ticks { migration.tick() }
}

pub fn run_to(edit migration: Migration, reading: Int) {
  run(edit migration, ticks_left(migration) - reading)
}

pub fn result_of(migration: Migration) -> Outcome { migration.outcome() else panic("no result") }

// ## Pushing

pub fn radius_at(migration: Migration, place: Vec2) -> Int {
  migration.sound.holes.get(meters.to_point(place))?.radius else 0
}

pub fn spent(migration: Migration) -> Int { strength.full - migration.strength.left }

// Places on bare ice that are far from each other.
pub fn bare_ice(migration: Migration) -> List<Vec2> {
  List
    .filled_by(27, k => vec2(30 + F32(k % 9) * 20, 20 + F32(k / 9) * 45))
    .filter(at => migration.sound.holes.keys().all(hole => (meters.of(hole) - at).length() > 14))
}

pub fn tap(edit migration: Migration, place: Vec2) -> ignorable Bool {
  migration.push(place, is_first: true)
}

// Where a good player would push for a waiting pod that has no hole in its reach. That's a meter
// inside its arc, along `heading`.
pub fn aim_for(pod: Pod, migration: Migration, heading: Vec2) -> Vec2? {
  (home, range) = (pod.home(), pod.range())
  has_hole = migration.sound.holes.any((at, hole) => {
    hole.radius > 1500 and at.x > home.x + 1500 and home.distance_to(at) <= range
  })

  if pod.plan != :searching or has_hole { return none }
  meters.in_channel(meters.of(home) + heading * (F32(range) / 100 - 1))
}

// Opens a hole due east of each pod that needs one.
pub fn aim(edit migration: Migration) {
  for pod in copy migration.pods {
    if aim_for(pod, migration, vec2(1, 0)) is some(place) { migration.push(place) }
  }
}

// Opens or widens a hole somewhere near a pod, and returns its place if it's a new one.
pub fn push_at_random(edit migration: Migration, edit rng: Rng) -> Point? {
  pod = try migration.pods.get(rng.below(most_pods))
  (across, down) = rng.float32_pair()
  migration.push(meters.of(pod.home()) + vec2(across * 120, down * 80 - 40))
  if migration.take_events() is [:cracked(at)] { at } else { none }
}
