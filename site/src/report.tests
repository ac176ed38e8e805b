import shading { vec2 }
import ./life/outcome { PodFate }
import ./life/trial { Trial, east_by, home }
import ./rules/hole

const efforts: List<whale.Effort> = [16, 16, 20, 40]

// Adds what the pod's card says now, unless it has said that before.
fn listen(trial: Trial, edit said: List<Text>) {
  text = status(trial.pod, trial.sound)
  if not said.has(text) { said.push(text) }
}

// Everything that the card says in a minute, when the pod hears a hole open. Ice grows only while
// the pod is crossing.
fn statuses(distance: Int, growth: hole.Radius) -> List<Text> {
  var trial = Trial(east_by(distance), efforts: efforts), said = List<Text>()
  for _ in 0..600 {
    trial.think()
    chill = if trial.pod.plan is :crossing(_) { growth } else { 0 }
    trial.sound.tick(_ => chill)
    listen(trial, edit said)
  }

  said
}

test "a card follows a pod through a crossing" {
  expect statuses(4450, 0) == [
    "Resting while Tiny nurses.",
    "Gathering for a crossing of 45\u{a0}m.",
    "Crossing 45\u{a0}m on one breath.",
    "Scouting. No hole is known ahead.",
  ]
}

test "a card says when the news is stale, and when it proves wrong" {
  said = statuses(3000, 0)
  expect said.any(
    text => text.starts_with("Chancing it on news that's ") and text.ends_with(" s old.")
  )
  expect statuses(3000, 500).has("Turning back while there's air.")
}

test "a card says when a hole has just been sighted" {
  var trial = Trial(east_by(1200), efforts: efforts)
  trial.sound.tick(_ => 0)
  expect why_waiting(trial.pod, trial.sound) == "A hole has been sighted, 12\u{a0}m on."
}

test "a card says when a hole is too far for the calf" {
  expect statuses(4990, 0).has("The next hole is 50\u{a0}m on: too far for Tiny.")
}

test "a card has the calf's range, and each whale's air" {
  var trial = Trial.at_home(efforts: efforts, radius: 2000)
  for _ in 0..50 { trial.sound.tick(_ => 0) }
  card = of_pod(trial.pod, trial.sound)
  expect card.range == "Tiny can swim 49\u{a0}m"
  expect card.lungs.map(lungs => (lungs.percent, lungs.is_breathing, lungs.is_calf))
    == [(100, true, false), (100, true, false), (98, false, false), (98, false, true)]
}

expect notice(:reached_sea("Halo", 7)) == "All 7 of the Halo pod have reached open water."
expect notice(:called(home)) is none

test "a crossing at the very end of the calf's range doesn't read as beyond it" {
  expect statuses(4950, 0)[1..3]
    == ["Gathering for a crossing of 49\u{a0}m.", "Crossing 49\u{a0}m on one breath."]
}

test "a pod that has just seen its hole, open or frozen, isn't said to be chancing it" {
  expect not statuses(3000, each(0, 500)).has("Chancing it on news that's 0 s old.")
}

// The number of seconds in "news that's 12 s old".
fn quoted_age(text: Str) -> Int? { try text.cut_text("that's ").1?.cut(' ').0.to_int() }

test "any news whose age is on a card is stale, and is really that old" {
  set_time_limit(2m)
  var migration = Migration(each(0..4)), quotes = 0
  for _ in 0..6000 {
    migration.tick()
    for pod in migration.pods {
      seconds = quoted_age(status(pod, migration.sound)) else continue
      quotes += 1
      expect pod.prospects(migration.sound)
        .any(((_, news)) => { not news.is_fresh() and news.age / 10 == seconds })
    }
  }

  expect quotes > 100
}

fn clock_of(migration: Migration) -> Text { of(migration).clock else panic("no clock") }

// A season with no presses, in the first tick in which its clock has this reading.
fn season_at(seed: Int, reading: Str) -> Migration {
  var migration = Migration(seed, mode: :season)
  while clock_of(migration) != reading { migration.tick() }
  migration
}

test "a card says when news is too old to go by, and when the next hole is too crowded" {
  (seed, reading, name, says) = each(
    (7, "6:22", "Ivory", "News that's 7 s old isn't worth 44\u{a0}m."),
    (334, "6:30", "Hoarfrost", "Waiting for room at the next hole."),
  )
  expect of(season_at(seed, reading)).pods.first_where(card => card.name == name)?.status == says
}

test "a notice says when a pod has turned back" {
  var migration = season_at(6, "7:49")
  _ = migration.take_events()
  while clock_of(migration) != "7:48" { migration.tick() }
  expect migration.take_events().filter_map(notice)
    == ["The news was too old, and the Ivory pod has turned back."]
}

test "nothing says that a pod turns back from the sea when its news is forgotten on the way" {
  (seed, sets_out, arrives) = each((6869, "5:52", "5:45"), (3397, "6:37", "6:32"))
  var migration = season_at(seed, sets_out)
  _ = migration.take_events()
  var said = List<Text>()
  while clock_of(migration) != arrives {
    migration.tick()
    said += of(migration).pods.filter(card => card.name == "Aurora").map(card => card.status)
  }

  expect said[..10].any(text => text.starts_with("Chancing it")) and not said.has(turning_back)
  expect said.has("Chancing it on news that's over 70 s old.")
  expect said.last() == "In open water at last."
  expect not migration.take_events().has(:turned_back("Aurora"))
}

test "a card says that its pod is wintering, and whether its scouts are home" {
  var trial = Trial.at_home(efforts: efforts), said = List<Text>()
  for tick in 0..200 {
    trial.run(1, is_winter: tick >= 50)
    listen(trial, edit said)
  }

  expect said == [
    "Resting while Tiny nurses.",
    "Wintering here, once its scouts are home.",
    "Wintering at this hole.",
  ]
}

test clock {
  5400 => "9:00"
  5391 => "9:00"
  5390 => "8:59"
  720  => "1:12"
  1    => "0:01"
  0    => "0:00"
}

test "a lost season's result counts the whales at sea, and has no time to spare" {
  pods: List<(Int, Fate)> = [
    (6, :reached_sea),
    (7, :reached_sea),
    (5, :reached_sea),
    (8, :wintering(8000)),
    (6, :wintering(21_000)),
    (7, :never_came),
    (8, :never_came),
  ]

  outcome = Outcome {
    pods: pods.map(((whales, end)) => PodFate { name: "Test", whales, fate: end }),
    ticks_left: 0,
  }

  expect headline(outcome) == "18 of 47 whales reached open water"
  expect time_to_spare(outcome) is none
  expect outcome.pods[2..6].map(pod => fate(pod.fate)) == [
    "reached open water",
    "wintering 80\u{a0}m west of the sea",
    "wintering 210\u{a0}m west of the sea",
    "never entered the sound",
  ]
}

test "a won season's result has the time to spare, even if that's none" {
  (ticks_left, reading) = each((720, "1:12"), (0, "0:00"))
  outcome = Outcome { pods: [PodFate { name: "Test", whales: 6, fate: :reached_sea }], ticks_left }
  expect time_to_spare(outcome) == "Every pod is out, with {reading} to spare."
}

// The player taps every five seconds, 8 meters farther east each time, and then starts over.
fn result_of_tapping_along(seed: Int) -> Outcome {
  var migration = season_at(seed, "9:00")
  for taps in 0..108 {
    migration.push(vec2(30 + F32(taps % 22) * 8, 60), is_first: true)
    for _ in 0..50 { migration.tick() }
  }

  for _ in 0..600 { migration.tick() }
  migration.outcome() else panic("no result")
}

test "taps along the middle of the sound win seed 7, and leave one pod of seed 1 to winter" {
  (won, lost) = (result_of_tapping_along(7), result_of_tapping_along(1))
  expect headline(won) == "46 of 46 whales reached open water"
  expect time_to_spare(won) == "Every pod is out, with 0:24 to spare."
  expect headline(lost) == "42 of 49 whales reached open water"
  expect lost.pods.filter(pod => pod.fate != :reached_sea).map(pod => (pod.name, fate(pod.fate)))
    == [("Polaris", "wintering 85\u{a0}m west of the sea")]
}

test fate {
  :wintering(4049) => "wintering 40\u{a0}m west of the sea"
  :wintering(4050) => "wintering 41\u{a0}m west of the sea"
}

test "no card has a plain space between a number and its m" {
  set_time_limit(2m)
  var migration = Migration(each(0..3), mode: :season), distances = 0
  for _ in 0..6000 {
    migration.tick()
    for card in of(migration).pods {
      distances += Int(card.status.contains("\u{a0}m"))
      expect card.range.ends_with("\u{a0}m")
      expect not card.status.words().list().any(word => word == "m" or word == "m.")
    }
  }

  expect distances > 100
}
