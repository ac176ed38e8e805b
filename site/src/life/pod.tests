import shading { direction }
import ./meters
import ./trial { Trial, east_by, home }

test "a pod crosses to the hole that its scout found, with everyone" {
  var trial = Trial(east_by(4900))
  trial.run(400)
  expect trial.pod.home() == east_by(4900)
  expect trial.sound.whales.map(whale => whale.refuge()) == List.filled(5, east_by(4900))
}

test "a pod stays put if only its adults could make the crossing" {
  var trial = Trial(east_by(5100))
  for _ in 0..1000 {
    trial.run(1)
    expect trial.pod.weakest(trial.sound).is_at(home)
  }

  expect trial.events.has(:called(east_by(5100)))
}

test "a pod doesn't go back toward the inlet" {
  var trial = Trial(east_by(-1000))
  trial.run(600)
  expect trial.sound.news_of(east_by(-1000)) is not none and trial.pod.home() == home
}

test "a pod goes only to the sea, or to a hole at least 6 meters nearer the sea" {
  (gain, kind, goes) =
    each<(Int, hole.Kind, Bool)>((600, :gap, true), (599, :gap, false), (0, :sea, true))

  // It's in sight from home, so the pod has news of it either way.
  at = Point { x: home.x + gain, y: home.y + 1200 }
  var trial = Trial(at, kind: kind)
  trial.run(600)
  expect (trial.pod.home() == at) == goes
}

test "a pod that reaches the sea leaves the sound" {
  var trial = Trial(east_by(3000), kind: :sea)
  trial.run(400)
  expect trial.pod.plan == :gone and trial.sound.whales.is_empty()
  expect trial.events.last() == :reached_sea("Test", 5)
}

// The pod hears of a hole, and is then kept from acting until the news is stale.
fn stale_trial(growth: hole.Radius) -> Trial {
  var trial = Trial(east_by(3500))
  while trial.pod.plan != :gathering(east_by(3500)) or not trial.pod.scouts[0].is_home() {
    for edit scout in trial.pod.scouts[..1] {
      scout.think(edit trial.sound, edit trial.pod.search, edit trial.rng, edit trial.events)
    }

    trial.sound.tick(_ => 0)
    if trial.sound.news_of(east_by(3500)) is not none { trial.pod.plan = :gathering(east_by(3500)) }
  }

  for _ in 0..hole.fresh_ticks { trial.sound.tick(_ => growth) }
  trial.pod.ticks = 2 * nursing_ticks
  trial.pod.gathered_for = last_breath_ticks
  trial.run(1)
  expect trial.pod.plan == :crossing(east_by(3500))
  expect trial.sound.whales.all(whale => whale.refuge() == home)
  trial
}

test "on stale news of a hole that's still open, the pod gets there" {
  var trial = stale_trial(0)
  trial.run(62)
  expect trial.pod.home() == east_by(3500) and not trial.events.has(:turned_back("Test"))
}

test "on stale news of a hole that has frozen, the whole pod turns back" {
  var trial = stale_trial(200)
  trial.run(40)
  expect trial.pod.plan == :retreating and trial.events.last() == :turned_back("Test")
  trial.run(35)
  expect trial.pod.plan == :searching and trial.pod.weakest(trial.sound).is_at(home)
}

// The calf can swim 45 meters. The pod has just set out, on news of this age that came from a
// stranger, who is now 70 meters beyond the hole. The hole shuts once the news is `shut_at` old.
fn crossing_trial(to: Point, age: Int, shut_at: Int? = none, kind: hole.Kind = :gap) -> Trial {
  var trial = Trial.at_home(efforts: [16, 16, 20, 30, 44])
  edit sound = trial.sound
  sound.open(beyond(to), 6000)
  sound.open(to, 6000, kind: kind)
  expect trial.pod.range() == 4500 and sound.add_whale(stranger, 2, 16, beyond(to))
  sound.steer(stranger, to)
  while sound.news_of(to) is none { sound.tick(_ => 0) }
  sound.recall(stranger)
  while sound.news_of(to)?.age != age {
    is_shut = sound.news_of(to)?.age == shut_at
    sound.tick(at => if at == to and is_shut { hole.widest } else { 0 })
  }

  (trial.pod.ticks, trial.pod.gathered_for) = (2 * nursing_ticks, last_breath_ticks)
  trial.run(1)
  expect trial.pod.plan == :crossing(to)
  trial
}

const stranger = 99

fn beyond(hole: Point) -> Point { Point.nearest(hole.x + 7000, hole.y) }

test "a pod whose news is forgotten on the way swims on, to a hole or to the sea" {
  var trial = crossing_trial(east_by(3300), 690, kind: each(hole.Kind.gap, hole.Kind.sea))
  trial.run(56)
  expect trial.pod.home() == east_by(3300) and not trial.events.has(:turned_back("Test"))
}

// A hole that shut as soon as it was out of sight has left no trace by the time the pod is near.
test "if that hole has frozen, the pod sees so from 14 meters, and gets home" {
  var trial = crossing_trial(east_by(3300), 690, shut_at: each(1, 600))
  while trial.pod.plan == :crossing(east_by(3300)) { trial.run(1) }

  // That's 32 strokes out, to 13.8 meters from the hole, and one back.
  expect trial.pod.weakest(trial.sound).position() == east_by(31 * 60)
  expect trial.events == [:turned_back("Test")]
  trial.run(32)
  expect trial.pod.plan == :searching and trial.pod.is_all_at(home, trial.sound)
}

// A crossing of 15 to 34 meters, on news from 6 to 70 seconds old. Some ticks after the pod sets
// out, the hole may shut, and another pod's whale may come in sight of it.
data Chance { distance: u8, age: u8, shuts: u8?, is_watched: u8? }

fn Chance.goal(self) -> Point { east_by(1500 + Int(@distance) * 1900 / 255) }

fn Chance.set_out(self) -> Trial { crossing_trial(@goal(), 700 - Int(@age) * Int(@age) / 102) }

fn Chance.tick(self, edit sound: Sound, tick: Int) {
  if @is_watched is some(from) and tick == from / 4 {
    lookout = Point.nearest(@goal().x + 1400, home.y)
    sound.open(lookout, 6000)
    expect sound.add_whale(stranger + 1, 2, 16, lookout)
  }

  is_shut = @shuts is some(from) and tick == from / 4
  sound.tick(at => if at == @goal() and is_shut { hole.widest } else { 0 })
}

test "a pod that has set out turns back only for ice that a whale has seen, or for air" (
  chance: Chance,
) {
  var trial = chance.set_out(), has_cause = false
  for tick in 0..60 {
    if trial.pod.plan != :crossing(chance.goal()) { break }
    has_cause = has_cause or trial.sound.whales.any(whale => whale.pod == 1 and whale.must_turn())
    chance.tick(edit trial.sound, tick)
    sees_ice = line.places_at(trial.sound.holes, chance.goal()) == 0
      and trial.sound.whales.any(whale => whale.position().distance_to(chance.goal()) <= 1400)
    has_way_back = trial.pod.weakest(trial.sound).refuge() == home
    trial.think()
    if sees_ice and has_way_back { expect trial.pod.plan == :retreating }
    if trial.pod.plan == :retreating { expect sees_ice or has_cause }
  }

  expect trial.pod.plan == :retreating or trial.pod.home() == chance.goal()
}

test "a pod shares a hole with eight others, but not with nine" {
  others = each(8, 9)
  var trial = Trial(east_by(4500))
  for id in 0..others { expect trial.sound.add_whale(100 + id, 2, 16, east_by(4500)) }
  trial.run(500)
  expect trial.pod.home() == if others == 8 { east_by(4500) } else { home }
}

// The pod has been searching for a while, with no hole but its own.
fn searching_trial(ticks: Int) -> Trial {
  var trial = Trial.at_home()
  trial.run(ticks)
  trial
}

fn Trial.crack(edit self, at: Point) {
  @sound.open(at, 3200)
  @pod.hear_ice(at)
}

// Whether, within this time, the scouts see every hole or the pod moves on.
fn Trial.looks_at_all(edit self, holes: [Point], ticks: Int) -> Bool {
  var unseen: List<Point> = copy holes
  for _ in 0..ticks {
    @run(1)
    unseen.retain(at => @sound.news_of(at) is none)
    if unseen.is_empty() or @pod.home() != home { return true }
  }

  false
}

test "a scout that has no air to spare doesn't keep the other from coming to look" {
  at = Point { x: 4200, y: 10_200 }
  var trial = searching_trial(100)
  trial.crack(at)
  expect trial.looks_at_all([at], 400)
}

test "a hole that's out of reach doesn't make the scouts forget a nearer one" {
  (near, far) = (Point { x: 4500, y: 1900 }, Point { x: 7500, y: 10_100 })
  var trial = searching_trial(200)
  for at in [near, far] { trial.crack(at) }
  expect trial.looks_at_all([near], 400)
}

// A hole from 15 to 60 meters ahead, which is opened some ticks after the one before.
data Crack { bearing: i8, distance: u8, delay: u8 }

fn Crack.place(self) -> Point {
  way = direction(F32(@bearing) / 100) * (15 + F32(@distance) * 45 / 255)
  meters.to_point(meters.in_channel(meters.of(home) + way))
}

// Runs one tick. No scout may set out at random while there's a hole that neither is looking at.
fn Trial.search(edit self, edit unseen: List<Point>) {
  before = copy @pod.scouts
  @run(1)
  unseen.retain(at => @sound.news_of(at) is none and @pod.home() == home)
  for k, scout in @pod.scouts {
    if before[k].is_home() and scout.errand is :exploring(_, _) {
      expect unseen.all(at => (before + @pod.scouts).any(other => other.errand == :checking(at)))
    }
  }
}

test "a pod's scouts look at each hole that it hears before anywhere else, until it moves on" (
  start: u8,
  first: Crack,
  more: List<Crack>,
) {
  var trial = searching_trial(Int(start) * 2), unseen = List<Point>()
  for crack in [first] + more[..min(more.size, 2)] {
    for _ in 0..crack.delay / 8 { trial.search(edit unseen) }
    if trial.pod.plan != :searching or not trial.pod.search.is_progress(crack.place()) { continue }
    trial.crack(crack.place())
    unseen.push(crack.place())
  }

  // A dive can take twenty seconds, and the scouts may have just begun one.
  for _ in 0..200 + 200 * unseen.size { trial.search(edit unseen) }
  expect unseen == []
}

test "a pod doesn't dither between two holes that are side by side" {
  var trial = searching_trial(200)
  for at in [east_by(3700), east_by(4900)] { trial.crack(at) }
  trial.run(900)
  expect trial.pod.home() != home
}

test "a pod whose scout calls from the sea goes there" {
  var trial = searching_trial(200)
  for k in -2..=2 {
    trial.sound.open(Point { x: 7500, y: 6000 + k * 1100 }, 9000, kind: :sea)
  }

  while not trial.events.any(event => event is :called(_)) { trial.run(1) }
  trial.run(450)
  expect trial.pod.plan == :gone
}

// Nothing freezes here, so the pod has no reason to change its mind.
test "a pod that starts to gather sets out, however the holes ahead of it lie" (
  start: u8,
  cracks: [Crack; 5],
) {
  var trial = searching_trial(Int(start) * 2), gathered_for = 0
  for crack in cracks { trial.crack(crack.place()) }
  for _ in 0..1200 {
    trial.run(1)
    if trial.pod.plan is :crossing(_) { return }
    if trial.pod.plan is :gathering(_) { gathered_for += 1 } else { expect gathered_for == 0 }
    expect gathered_for < 400
  }

  expect cracks.all(crack => {
    home.distance_to(crack.place()) > trial.pod.range()
      or not trial.pod.search.is_progress(crack.place())
  })
}

// ## What a pod remembers

fn place(east: Int, south: Int) -> Point { Point.nearest(east * 100, south * 100) }

const next_stop = place(75, 60)

// The pod crosses to `next_stop`, and has just settled there. The player has opened each of the
// holes, that many ticks ago.
fn arrival(holes: [(Point, Int)]) -> Trial {
  var trial = searching_trial(400)
  trial.crack(next_stop)
  var rehearsal = copy trial, ticks = 0
  while rehearsal.pod.home() != next_stop {
    rehearsal.run(1)
    ticks += 1
  }

  expect holes.all(((_, age)) => 0 < age <= ticks)
  for ticks_left in reverse 1..=ticks {
    expect trial.pod.home() == home
    for (at, age) in holes {
      if age == ticks_left { trial.crack(at) }
    }

    trial.run(1)
  }

  expect trial.pod.home() == next_stop
  trial
}

// Where each dive that begins in this time is bound. It's none for a search at random.
fn Trial.dives(edit self, ticks: Int) -> List<Point?> {
  var goals = List<Point?>()
  for _ in 0..ticks {
    before = copy @pod.scouts
    @run(1)
    for k, scout in @pod.scouts {
      if before[k].is_home() and not scout.is_home() {
        goals.push(if scout.errand is :checking(lead) { some(lead) } else { none })
      }
    }
  }

  goals
}

// Runs until a scout dives, and returns each place that it passes before it next reaches a hole.
fn Trial.first_track(edit self) -> List<Point> {
  while @pod.scouts.all(scout => scout.is_home()) { @run(1) }
  id = @pod.scouts.first_where(scout => not scout.is_home())?.id else panic("no scout is out")
  var track = List<Point>()
  loop {
    scout = @sound.whale(id) else panic("the scout is missing")
    track.push(scout.position())
    if not scout.is_swimming() { return track }
    @run(1)
  }
}

test "a hole that's opened a second before the pod settles is its next stop" {
  ahead = place(115, 60)
  var trial = arrival([(ahead, 10)])
  expect trial.pod.range() / 100 == 49
  track = trial.first_track()
  expect track.last() == ahead and track.size == next_stop.strokes_to(ahead)
  expect track.all(at => at.y == ahead.y)
  for _ in 0..600 {
    if trial.pod.home() == next_stop { trial.run(1) }
  }

  expect trial.pod.home() == ahead
}

test "scouts go to the holes that their pod remembers, newest first" {
  var trial = arrival([(place(110, 40), 200), (place(110, 80), 50)])
  expect trial.dives(100) == [some(place(110, 80)), some(place(110, 40))]
}

test "no scout is sent to a hole that's too old, too little ahead or too far" {
  var trial = arrival([(place(115, 60), 310), (place(78, 100), 10), (place(150, 60), 10)])
  dives = trial.dives(300)
  expect dives.size >= 2 and dives.all(goal => goal is none)
}

test "a pod recalls a hole from 30 seconds ago, 6 meters ahead or under 70 meters off" {
  (at, age, is_recalled) = each(
    (place(115, 60), 300, true),
    (place(115, 60), 301, false),
    (Point { x: 8100, y: 9000 }, 10, true),
    (Point { x: 8099, y: 9000 }, 10, false),
    (Point { x: 14_499, y: 6000 }, 10, true),
    (Point { x: 14_500, y: 6000 }, 10, false),
  )
  var trial = arrival([(at, age)])
  expect trial.dives(100).has(at) == is_recalled
}

test "a hole that was opened twice is recalled once, as of the later time" {
  (twice, once) = (place(110, 40), place(110, 80))
  var trial = arrival([(twice, 250), (once, 200), (twice, 20)])
  expect trial.pod.search.leads == [once, twice]
}

test "a scout comes back from a remembered hole that has frozen, and the pod stays" {
  ahead = place(115, 60)
  var trial = arrival([(ahead, 10)])
  trial.run(1, growth: 3200)
  expect line.places_at(trial.sound.holes, ahead) == 0
  track = trial.first_track()
  expect track.has(ahead) and track.last() == next_stop
  for _ in 0..1200 {
    trial.run(1)
    expect trial.pod.plan == :searching and trial.sound.news_of(ahead) is none
  }
}

test "a scout turns back in time from a remembered hole that's beyond its air" {
  far = place(144, 60)
  var trial = arrival([(far, 10)])
  trial.run(1, growth: 3200)
  track = trial.first_track()
  expect track.any(at => at.distance_to(far) < 1400) and not track.has(far)
  expect track.last() == next_stop
}

test "a pod that has turned back recalls what it heard on the way" {
  aside = place(60, 90)
  var trial = stale_trial(200)
  trial.crack(aside)
  while trial.pod.plan != :searching { trial.run(1) }
  expect trial.events.has(:turned_back("Test")) and trial.pod.home() == home
  expect trial.dives(100).first() == some(some(aside))
}
