const home = Point { x: 1000, y: 5000 }

fn run(edit sound: Sound, ticks: Int) {
  for _ in 0..ticks { sound.tick(_ => 10) }
}

test "a hole with a whale stays open, while one without closes and is forgotten" {
  elsewhere = Point { x: 9000, y: 5000 }
  var sound = Sound()
  sound.open(home, 3000)
  sound.open(elsewhere, 3000)
  expect sound.add_whale(1, 1, 16, home)
  run(edit sound, 300)
  expect (line.places_at(sound.holes, home), line.places_at(sound.holes, elsewhere)) == (3, 0)
  expect not sound.add_whale(2, 1, 16, elsewhere)
  run(edit sound, hole.memory_ticks)
  expect sound.holes.keys() == [home]
}

test "a full sound can share a hole with one place, and every whale gets its turn" {
  var sound = Sound()
  sound.open(home, 2000)
  for id in 0..line.most_whales { expect sound.add_whale(id, 1, 16, home) }
  expect not sound.add_whale(99, 1, 16, home)

  var has_breathed = Set<Int>()
  for _ in 0..line.most_whales * line.turn_ticks {
    run(edit sound, 1)
    for whale in sound.whales {
      if whale.doing == :breathing { has_breathed.add(whale.id) }
    }
  }

  expect has_breathed.size == line.most_whales
}

test "whales hear only of holes that one of them can see" {
  (near, far) = (Point { ..home, x: home.x + sight }, Point { ..home, x: home.x + sight + 1 })
  var sound = Sound()
  for at in [home, near, far] { sound.open(at, 3000) }
  expect sound.add_whale(1, 1, 16, home)
  run(edit sound, 1)
  expect sound.holes.values().map(hole => hole.news?.is_fresh() == true) == [true, true, false]
}

test "a whale can leave from the sea, and from nowhere else" {
  kind = each(Kind.gap, Kind.inlet, Kind.sea)
  var sound = Sound()
  sound.open(home, 3000, kind: kind)
  expect sound.add_whale(1, 1, 16, home)
  expect sound.release(1) == (kind == :sea)
  expect sound.whales.is_empty() == (kind == :sea)
}

// Pod 1 is an adult and two calves, of which the weaker has a range of 4,980 on full lungs. Whale 4
// is a stranger that has seen the hole to the east, and swum off.
fn pod_with_news(east: Point, news_age: Int) -> Sound {
  var sound = Sound()
  sound.open(home, hole.widest, kind: :inlet)
  sound.open(east, 3000)
  for id, effort in [16, 30, 40] { expect sound.add_whale(id, 1, effort, home) }
  expect sound.add_whale(4, 2, 16, east)
  run(edit sound, 1)
  expect sound.send(4, home)
  while sound.news_of(east)?.age == 0 { run(edit sound, 1) }
  run(edit sound, news_age - 1)
  sound
}

fn east_by(distance: Int) -> Point { Point.nearest(home.x + distance, home.y) }

fn is_pod_at(sound: Sound, at: Point) -> Bool {
  sound.whales.all(whale => whale.pod != 1 or whale.is_at(at))
}

test "on fresh news, a pod goes as far as its weakest calf can swim" {
  expect not pod_with_news(east_by(4981), 50).can_cross(1, east_by(4981))
  var sound = pod_with_news(east_by(4980), 50)
  expect sound.cross(1, east_by(4980))
  run(edit sound, 83)
  expect is_pod_at(sound, east_by(4980))
}

test "a pod that finds new ice over its hole breaks through" {
  east = east_by(4000)
  var sound = pod_with_news(east, hole.fresh_ticks)
  expect sound.cross(1, east)
  for _ in 0..66 { sound.tick(_ => 500) }
  expect line.places_at(sound.holes, east) == 0
  run(edit sound, 1)
  expect is_pod_at(sound, east) and line.places_at(sound.holes, east) == 2
}

test "on stale news, a pod goes only where it could turn back from" {
  expect not pod_with_news(east_by(3661), 200).can_cross(1, east_by(3661))
  var sound = pod_with_news(east_by(3660), 200)
  expect sound.cross(1, east_by(3660))
  expect sound.whales.all(whale => whale.refuge() == home)
  run(edit sound, 38)
  expect sound.news_of(east_by(3660))?.age == 0 and sound.cross(1, east_by(3660))
}

test "a pod gives up the hole behind it on news that's five seconds old, and no older" {
  (age, refuge) = each((50, east_by(3000)), (51, home))
  var sound = pod_with_news(east_by(3000), age)
  expect sound.news_of(east_by(3000))?.age == age and sound.cross(1, east_by(3000))
  expect [0, 1, 2].all(id => sound.whale(id)?.refuge() == refuge)
}

test "no pod sets out for a hole that it hasn't heard of" {
  var sound = pod_with_news(east_by(4000), 50)
  sound.open(east_by(2000), 3000)
  expect not sound.cross(1, east_by(2000)) and not sound.send(0, east_by(2000))
}

test "a calf can't be sent or steered off by itself, though a scout can" {
  (id, is_scout) = each((0, true), (1, false), (2, false))
  var sound = pod_with_news(east_by(3000), 10)
  if each(true, false) {
    expect sound.send(id, east_by(3000)) == is_scout
  } else {
    sound.steer(id, east_by(3000))
  }

  run(edit sound, 10)
  expect sound.whale(id)?.position() == if is_scout { east_by(600) } else { home }
}

test "a calf can't be called back from a crossing by itself, or left to cross alone" {
  var sound = pod_with_news(east_by(3000), 200)
  expect sound.cross(1, east_by(3000))
  run(edit sound, 10)
  sound.recall(each(1, 2))
  run(edit sound, 10)
  expect [1, 2].all(id => sound.whale(id)?.position() == east_by(1200))
}

// The calf has air for 41 strokes out and 41 back, and the hole is 61 away.
test "when a calf has to turn back, its family turns with it, though no order comes" {
  var sound = pod_with_news(east_by(3660), 200)
  expect sound.cross(1, east_by(3660))
  run(edit sound, 41)
  expect [1, 2].all(id => sound.whale(id)?.position() == east_by(41 * 60))
  run(edit sound, 1)
  expect [1, 2].all(id => sound.whale(id)?.position() == east_by(40 * 60))
  run(edit sound, 40)
  expect [1, 2].all(id => sound.whale(id)?.is_at(home) == true)
}

test "a calf can join a pod only at the hole where its family is" {
  east = east_by(3000)
  var sound = pod_with_news(east, 200)
  expect not sound.add_whale(5, 1, 40, east) and sound.add_whale(5, 1, 40, home)
  expect sound.cross(1, east)
  expect not sound.add_whale(6, 1, 40, home) and sound.add_whale(6, 3, 40, home)
}

test "a whale sees that a hole is open from 14 meters, and from no farther" {
  (distance, is_seen) = each((1390, true), (1400, true), (1401, false), (1410, false))
  var sound = Sound()
  sound.open(home, 3000)
  sound.open(east_by(distance), 3000)
  expect sound.add_whale(1, 1, 16, home) and sound.news_of(east_by(distance)) is none

  // Nothing freezes, and the whale stays for two minutes.
  for _ in 0..1200 {
    sound.tick(_ => 0)
    expect (sound.news_of(east_by(distance)) is not none) == is_seen
  }
}

fn breathers(sound: Sound) -> List<Int> {
  sound.whales.filter(whale => whale.doing == :breathing).map(whale => whale.id).sorted()
}

test "places are given out every three seconds, and at no other time" {
  var sound = Sound(), changes = List<Int>()
  sound.open(home, each(2000, 6400, hole.widest))
  for id in 0..5 { expect sound.add_whale(id, 1, 16, home) }
  for tick in 1..=120 {
    before = breathers(sound)
    run(edit sound, 1)
    expect line.places_at(sound.holes, home) < 5
    if breathers(sound) != before { changes.push(tick) }
  }

  expect changes == [30, 60, 90, 120]
}

test "only a gap that no whale is at can be drawn, whether the whale is waiting or breathing" {
  kind = each(Kind.gap, Kind.inlet, Kind.sea)
  var sound = Sound()
  sound.open(home, 3000, kind: kind)
  expect sound.can_draw(home) == (kind == :gap) and not sound.can_draw(east_by(1))
  expect sound.add_whale(1, 1, 16, home)
  expect breathers(sound) == [] and not sound.can_draw(home)
  run(edit sound, line.turn_ticks)
  expect breathers(sound) == [1] and not sound.can_draw(home)
}

fn draw(edit sound: Sound, from: Point, to: Point) {
  if not sound.can_draw(from) { panic("it can't be drawn") }
  sound.draw(from, to, 3200)
}

test "a drawn hole leaves ice behind, and the whales' news is still of the old place" {
  (from, to) = (east_by(4000), east_by(3200))
  var sound = pod_with_news(from, 20)
  draw(edit sound, from, to)
  expect sound.holes.get(from)?.radius == 0 and sound.holes.get(to)?.radius == 3200
  expect sound.news_of(from)?.age == 20 and sound.news_of(to) is none
}

test "a pod that was counting on a hole that's been drawn away breaks through where it was" {
  east = east_by(4980)
  var sound = pod_with_news(east, hole.fresh_ticks)
  expect sound.cross(1, east)
  draw(edit sound, east, east_by(6000))
  run(edit sound, 82)
  expect sound.holes.get(east)?.is_drawn_away == true
  run(edit sound, 1)
  expect is_pod_at(sound, east) and line.places_at(sound.holes, east) == 2
  expect sound.holes.get(east)?.is_drawn_away == false
}
