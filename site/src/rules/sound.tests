const home = Point { x: 1000, y: 5000 }

fn run(edit sound: Sound, ticks: Int) {
  for _ in 0..ticks { sound.tick(_ => 10) }
}

test "a hole with a whale stays open, while one without closes and is forgotten" {
  elsewhere = Point { x: 9000, y: 5000 }
  var sound = Sound()
  sound.open(home, 3000)
  sound.open(elsewhere, 3000)
  expect sound.add_whale(1, 1, 16, home)
  run(edit sound, 300)
  expect (line.places_at(sound.holes, home), line.places_at(sound.holes, elsewhere)) == (3, 0)
  expect not sound.add_whale(2, 1, 16, elsewhere)
  run(edit sound, hole.memory_ticks)
  expect sound.holes.keys() == [home]
}

test "a full sound can share a hole with one place, and every whale gets its turn" {
  var sound = Sound()
  sound.open(home, 2000)
  for id in 0..line.most_whales { expect sound.add_whale(id, 1, 16, home) }
  expect not sound.add_whale(99, 1, 16, home)

  var has_breathed = Set<Int>()
  for _ in 0..line.most_whales * line.turn_ticks {
    run(edit sound, 1)
    for whale in sound.whales {
      if whale.doing == :breathing { has_breathed.add(whale.id) }
    }
  }

  expect has_breathed.size == line.most_whales
}

test "whales hear only of holes that one of them can see" {
  (near, far) = (Point { ..home, x: home.x + sight }, Point { ..home, x: home.x + sight + 1 })
  var sound = Sound()
  for at in [home, near, far] { sound.open(at, 3000) }
  expect sound.add_whale(1, 1, 16, home)
  run(edit sound, 1)
  expect sound.holes.values().map(hole => hole.has_fresh_news()) == [true, true, false]
}

test "a whale can leave from the sea, and from nowhere else" {
  kind = each(Kind.gap, Kind.inlet, Kind.sea)
  var sound = Sound()
  sound.open(home, 3000, kind: kind)
  expect sound.add_whale(1, 1, 16, home)
  expect sound.release(1) == (kind == :sea)
  expect sound.whales.is_empty() == (kind == :sea)
}
