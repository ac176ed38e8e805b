const home = Point { x: 3000, y: 6000 }

// One scout, and a companion that keeps their hole open.
data Outing { sound: Sound, scout: Scout, search: Search, rng: Rng, events: List<Event> = [] }

fn Outing.new(seed: Int) -> Outing {
  var sound = Sound()
  sound.open(home, 6000)
  for id in 0..2 { expect sound.add_whale(id, 1, 16, home) }
  Outing { sound, scout: Scout(0, 0), search: Search { home, strokes: 83 }, rng: random.new(seed) }
}

// Runs one dive, and returns each place that the scout passed.
fn Outing.dive(edit self) -> List<Point> {
  var track = List<Point>()
  while track.is_empty() or not @scout.is_home() {
    @scout.think(edit @sound, edit @search, edit @rng, edit @events)
    @sound.tick(_ => 10)
    track.push(@sound.whale(0)?.position() else panic("the scout is missing"))
    expect track.size < 600
  }

  track
}

test "a scout that finds nothing swims well out, and comes home without a call" {
  var outing = Outing(each(0..20))
  track = outing.dive()
  expect track.any(at => at.distance_to(home) > 4000)
  expect track.last() == home and outing.events.is_empty()
}

test "a scout follows a lead, calls from the hole that it finds, and comes home" {
  found = Point { x: 5500, y: 4000 }
  var outing = Outing(1)
  outing.sound.open(found, 4000)
  outing.search.leads.push(found)
  track = outing.dive()
  expect track.has(found) and track.last() == home
  expect outing.events.size == 2 and outing.events[1] == :called(found)
  expect outing.sound.news_of(found) is not none
}

test "a scout gives up on a lead that's beyond its air" {
  far = Point { x: 15_000, y: 6000 }
  var outing = Outing(1)
  outing.sound.open(far, 9000)
  outing.search.leads.push(far)
  expect outing.dive().map(at => Int(at.x)).max() == home.x + 104 * chart.stride
  expect outing.sound.news_of(far) is none
}

test "a scout stays at a hole that the pod could reach only on fresh news, and keeps calling" {
  found = Point { x: 7500, y: 6000 }
  var outing = Outing(1)
  outing.sound.open(found, 4000)
  outing.search.leads.push(found)
  expect outing.dive().count(at => at == found) > patience_ticks
  expect outing.events.count(event => event == :called(found)) == 13
}
