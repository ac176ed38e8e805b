const home = Point { x: 1000, y: 5000 }
const far_east = Point { x: chart.width, y: 5000 }

// An adult has 3,340 units to spend at 16 a stroke, which is 104 strokes out and 104 back.
test "a scout swims out half its range, turns, and gets home with its reserve" {
  var scout = Whale(1, 1, 16, home), farthest = 0, ticks = 0
  scout.venture(far_east)
  while scout.is_swimming() {
    scout.tick()
    farthest = max(farthest, home.distance_to(scout.position()))
    ticks += 1
  }

  expect (farthest, ticks, scout.air) == (104 * 60, 208, 1012)
  expect scout.is_at(home)
}

test "however it's steered, it has air for the real distance home" (
  effort: Effort,
  goals: List<Point>,
) {
  var scout = Whale(1, 1, effort, home)
  for goal in goals {
    scout.venture(goal)
    for _ in 0..20 {
      if scout.is_swimming() { scout.tick() }
      expect scout.range() + 2 >= scout.position().distance_to(home)
    }
  }
}

test "a calf reaches a hole at the edge of its range, and none beyond it" {
  var calf = Whale(1, 1, 40, home)
  edge = Point { x: home.x + 4980, y: home.y }
  expect calf.range() == 4980
  expect not calf.can_reach(Point { ..edge, x: edge.x + 1 })
  if calf.can_reach(edge) { calf.head_for(edge) }
  for _ in 0..83 { calf.tick() }
  expect calf.is_at(edge) and calf.air == 1020
}

test "waiting uses air slowly, and a breath restores it" {
  var whale = Whale(1, 1, 16, home)
  for _ in 0..50 { whale.tick() }
  expect whale.air == full_lungs - 50
  whale.surface()
  whale.tick()
  expect whale.air == full_lungs
}
