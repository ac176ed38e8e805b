const origin = Point { x: 0, y: 0 }

expect origin.distance_to(Point { x: 300, y: 400 }) == 500
expect origin.distance_to(Point { x: 1, y: 1 }) == 2
expect origin.strokes_to(origin) == 0
expect origin.strokes_to(Point { x: 61, y: 0 }) == 2
expect origin.step_toward(Point { x: 300, y: 400 }) == Point { x: 36, y: 48 }
expect Point.nearest(-5, 99_999) == Point { x: 0, y: height }

// Both coordinates are rounded to whole centimeters, which can add up to two to a stroke.
test "a way runs from its start to its end, a stride at a time" (from: Point, to: Point) {
  var way = Way(from, to)
  expect way.position() == from
  while way.strokes_left > 0 {
    before = way.position()
    way.advance()
    expect before.distance_to(way.position()) <= stride + 2
  }

  expect way.position() == to
}

test "a step is no longer than a stride, and nears the goal" (from: Point, goal: Point) {
  next = from.step_toward(goal)
  expect from.distance_to(next) <= stride
  expect next == goal or next.distance_to(goal) < from.distance_to(goal)
}
