fn neglect(edit hole: Hole, ticks: Int) {
  for _ in 0..ticks { hole.freeze(10) }
}

expect [0, 1, 2500, 2501, 6400, 9000].map(radius => Hole(:gap, radius).places())
  == [0, 1, 1, 2, 3, 4]

test "a hole that nobody uses closes, and in the end leaves no trace" {
  var hole = Hole(:gap, 3000)
  neglect(edit hole, 299)
  expect hole.is_open()
  neglect(edit hole, 1)
  expect not hole.is_open() and not hole.is_gone()
  neglect(edit hole, memory_ticks)
  expect hole.is_gone()
}

test "the inlet and the sea never freeze" {
  var hole = Hole(each(Kind.inlet, Kind.sea), widest)
  neglect(edit hole, 2000)
  expect hole.radius == widest
}

test "whales break new ice, and wear the hole wider" {
  var hole = Hole(:gap, 10)
  neglect(edit hole, thin_ice_ticks)
  if hole.closed_for <= thin_ice_ticks { hole.keep_open() }
  expect hole.radius == broken_radius
  for _ in 0..1000 {
    if hole.is_open() { hole.keep_open() }
  }

  expect hole.radius == worn_radius
}

test "news outlives the hole, until a whale looks again" {
  var hole = Hole(:gap, 400)
  expect hole.news is none
  hole.report()
  neglect(edit hole, fresh_ticks)
  expect hole.news?.is_fresh() == true and not hole.is_open()
  neglect(edit hole, 1)
  expect hole.news == News { age: fresh_ticks + 1, radius: 400 } and hole.news?.is_fresh() == false
  hole.report()
  expect hole.news is none
}
