import ./helpers { clock, minute, opening, ticks_left }

test "holes close faster where the tide presses the floes together" {
  (tight, slack) = (vec2(0, 0), vec2(87, 0))
  expect (ice_growth(tight, 0), ice_growth(slack, 0)) == (20, 4)
  expect drift(tight + vec2(5, 0), 0).x < drift(tight - vec2(5, 0), 0).x
}

test "the tide cracks holes until 5:00, and none from then on" {
  var migration = opening(each(7, 1, 2)), cracks = 0
  for _ in 0..10 * minute {
    before = migration.sound.holes.keys()
    migration.tick()
    is_new = migration.sound.holes.keys().any(at => not before.has(at))
    cracks += Int(is_new)
    expect not is_new or ticks_left(migration) > clock(5, 0)
  }

  expect cracks > 15
}
