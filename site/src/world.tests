test "each body keeps near its whale, and one that has surfaced is over its hole" {
  set_time_limit(2m)
  var world = World(1)
  world.run(10)
  for _ in 0..600 {
    world.run(0.1)
    for whale in world.migration.sound.whales {
      body = world.bodies.first_where(body => body.id == whale.id) else panic("no body")
      distance = (body.at - meters.of(whale.position())).length()
      is_entering = body.at.x < 0
      expect is_entering or distance < 16
      if body.depth == 0 and whale.doing == :breathing { expect is_entering or distance < 11 }
    }
  }
}

test "old tracks are dropped, so they don't pile up" {
  set_time_limit(2m)
  var world = World(1)
  world.run(120)
  expect 200 < world.tracks.dashes.size < 4000
  expect world.tracks.dashes.all(dash => F64(dash.born) > world.time - 76.0)
}

test "a whale blows when it surfaces, and the mist clears" {
  var world = World(1)
  surfaced = world.bodies.filter(body => body.depth == 0)
  world.run(2)
  expect not surfaced.is_empty() and not world.effects.puffs.is_empty()
  world.run(30)
  expect world.effects.puffs.all(puff => F64(puff.born) > world.time - 3.0)
}
