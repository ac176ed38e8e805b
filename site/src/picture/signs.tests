import shading { vec2 }
import ../life/helpers { bare_ice }
import ./camera { Camera }

test "a scout's two arcs show its spare air, and what it needs to get back" {
  var migration = Migration(1)
  for _ in 0..30 { migration.tick() }
  scout = migration.sound.whale(migration.pods[0].scouts[0].id) else panic("no scout")
  body = Body { id: scout.id, pod: scout.pod, youth: 0, length: 6, at: vec2(1, 2) }
  [spare, needed] = gauges(migration, [body]) else panic("there should be two arcs")

  // It has swum 25 strokes from a full breath, at 16 each, and has 3,340 to spend in all.
  expect needed.color == amber and (needed.share - 400.0 / 3340).abs() < 0.02
  expect (spare.share - 2540.0 / 3340).abs() < 0.02 and spare.at == body.at
}

test "fresh news is a solid ring, and stale news is dotted and fades" {
  [fresh, stale, older] =
    [0, 60, 600].map(age => rumor(vec2(0, 0), News { age, radius: 4000 })) else panic("no arcs")
  expect fresh.dots == 0 and stale.dots > 0
  expect fresh.color.r > stale.color.r > older.color.r > 0
}

test "the hand's ring is amber when it can't open a hole, which is sooner in the deep cold" {
  (ticks, holes, is_amber) = each((2600, 4, false), (2700, 2, true))
  var migration = Migration(7, mode: :season)
  for _ in 0..ticks { migration.tick() }
  bare = bare_ice(migration)
  for at in bare[..holes] { migration.push(at) }
  while migration.strength.left > 6000 { expect migration.push(bare[0]) }
  expect migration.strength.left == 6000
  scene = Scene(0, Camera().view(), 1)
  expect (hand(vec2(0, 0), false, migration, scene)[1].color == amber) == is_amber
}

test "a wintering pod has no arc, though a scout that's on its way home still shows its air" {
  var migration = Migration(7, mode: :season)
  for _ in 0..5639 { migration.tick() }
  expect not ranges(migration).is_empty()
  var gauges_seen = 0
  for _ in 0..600 {
    migration.tick()
    expect ranges(migration) == []
    bodies = migration.sound.whales.map(whale => Body {
      id: whale.id,
      pod: whale.pod,
      youth: 0,
      length: 6,
      at: vec2(1, 2),
    })

    gauges_seen += gauges(migration, bodies).size
  }

  expect gauges_seen > 0 and not migration.pods.is_empty()
}
