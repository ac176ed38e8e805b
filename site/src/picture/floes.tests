import shading { vec2 }

fn settle(edit floes: List<Floe>, pools: [Pool]) {
  for _ in 0..60 {
    for edit floe in floes { floe.step(pools, 0, 0.05) }
  }
}

fn floes_over(floes: [Floe], at: Vec2) -> Int {
  floes.count(floe => floe.outline.depth(at - floe.at) > 0.3)
}

test "unmoved floes cover the sound, and don't overlap" {
  floes = new()
  places = List.filled_by(400, k => vec2(random(k) * 180, random(k + 500) * 135))
  expect places.all(at => floes_over(floes, at) <= 1)
  expect places.count(at => floes_over(floes, at) == 1) > 320
  expect floes_over(floes, vec2(240, 70)) == 0
}

test "a hole pushes the nearby floes apart, and they close again once it's gone" {
  at = vec2(100, 60)
  var calm = new(), pushed = new()
  settle(edit calm, [])
  settle(edit pushed, [Pool { at, radius: 6, spread: 6 }])
  expect calm.any(floe => (floe.at - at).length() < 7)
  expect pushed.all(floe => (floe.at - at).length() > 7)
  for k, floe in calm {
    if (floe.at - at).length() > 45 { expect pushed[k].at == floe.at }
  }

  settle(edit pushed, [])
  for k, floe in calm { expect (pushed[k].at - floe.at).length() < 0.01 }
}
