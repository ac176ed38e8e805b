import math { tau }
import random
import shading { Vec2, direction, vec2 }
import test_tabs { BrowserTab, TestColor, becomes_true, css, open_blank_tab, open_tab, wait }
import ./page_helpers { Game, as_read, is_pool, twin_after }
import ./picture/signs { Arc }
import ./life/meters
import ./life/migration { Migration }
import ./picture/beluga
import ./picture/bodies { Body }
import ./picture/scene { Scene }
import ./picture/effects { Ring, call_gold }

with test_tabs

test "the first picture has pools, blue floes, two pale shores and the sea" {
  set_time_limit(20m)
  game = Game.for_picture()
  game.redraw()
  world = twin_after(1200ms)
  pools = world.pools.all().filter(pool => pool.radius > 2)
  in_pools =
    pools.flat_map(pool => List.filled_by(6, k => pool.at + direction(F32(k)) * pool.radius * 0.45))
  clear_of_whales = in_pools.filter(at => world.bodies.all(body => (body.at - at).length() > 3.5))
  expect clear_of_whales.size > 15 and clear_of_whales.all(at => is_pool(game.color_of_place(at)))

  ice = List.filled_by(40, k => game.color_of_place(vec2(130 + F32(k), 35)))
  expect ice.count(color => color.b > 80 and color.b > color.g + 25) >= 30
  expect ice.count(color => is_pool(color)) == 0
  blues = ice.map(color => color.b).sorted()
  expect blues[39] - blues[0] > 25

  // Snow on land is unbroken, where floes would have dark cracks between them.
  for y in [F32(-15), 155] {
    for k in 0..150 { expect game.color_of_place(vec2(40 + F32(k), y)).b > 100 }
  }

  sea = game.color_of_place(vec2(240, 70))
  expect sea.b > 100 and sea.b > sea.r + 40
}

test "a breathing whale is white, and a swimmer is a pale blue shape with a track behind it" {
  set_time_limit(20m)
  game = Game.for_picture()
  game.skip(4s)
  game.redraw()
  world = twin_after(5200ms)
  breather =
    world.bodies.first_where(body => body.depth == 0 and body.youth == 0) else panic("nobody's up")
  white = game.color_of_place(breather.at)
  expect white.r > 200 and white.g > 200 and white.b > 200

  swimmer = world.bodies.first_where(body => body.speed > 4 and is_under_ice(body.at, world))
    else panic("nobody's out")
  ghost = game.color_of_place(swimmer.at)
  expect ghost.g > 160 and ghost.r < ghost.b - 40

  dashes = world.tracks.dashes.filter(dash => is_under_ice(dash.to, world))
  on_track = dashes.sum(dash => brightness(game.color_of_place(dash.to)))
  beside_track = dashes.sum(
    dash => brightness(game.color_of_place(dash.to + (dash.to - dash.from).perpendicular() * 1.5))
  )
  expect dashes.size > 50 and on_track > beside_track + dashes.size * 60
}

fn ice_brightness(game: Game) -> Int {
  List.filled_by(40, k => brightness(game.color_of_place(vec2(20 + F32(k) * 4, 9)))).sorted()[20]
}

test "at night the ice is darker but not black, and the inlet's pool still shines" {
  set_time_limit(20m)
  var game = Game.for_picture()
  game.redraw()
  by_day = ice_brightness(game)

  // Midnight is two minutes after the page opens.
  game.set_frame_rate(4)
  game.tab.click("Fast forward")
  game.skip(30s)
  game.tab.click("Pause")
  game.set_frame_rate(10)
  game.skip(500ms)
  game.redraw()
  expect by_day / 3 < ice_brightness(game) < by_day * 8 / 10
  inlet = List.filled_by(12, k => game.color_of_place(vec2(9, 69) + direction(F32(k) / 2) * 6))
  expect inlet.count(color => is_pool(color)) >= 7
}

test "a press opens a pool under the pointer, which freezes over if nobody uses it" {
  set_time_limit(20m)

  // This is over 70 meters from the leading pod's next stop, so no scout comes to look.
  place = vec2(200, 25)
  var game = Game.for_picture()
  game.tap(:mouse, game.pane.pixel_of(place))
  game.move(:mouse, game.pane.pixel_of(vec2(240, 0)))
  game.skip(2s)
  game.redraw()
  expect is_pool(game.color_of_place(place))
    and not is_pool(game.color_of_place(place + vec2(-12, 0)))

  game.set_frame_rate(4)
  game.skip(45s)
  game.set_frame_rate(10)
  game.redraw()
  expect not is_pool(game.color_of_place(place))
}

test "the keys move the hand, zoom in on it, and push the ice there" {
  set_time_limit(20m)
  game = Game.for_picture()
  for _ in 0..10 { game.tab.press("right") }
  for _ in 0..8 { game.tab.press("up") }
  for _ in 0..3 { game.tab.press("+") }
  game.tab.key_down("enter")
  game.skip(1500ms)
  game.tab.key_up("enter")
  game.tab.press("down")
  game.skip(1s)
  game.redraw()

  // The hand was at (567, 169). Unzoomed, the widest pool would end 45 pixels from there.
  for x in [F32(567), 510] { expect is_pool(game.color_at(vec2(x, 160))) }
  expect not is_pool(game.color_at(vec2(300, 100)))
}

// The first moment, to a tenth of a second, at which the page's world shows something.
fn first_moment(shows: fn(World) -> Bool, mode: Mode = :season) -> (Duration, World) {
  var time = 1200ms, world = twin_after(time, mode: mode)
  while not shows(world) {
    world.run(0.1)
    time += 100ms
    expect time < 1m
  }

  (time, world)
}

fn young_call(world: World) -> Ring? {
  world.effects.rings.first_where(
    ring => ring.color == call_gold and 0.4 < F32(world.time) - ring.born < 0.6
  )
}

test "a call spreads as a golden ring" {
  set_time_limit(20m)
  (time, world) = first_moment(world => young_call(world) is not none)
  call = young_call(world) else panic("no call")
  game = Game.for_picture()
  game.skip(time - 1200ms)
  game.redraw()

  // The ring is about ten meters out by now.
  spokes = List.filled_by(
    8,
    k => List.filled_by(
      16,
      step => game.color_of_place(call.at + direction(F32(k) * 0.8) * (7.5 + F32(step) / 3)),
    ),
  )
  expect spokes.count(spoke => spoke.any(color => color.r > 130 and color.r > color.b - 40)) >= 6
}

// A calf that's up, and isn't hidden by another whale or by its own blow.
fn surfaced_calf(world: World) -> Body? {
  world.bodies.first_where(body => {
    body.youth > 0.7
      and body.depth == 0
      and is_over_water(body.at, world)
      and world.bodies.count(other => (other.at - body.at).length() < 5) == 1
      and world.effects.puffs.all(
        puff => (puff.at - body.at).length() > 2.5 or F32(world.time) > puff.born + 1
      )
  })
}

fn is_over_water(at: Vec2, world: World) -> Bool {
  world.pools.all().any(pool => (pool.at - at).length() < pool.radius * 0.6)
}

// A place where the mist of a blow is thick, and no whale is under it.
fn mist(world: World) -> Vec2? {
  scene = Scene(F32(world.time), world.camera.view(), 1)
  young =
    world.effects.puffs.filter(puff => puff.density < 1 and 0.2 < scene.time - puff.born < 0.5)
  young
    .map(puff => puff.quad(scene).center)
    .first_where(
      at => is_over_water(at, world)
        and world.bodies.all(body => beluga.color_at(body, at, scene) is none)
    )
}

test "a blow is a pale mist over the water" {
  set_time_limit(20m)
  (time, world) = first_moment(world => mist(world) is not none)
  game = Game.for_picture()
  game.skip(time - 1200ms)
  game.redraw()
  expect game.color_of_place(mist(world) else panic("no mist")).r > 100
}

test "a calf is gray, and a closing hole is ringed with frost" {
  set_time_limit(20m)

  // A season has no calf in plain view so soon.
  (time, world) =
    first_moment(world => world.time > 40.0 and surfaced_calf(world) is not none, mode: :endless)
  game = Game.for_picture(mode: :endless)
  game.skip(time - 1200ms)
  game.redraw()
  calf = game.color_of_place(surfaced_calf(world)?.at else panic("no calf"))
  expect 90 < calf.r < 190 and calf.g < calf.r + 45

  // Frost is mottled, but on average it's paler than the floes, and grayer than a pool.
  closing =
    world.pools.all().max_by(pool => pool.spread * 0.6 - pool.radius * 1.7) else panic("no pools")
  frost = List.filled_by(
    8,
    k => game.color_of_place(closing.at + direction(F32(k)) * closing.spread * 0.6),
  )
  (red, green) = (frost.sum(color => color.r) / 8, frost.sum(color => color.g) / 8)
  expect red > 55 and green < red + 75
}

// How much brighter the arc is than what's just outside it, at places all along it.
fn contrasts(game: Game, arc: Arc) -> List<Int> {
  // The places on a dotted arc are the middles of its dots.
  step = if arc.dots > 0 { tau / arc.dots } else { arc.share * 6 / 40 }
  count = (arc.share * 6 / step).round().to_int_clamped(0, 100)
  ways = List.filled_by(count, k => direction(arc.facing + F32(k - count / 2) * step))
  ways
    .filter(way => (arc.at + way * arc.radius).x > 0)
    .map(
      way => brightness(game.color_of_place(arc.at + way * arc.radius))
        - brightness(game.color_of_place(arc.at + way * (arc.radius + 1.2)))
    )
}

fn is_clear_gauge(arc: Arc, world: World) -> Bool {
  arc.radius == 4.2 and arc.share > 0.3 and is_under_ice(arc.at, world)
}

test "arcs show each calf's range, the news of each empty hole, a scout's air and the hand" {
  set_time_limit(20m)
  (time, world) = first_moment(world => {
    arcs = signs.all(world.migration, world.bodies)
    arcs.any(arc => arc.dots == 18 and arc.at.x > 20)
      and arcs.any(arc => is_clear_gauge(arc, world))
  })

  hand = vec2(190, 40)
  game = Game.for_picture()
  game.skip(time - 1200ms)
  game.move(:mouse, game.pane.pixel_of(hand))
  game.redraw()
  arcs = signs.all(world.migration, world.bodies)
  gauge = arcs.first_where(arc => is_clear_gauge(arc, world)) else panic("no gauge")
  expect contrasts(game, gauge).count(contrast => contrast > 60) >= 25
  expect arcs.any(arc => arc.radius > 35)
  for arc in arcs.filter(arc => arc.dots > 0) {
    dots = contrasts(game, arc)
    expect dots.count(contrast => contrast > 30) > dots.size * 2 / 3
  }

  expect contrasts(game, Arc { at: hand, radius: 3.76, color: call_gold })
      .count(contrast => contrast > 100)
    >= 30
}

fn median(numbers: [Int]) -> Int { numbers.sorted()[numbers.size / 2] }

// `blueness` is how far the ice is from gray. The others are how much brighter than it a thing is.
data Look { blueness: Int, hole: Int, breather: Int, swimmer: Int, arc: Int }

fn look(game: Game, world: World) -> Look {
  game.redraw()
  ice = List
    .filled_by(100, k => vec2(30 + F32(k % 20) * 8, 25 + F32(k / 20) * 20))
    .filter(at => is_under_ice(at, world))
    .map(at => game.color_of_place(at))
  water = world.migration.pods.flat_map(
    pod => List.filled_by(12, k => meters.of(pod.home()) + direction(F32(k) / 2) * 4)
  )
  up = world.bodies.filter(body => body.depth == 0 and body.youth == 0)
  under = world.bodies.filter(body => body.speed > 4 and is_under_ice(body.at, world))
  [hole, breather, swimmer] = [water, up.map(body => body.at), under.map(body => body.at)].map(
    places => median(places.map(at => brightness(game.color_of_place(at))))
      - median(ice.map(brightness))
  ) else panic("nothing to see")
  ranges = signs.all(world.migration, world.bodies).filter(arc => arc.radius > 35)
  Look {
    blueness: median(ice.map(color => color.b - color.r)),
    hole,
    breather,
    swimmer,
    arc: median(ranges.flat_map(arc => contrasts(game, arc))),
  }
}

test "by day and night, the deep cold grays the ice, and holes, whales and arcs show as well" {
  set_time_limit(40m)
  var game = Game.for_picture()
  for key in ["p", "f"] { game.tab.press(key) }
  game.set_frame_rate(4)
  game.skip(500ms)
  var world = twin_after(1s), looks = List<Look>()

  // A day lasts four minutes, so these are day and night at 8:37 and 6:37, and at 4:37 and 2:37.
  // The page is paused for each look, and its twin keeps up with it.
  for seconds in [22, 120, 120, 120] {
    game.tab.press("p")
    game.skip(250ms * seconds)
    game.tab.press("p")
    for _ in 0..seconds { world.run(1) }
    looks.push(look(game, world))
  }

  for (mild, cold) in [(looks[0], looks[2]), (looks[1], looks[3])] {
    expect cold.blueness < mild.blueness * 3 / 4

    // The whales are in other places by then, which makes a little difference.
    expect cold.hole > mild.hole * 9 / 10 and cold.arc > mild.arc * 9 / 10
    expect cold.breather > mild.breather * 9 / 10 and cold.swimmer > mild.swimmer * 9 / 10
  }
}

fn is_under_ice(at: Vec2, world: World) -> Bool {
  at.x > 0 and world.pools.all().all(pool => (pool.at - at).length() > pool.radius + 6)
}

fn brightness(color: TestColor) -> Int { color.r + color.g + color.b }

fn season_total(seed: Int) -> Int {
  Migration(seed, mode: :season).season?.whales() else panic("no season")
}

test "each pod has a card, in order from west to east" {
  set_time_limit(10m)
  game = Game.for_picture()
  pods = report.of(twin_after(1s).migration).pods
  expect game.tab.texts(css(".pod strong")) == ["Ivory pod", "Lantern pod", "Aurora pod"]
  expect game.tab.texts(css(".pod small")) == pods.map(pod => as_read(pod.range))
  expect game.tab.texts(css(".pod .doing")) == pods.map(pod => as_read(pod.status))
  expect game.tab.count(css(".lungs")) == pods.sum(pod => pod.lungs.size)
  expect game.tab.texts(css(".tally strong")) == ["0 of {season_total(1)}"]
}

test "an address names its migration, whatever else has been added to it" {
  set_time_limit(10m)
  game = Game.for_picture()
  game.tab.visit(each("/?seed=7&utm_source=mail", "/?from=chat&seed=7"))
  game.skip(1s)
  pods = report.of(twin_after(1s, seed: 7).migration).pods
  expect game.tab.texts(css(".pod small")) == pods.map(pod => as_read(pod.range))
}

test "pausing stops the pods, and so does the guide" {
  set_time_limit(10m)
  game = Game.for_picture()
  before = game.tab.texts(css(".pod .doing"))
  game.tab.click("Pause")
  game.skip(8s)
  expect game.tab.attribute("Pause", "aria-pressed") == "true"
  game.tab.press("?")
  expect game.tab.is_visible("Help the belugas east to open water")
  game.tab.click("Back to the ice")
  game.tab.press("p")
  game.tab.click("Guide")
  game.skip(8s)
  game.tab.click("Back to the ice")
  expect game.tab.texts(css(".pod .doing")) == before
  game.skip(8s)
  expect game.tab.texts(css(".pod .doing")) != before
}

test "a pod that reaches the sea is announced and counted" {
  set_time_limit(20m)
  var migration = Migration(1, mode: :season), notice: Text? = none
  while migration.whales_at_sea == 0 {
    migration.tick()
    for event in migration.take_events() { notice = report.notice(event) }
  }

  var game = Game.for_picture()
  game.set_frame_rate(4)
  game.tab.click("Fast forward")
  game.skip(Duration.from_ms((migration.ticks - 240) * 25) + 500ms)
  expect game.tab.texts(css(".tally strong")) == ["{migration.whales_at_sea} of {season_total(1)}"]
  expect game.tab.is_visible(notice else panic("no notice"))
}

test "pressing a card follows that pod, until the view is pulled back" {
  set_time_limit(20m)
  game = Game.for_picture()
  game.tab.click("Pause")
  game.tab.click(css(".pod strong", text: "Aurora pod"))
  game.skip(4s)
  expect game.tab.texts(css(".pod[aria-pressed=true] strong")) == ["Aurora pod"]
  game.redraw()

  // The pod's pool is 14 meters left of the middle, and more than twice its usual size.
  row = List.filled_by(12, k => game.color_at(vec2(245 + F32(k) * 7, 261)))
  expect row.count(color => is_pool(color)) >= 8
  game.tab.click("See the whole sound")
  expect game.tab.count(css(".pod[aria-pressed=true]")) == 0
}

test "the world carries on where it was after the GPU is lost" {
  set_time_limit(10m)
  game = Game.for_picture()
  game.skip(6s)
  before = game.tab.texts(css(".pod .doing"))
  game.tab.lose_gpu()
  game.skip(4s)
  expect game.tab.is_visible("This page needs WebGPU.")
    and game.tab.texts(css(".pod .doing")) == before
  expect becomes_true(6s, () => not game.tab.is_visible("This page needs WebGPU."))
  game.skip(200ms)
  expect game.tab.texts(css(".pod .doing")) == before
  game.skip(10s)
  expect game.tab.texts(css(".pod .doing")) != before
}

test "sound is off until it's asked for, and the calls then play without a fault" {
  set_time_limit(10m)
  (time, _) = first_moment(world => world.time > 26.0 and young_call(world) is not none)
  game = Game.for_picture()
  expect game.tab.attribute("Listen", "aria-pressed") == "false"
  game.tab.click("Listen")
  game.skip(time)
  expect game.tab.attribute("Listen", "aria-pressed") == "true"
  expect game.tab.browser_messages() == []
}

test "without a GPU, the page says what it needs" {
  tab = open_blank_tab()
  tab.visit("/")
  wait(1s)
  expect tab.is_visible("This page needs WebGPU.")
}

test "the picture has a ring when Tab comes back to it, until the focus leaves" {
  set_time_limit(10m)
  game = Game.for_picture()
  expect game.tab.is_focused(css("canvas")) and not game.tab.is_visible(css(".focus-ring"))
  game.tab.press("tab")
  expect game.tab.is_focused("Pause")
  for key in ["shift", "tab"] { game.tab.key_down(key) }
  expect game.tab.is_focused(css("canvas")) and game.tab.is_visible(css(".focus-ring"))
  for key in ["shift", "tab"] { game.tab.key_up(key) }

  // The window is 756 by 564.
  ring = game.tab.bounding_box(css(".focus-ring"))
  margins = [ring.x, ring.y, 756.0 - ring.x - ring.width, 564.0 - ring.y - ring.height]
  expect margins.all(margin => 0.0 <= margin <= 4.0)

  game.tab.press("tab")
  expect not game.tab.is_visible(css(".focus-ring"))
  game.tab.click(css("canvas"))
  expect game.tab.is_focused(css("canvas")) and not game.tab.is_visible(css(".focus-ring"))
}

test "a finger doesn't ring the picture, but the release of a Tab from elsewhere does" {
  set_time_limit(10m)
  tab = open_tab("/")
  tab.key_down("tab")
  tab.tap(css("canvas"))
  expect tab.is_focused(css("canvas")) and not tab.is_visible(css(".focus-ring"))
  tab.key_up("tab")
  expect tab.is_visible(css(".focus-ring"))
}

type Step = tab | shift_tab | arrow | enter | click_ice | click_pause | read_guide

fn take_step(tab: BrowserTab, step: Step) {
  match step {
    :tab => tab.press("tab")
    :shift_tab => tab.press("shift+tab")
    :arrow => tab.press("right")
    :enter => if tab.is_focused(css("canvas")) { tab.press("enter") }
    :click_ice => tab.click(css("canvas"))
    :click_pause => tab.click("Pause")
    :read_guide => {
      tab.press("?")
      tab.click("Back to the ice")
    }
  }
}

test "whatever Tab reaches shows that it has the focus, and only Tab rings the picture" {
  set_time_limit(20m)
  tab = open_tab("/")
  var rng = random.new(each(0..4)), came_by_tab = false, rings = 0
  for _ in 0..150 {
    step = Step.all[rng.below(Step.all.size)]
    take_step(tab, step)
    is_tab = step is :tab | :shift_tab
    is_on_picture = tab.is_focused(css("canvas"))
    came_by_tab = is_on_picture and (is_tab or (came_by_tab and step != :read_guide))
    rings += Int(came_by_tab)
    expect tab.is_visible(css(".focus-ring")) == came_by_tab

    // The look draws a button's ring.
    if is_tab and not is_on_picture {
      expect tab.count(css(":focus")) == tab.count(css("button:focus-visible"))
    }
  }

  expect rings >= 5
}
