// The migration, and all that moves on the screen because of it.
import shading { Vec2 }
import ./life/events { Event }
import ./life/migration { Migration, Mode }
import ./life/meters
import ./life/season
import ./picture/bodies { Body }
import ./picture/camera { Camera }
import ./picture/effects { Effects }
import ./picture/floes { Floe }
import ./picture/pools { Pools }
import ./picture/tracks { Tracks }

// The player's pointer, in meters.
pub data Hand { at: Vec2, is_pushing: Bool }

// `unspent` is the time since the rules last ticked, and they've yet to see the `presses`.
// `has_pushed` is whether they've seen one since that tick. `cold` rises to 1.0 as the deep cold
// sets in.
pub type World {
  pub readonly migration: Migration,
  pub readonly pools: Pools = Pools(),
  pub readonly floes: List<Floe> = floes.new(),
  pub readonly bodies: List<Body> = [],
  pub readonly tracks: Tracks = Tracks(),
  pub readonly effects: Effects = Effects(),
  pub readonly time: F64 = 0.0,
  pub readonly cold: F32 = 0,
  pub camera: Camera = Camera(),
  pub readonly hand: Hand? = none,
  presses: List<Vec2> = [],
  has_pushed: Bool = false,
  events: List<Event> = [],
  unspent: F32 = 0,
}

// The world has a head start, so that its first picture already has tracks in it.
pub fn World.new(seed: Int, mode: Mode = :endless) -> World {
  var world = World { migration: Migration(seed, mode: mode) }
  world.run(meters.seconds(season.head_start))
  world.events.clear()
  world
}

pub fn World.take_events(edit self) -> List<Event> { replace(edit @events, []) }

pub fn World.place_of_pod(self, id: Int) -> Vec2? {
  pod = try @migration.pods.first_where(pod => pod.id == id)
  meters.of(pod.weakest(@migration.sound).position())
}

pub fn World.point(edit self, hand: Hand?) {
  if hand is some(now) and now.is_pushing and @hand?.is_pushing != true { @press(now.at) }
  @hand = hand
}

// A press begins. It can come during a pause, so its first push is kept for the next step.
pub fn World.press(edit self, at: Vec2) { @presses.push(at) }

// Springs and steering stay steady only if their steps are short.
const longest_step: F32 = 0.05

const chill_seconds: F32 = 3

pub fn World.run(edit self, seconds: F32) {
  steps = (seconds / longest_step).ceil().to_int_clamped()
  for _ in 0..steps { @step(seconds / F32(steps)) }
}

// The rules tick ten times a second, and the picture eases after them at every step.
fn World.step(edit self, seconds: F32) {
  @time += seconds
  @unspent += seconds
  for at in replace(edit @presses, []) { @push(at, is_first: true) }
  while @unspent >= meters.seconds(1) {
    @unspent -= meters.seconds(1)
    @tick()
  }

  for event in @migration.take_events() {
    @show(event)
    @events.push(event)
  }

  if @migration.phase() != :mild { @cold = min(@cold + seconds / chill_seconds, 1) }
  @pools.follow(@migration.sound, seconds)
  bodies.follow(edit @bodies, @migration.sound, @pools, @camera.east_edge(), seconds)
  @tracks.follow(@bodies, @migration.sound, F32(@time))
  @effects.follow(@bodies, F32(@time))
  pools = @pools.all()
  for edit floe in @floes { floe.step(pools, F32(@time), seconds) }
}

fn World.tick(edit self) {
  if not @has_pushed and @hand is some(hand) and hand.is_pushing { @push(hand.at) }
  @migration.tick()
  @has_pushed = false
}

fn World.push(edit self, at: Vec2, is_first: Bool = false) {
  if @migration.push(at, is_first: is_first) { @effects.throw_chips(at, 2, F32(@time)) }
  @has_pushed = true
}

fn World.show(edit self, event: Event) {
  match event {
    :called(from) => @effects.call(meters.of(from), F32(@time))
    :cracked(at) | :broke_through(at) => @effects.shatter(meters.of(at), F32(@time))
    :turned_back(_) | :reached_sea(_, _) | :warned(_) => {}
  }
}
