// The migration, and all that moves on the screen because of it.
import ./life/migration { Migration }
import ./life/meters
import ./picture/bodies { Body }
import ./picture/camera { Camera }
import ./picture/floes { Floe }
import ./picture/pools { Pools }
import ./picture/tracks { Tracks }

// `unspent` is the time since the rules last ticked.
pub type World {
  pub readonly migration: Migration,
  pub readonly pools: Pools = Pools(),
  pub readonly floes: List<Floe> = floes.new(),
  pub readonly bodies: List<Body> = [],
  pub readonly tracks: Tracks = Tracks(),
  pub readonly time: F64 = 0.0,
  pub camera: Camera = Camera(),
  unspent: F32 = 0,
}

// The world has a head start, so that its first picture already has tracks in it.
const head_start: F32 = 24

pub fn World.new(seed: Int) -> World {
  var world = World { migration: Migration(seed) }
  world.run(head_start)
  world
}

// Springs and steering stay steady only if their steps are short.
const longest_step: F32 = 0.05

pub fn World.run(edit self, seconds: F32) {
  steps = (seconds / longest_step).ceil().to_int_clamped()
  for _ in 0..steps { @step(seconds / F32(steps)) }
}

// The rules tick ten times a second, and the picture eases after them at every step.
fn World.step(edit self, seconds: F32) {
  @time += seconds
  @unspent += seconds
  while @unspent >= meters.seconds(1) {
    @unspent -= meters.seconds(1)
    @migration.tick()
  }

  @pools.follow(@migration.sound, seconds)
  bodies.follow(edit @bodies, @migration.sound, @pools, seconds)
  @tracks.follow(@bodies, @migration.sound, F32(@time))
  pools = @pools.all()
  for edit floe in @floes { floe.step(pools, F32(@time), seconds) }
}
