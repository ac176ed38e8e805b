// How the holes look from one frame to the next. They're drawn into a map, which the water and the
// ice both read.
import shading { Quad, Rgba, Vec2, exp, mix, noise, rgba, saturate, smoothstep }
import ../life/meters
import ../rules/chart { Point }
import ../rules/hole { Hole }
import ../rules/sound { Sound }
import ../rules/whale

// `radius` is that of the open water. `spread` is how far the floes have been pushed back, and new
// ice fills the ring between the two. `glow` is greatest where whales are.
pub data Pool { at: Vec2, radius: F32 = 0, spread: F32 = 0, glow: F32 = 0 }

pub type Pools { by_place: Map<Point, Pool> = Map() }

pub fn Pools.new() -> Pools { Pools {} }

pub fn Pools.all(self) -> List<Pool> { @by_place.values() }

pub fn Pools.radius_at(self, at: Point) -> F32? { @by_place.get(at)?.radius }

pub fn Pools.follow(edit self, sound: Sound, seconds: F32) {
  @by_place.retain((at, _) => sound.holes.has(at))
  for at, hole in sound.holes {
    if hole.kind == :sea { continue }
    is_used = whale.is_any_at(sound.whales, at)
    @by_place.get_or_insert(at, Pool { at: meters.of(at) }).follow(hole, is_used, seconds)
  }
}

fn Pool.follow(edit self, hole: Hole, is_used: Bool, seconds: F32) {
  if hole.is_drawn_away { @radius = 0 }
  @radius = mix(@radius, F32(hole.radius) / 1000, saturate(seconds * 4))
  settling: F32 = if hole.is_open() { 0.03 } else { 0.25 }
  @spread = max(@spread - settling * seconds, @radius)
  @glow = mix(@glow, if is_used { 1 } else { 0.55 }, saturate(seconds))
}

const glow_reach: F32 = 30

pub fn Pool.quad(self) -> Quad { Quad.square(@at, glow_reach) }

// What the map says of one place. `water` is how far it is inside the open water, and `cleared` how
// far inside the circle that no floe may cover. Both are negative outside.
pub data Opening { water: F32, cleared: F32, glow: F32 }

// The map keeps the greatest value that any pool gives, and starts at zero, so depths are shifted.
const depth_shift: F32 = 10

pub fn Pool.map_at(self, at: Vec2) -> Rgba {
  distance = (at - @at).length()
  ragged = distance * (0.84 + noise(at * 0.3) * 0.26 + noise(at * 1.1) * 0.07)

  // The water reaches in under the floes, so that their edges give the pool its shape. One that has
  // nearly closed leaves the map altogether.
  water = @radius * 1.45 - smoothstep(0.5, 0, @radius) * depth_shift - ragged
  cleared = @spread * 0.8 - smoothstep(1, 0, @spread) * depth_shift - ragged
  halo = exp(-max(distance - @radius, 0) / 6.5) * smoothstep(glow_reach, glow_reach * 0.6, distance)
  rgba(water + depth_shift, cleared + depth_shift, halo * @glow * smoothstep(0, 4, @radius), 0)
}

pub fn Opening.of(texel: Rgba) -> Opening {
  Opening { water: texel.r - depth_shift, cleared: texel.g - depth_shift, glow: texel.b }
}
