// How the whales move on the screen. The rules put a whole pod at one point, so each body swims
// after its whale with a place of its own: abreast on a crossing, and circling at a hole.
import shading { Vec2, clamp, direction, mix, random, saturate, vec2 }
import extra/space
import ../life/meters
import ../life/migration
import ../rules/sound { Sound }
import ../rules/whale { Whale }
import ./pools { Pools }

// `depth` is 0.0 at the surface and 1.0 under the ice. `youth` is 0.0 for an adult and about 1.0
// for a calf. `beat` is the angle that the tail has reached in its cycle, and `bend` is how sharply
// the body is turning.
pub data Body {
  id: Int,
  pod: Int,
  youth: F32,
  length: F32,
  at: Vec2,
  heading: F32 = 0,
  speed: F32 = 0,
  bend: F32 = 0,
  beat: F32 = 0,
  depth: F32 = 1,
}

// A pod at the inlet swims in from beyond the edge of the picture.
fn Body.new(whale: Whale) -> Body {
  youth = saturate((F32(whale.effort) - 22) / 24)
  scatter = direction(F32(whale.id) * 2.4) * (2 + random(whale.id) * 4)
  approach = vec2(if whale.refuge() == migration.inlet { -26 } else { 0 }, 0)
  Body {
    id: whale.id,
    pod: whale.pod,
    youth,
    length: mix(6.4 - random(whale.id) * 0.7, 3.5, youth),
    at: meters.of(whale.position()) + scatter + approach,
    beat: F32(whale.id),
  }
}

// A whale that has reached the sea swims on until it's this far past the most that can be seen.
const out_of_sight: F32 = 9

pub fn follow(edit bodies: List<Body>, sound: Sound, pools: Pools, east_edge: F32, seconds: F32) {
  for whale in sound.whales {
    if not bodies.any(body => body.id == whale.id) { bodies.push(Body(whale)) }
  }

  places = bodies.map(body => body.at)
  for edit body in bodies {
    (velocity, depth) = match sound.whale(body.id) {
      some(whale) if whale.is_swimming() => (body.keep_up_with(whale), F32(1))
      some(whale) => (body.circle(whale, pools), F32(Int(whale.doing != :breathing)))
      none => (vec2(4.5, (random(body.id) - 0.5) * 2), saturate(0.4 + (body.beat * 0.3).sin()))
    }

    body.swim(velocity + body.elbow_room(places), depth, seconds)
  }

  bodies.retain(body => body.at.x < east_edge + out_of_sight)
}

// Adults spread out around the point that the rules move, and the young keep to its middle.
fn Body.keep_up_with(self, whale: Whale) -> Vec2 {
  spread: F32 = if whale.is_scout() { 0.8 } else { 3.6 * (1 - @youth * 0.6) }
  (meters.of(whale.position()) + direction(F32(@id) * 2.4) * spread - @at) * 2.2
}

// Those that are breathing circle in the open water, and the rest wait under the ice around it.
fn Body.circle(self, whale: Whale, pools: Pools) -> Vec2 {
  radius = pools.radius_at(whale.refuge()) else 6
  lane = if whale.doing == :breathing {
    radius * (0.45 + random(@id) * 0.3)
  } else {
    radius + 1.2 + random(@id) * 2
  }

  from_middle = @at - meters.of(whale.refuge())
  outward = from_middle.normalize_or_zero()
  outward.perpendicular() * (1.8 + lane * 0.1)
    + outward * clamp((lane - from_middle.length()) * 0.9, -6.5, 1.7)
}

fn Body.elbow_room(self, others: [Vec2]) -> Vec2 {
  var push = Vec2.zero()
  for other in others {
    away = @at - other
    if away.length_squared() < 12 { push += away.normalize_or_zero() * (3.5 - away.length()) }
  }

  push * 0.7
}

// A whale can't slide sideways, so it turns toward where it wants to go, and slows until it has.
fn Body.swim(edit self, wanted: Vec2, depth: F32, seconds: F32) {
  turn = space.signed_angle_between(direction(@heading), wanted)
  @bend = mix(@bend, clamp(turn * 3.5, -3.2, 3.2), saturate(seconds * 7))
  @heading += @bend * seconds
  @speed = mix(
    @speed,
    clamp(wanted.length(), 0.8, 8.5) * (0.65 + turn.cos() * 0.35),
    saturate(seconds * 4),
  )
  @at += direction(@heading) * (@speed * seconds)
  @beat += (2.2 + @speed * (0.9 + @youth * 0.6)) * seconds
  @depth += clamp(depth - @depth, -seconds * 1.1, seconds * 1.6)
}
