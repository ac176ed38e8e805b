// The floes, which ride the tide and are shouldered aside by each hole.
import shading { Quad, Vec2, direction, mix, random, saturate, sin, smoothstep, sqrt }
import ../life/tide
import ./outlines { Outline }
import ./pools { Pool }
import ./water

// `worn` is how much has broken off all the way round, and `grain` is a random number of its own.
pub data Floe {
  outline: Outline,
  at: Vec2,
  velocity: Vec2 = Vec2.zero(),
  angle: F32 = 0,
  worn: F32,
  grain: F32,
}

// Toward the sea the floes wear smaller and smaller, until there are none.
pub fn new() -> List<Floe> {
  var floes = List<Floe>()
  for k, outline in outlines.all() {
    exposure = smoothstep(-22, 12, water.seaward(outline.center))
    worn = 0.04 + exposure.powi(2) * (3 + random(k + 900) * 3)
    if outline.depth(Vec2.zero()) > worn + 0.6 and exposure < 1 {
      floes.push(Floe { outline, at: outline.center, worn, grain: random(k) })
    }
  }

  floes.sorted_by(floe => floe.grain)
}

// A floe is heavy, so it swings after the place where it belongs, and overshoots a little.
pub fn Floe.step(edit self, pools: [Pool], time: F32, seconds: F32) {
  shove = @shove_from(pools)
  bobbing = direction(time * 0.5 + @grain * 40) * (@worn * 0.3)
  goal = @outline.center + tide.drift(@outline.center, time) + shove + bobbing
  @velocity += ((goal - @at) * 22 - @velocity * 7) * seconds
  @at += @velocity * seconds
  twist = (@grain - 0.5) * shove.length() * 0.09 + sin(time * 0.3 + @grain * 70) * @worn * 0.08
  @angle = mix(@angle, twist, saturate(seconds * 3))
}

// Each ring of ice around a hole moves out far enough to keep its area, so near floes move most.
fn Floe.shove_from(self, pools: [Pool]) -> Vec2 {
  var shove = Vec2.zero()
  for pool in pools {
    away = @outline.center - pool.at
    if away.length_squared() > 40 * 40 { continue }
    (distance, room) = (away.length(), pool.spread + min(pool.spread, 3.2))
    shift = sqrt(distance * distance + room * room) - distance
    shove += away.normalize_or_zero() * (shift * smoothstep(40, 8, distance))
  }

  shove
}

pub fn Floe.quad(self) -> Quad { Quad.square(@at, @outline.reach + 1 - @worn) }
