// Brief things above the ice: the rings of a call, a whale's blow, and chips from breaking ice.
import shading { Quad, Rgb, Rgba, Vec2, direction, exp, noise, random, rgb, smoothstep, sqrt, vec2 }
import ./bodies { Body }
import ./scene { Scene }

pub const call_gold = rgb(1.6, 0.95, 0.25)
const foam = rgb(0.6, 0.85, 1)
const wind: Vec2 = vec2(1.5, -0.55)
const seconds_between_blows: F32 = 2.9

// `born` is a time, and `life` is in seconds. A ring grows to `reach`, and a puff to `size`.
pub data Ring { at: Vec2, born: F32, life: F32, reach: F32, color: Rgb }
pub data Puff { at: Vec2, velocity: Vec2, born: F32, life: F32, size: F32, density: F32 }

// `last_blows` has the time at which each whale blew, if it did so lately.
pub type Effects {
  pub readonly rings: List<Ring> = [],
  pub readonly puffs: List<Puff> = [],
  last_blows: Map<Int, F32> = Map(),
  seed: u32 = 0,
}

pub fn Effects.new() -> Effects { Effects {} }

fn Effects.random(edit self) -> F32 {
  @seed = @seed +% 1
  random(@seed)
}

pub fn Effects.call(edit self, at: Vec2, time: F32) {
  for k in 0..3 {
    @rings.push(Ring { at, born: time + F32(k) * 0.2, life: 2.4, reach: 27, color: call_gold })
  }
}

pub fn Effects.shatter(edit self, at: Vec2, time: F32) {
  @rings.push(Ring { at, born: time, life: 1.3, reach: 15, color: foam })
  @throw_chips(at, 40, time)
}

pub fn Effects.throw_chips(edit self, at: Vec2, count: Int, time: F32) {
  for _ in 0..count {
    velocity = direction(@random() * 7) * (5 + @random() * 22)
    @puffs.push(Puff {
      at,
      velocity,
      born: time,
      life: 0.6 + @random(),
      size: 0.2 + @random() * 0.3,
      density: 3,
    })
  }
}

pub fn Effects.follow(edit self, bodies: [Body], time: F32) {
  @rings.retain(ring => time < ring.born + ring.life)
  @puffs.retain(puff => time < puff.born + puff.life)
  @last_blows.retain((_, blown) => time < blown + seconds_between_blows)
  for body in bodies {
    if body.depth < 0.15 and not @last_blows.has(body.id) { @blow(body, time) }
  }
}

fn Effects.blow(edit self, body: Body, time: F32) {
  @last_blows[body.id] = time + @random() * 0.8
  at = body.at + direction(body.heading) * (body.length * 0.34)
  @rings.push(Ring { at, born: time, life: 1.8, reach: 3.2, color: foam * 0.5 })
  for k in 0..5 {
    velocity = direction(@random() * 7) * 2.2
    size = body.length * (0.14 + @random() * 0.16)
    @puffs.push(Puff {
      at,
      velocity,
      born: time + F32(k) * 0.04,
      life: 1.2 + @random() * 1.2,
      size,
      density: 0.4,
    })
  }
}

fn progress(born: F32, life: F32, scene: Scene) -> F32 { ((scene.time - born) / life).clamp(0, 1) }

fn Ring.radius(self, scene: Scene) -> F32 {
  @reach * (1 - (1 - progress(@born, @life, scene)).powi(2))
}

pub fn Ring.quad(self, scene: Scene) -> Quad { Quad.square(@at, @radius(scene) + 1) }

pub fn Ring.color_at(self, at: Vec2, scene: Scene) -> Rgba {
  done = progress(@born, @life, scene)
  behind = @radius(scene) - (at - @at).length()
  crest = scene.coverage(behind) * exp(-max(behind, 0) / (0.1 + @reach * 0.012))
  @color.with_alpha(crest * (1 - done).powi(2) * smoothstep(0, 0.05, done))
}

// A puff soon loses the speed that it was thrown with, and then goes with the wind.
pub fn Puff.quad(self, scene: Scene) -> Quad {
  age = max(scene.time - @born, 0)
  at = @at + @velocity * ((1 - exp(-age * 3)) / 3) + wind * age
  Quad.square(at, @size * sqrt(progress(@born, @life, scene)) * 1.4)
}

pub fn Puff.color_at(self, uv: Vec2, scene: Scene) -> Rgba {
  softness = smoothstep(0.5, 0, (uv - 0.5).length()) * (0.5 + noise(uv * 4 + @life * 50))
  opacity = softness * @density * (1 - progress(@born, @life, scene)).powi(2)
  (rgb(0.9, 1.1, 1.3) + scene.sunlight).with_alpha(min(opacity, 1))
}
