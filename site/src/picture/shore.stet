// The snowy headlands to the north and south of the sound.
import shading { Quad, Rgba, Vec2, noise, rgb, saturate, sign, smoothstep, vec2 }
import ./scene { Scene, rough }

pub data Shore { center: Vec2 }

pub const both = [Shore { center: vec2(120, -5) }, Shore { center: vec2(120, 145) }]

pub fn Shore.quad(self) -> Quad { Quad.rectangle(@center, vec2(260, 48), 0) }

// How far inland a place is. The land falls away at the sound's mouth.
fn inland(at: Vec2) -> F32 {
  (at.y - 67.5).abs() - 68 + rough(at * 0.035) * 15 - smoothstep(190, 250, at.x) * 12 - 6
}

fn height(at: Vec2, inside: F32) -> F32 {
  ridges = 1 - (rough(at * 0.06) * 2 - 1).abs()
  smoothstep(-4, 12, inside) * ridges * 9 + noise(at * vec2(0.3, 0.9)) * 0.12
}

pub fn color_at(at: Vec2, scene: Scene) -> Rgba? {
  inside = inland(at) + noise(at * 0.7) * 0.9
  if inside < -3 { return none }
  slope = vec2(height(at + vec2(0.3, 0), inside), height(at + vec2(0, 0.3), inside))
    - height(at, inside)
    + vec2(0, sign(at.y - 67.5) * smoothstep(14, 0, inside) * 0.15)
  sunward = saturate(0.35 - slope.dot(scene.sun) * 3)

  // Rock shows along the waterline, and wherever it's too steep for snow to lie.
  bareness = slope.length() * 0.7 + smoothstep(3, 0, inside) * 0.4 + rough(at * 0.8) * 0.55
  ground = rgb(0.6, 0.7, 0.9).mix(rgb(0.03, 0.04, 0.08), smoothstep(0.66, 0.76, bareness))
  color = ground * (
    scene.skylight * rgb(0.1, 0.19, 0.38) + scene.sunlight * (sunward.powi(2) * 0.8)
      + scene.aurora(at) * (0.05 + sunward * 0.2)
  )
  coverage = scene.coverage(inside)
  (color * coverage).with_alpha(max(coverage, smoothstep(-3, 0, inside) * 0.5))
}
