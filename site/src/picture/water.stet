// Everything that shows between the floes: the pools, the new ice that closes them, and the sea.
import shading { Rgb, Rgba, Vec2, exp, noise, rgb, rgba, sin, smoothstep, vec2 }
import ./pools { Opening }
import ./scene { Scene, rough }

pub const pool_light = rgb(0.02, 0.58, 0.76)

// What's left of each color of a whale that's down below.
pub const tint = rgba(0.36, 0.78, 1, 1)

// How far east of the ice's edge a place is.
pub fn seaward(at: Vec2) -> F32 {
  at.x - 214 - sin(at.y * 0.055 + 1) * 3 - noise(at * 0.12) * 4
}

// How the small waves bend the view of what's under them.
pub fn refraction(at: Vec2, time: F32) -> Vec2 {
  vec2(sin(at.y * 2.1 + time * 2.3), sin(at.x * 1.9 - time * 1.9)) * 0.05
}

// From 0.0 where a whale would be under ice to 1.0 where it can break the surface.
pub fn openness(at: Vec2, opening: Opening) -> F32 {
  in_pool = smoothstep(0, 1, opening.water)
  max(in_pool, smoothstep(-4, 0, seaward(at)))
}

// `below` is what's under the water here, premultiplied.
pub fn color_at(at: Vec2, opening: Opening, below: Rgba, scene: Scene) -> Rgb {
  var color = new_ice(at, opening, scene)
  if at.x > 190 {
    color = color.mix(sea(at, scene), smoothstep(-9, -1, seaward(at)))
  }

  if opening.water > -1 {
    color = color.mix(pool(at, opening, scene), scene.coverage(opening.water))
      + rgb(0.5, 0.9, 0.95) * (exp(-opening.water.abs() * 4.5) * 0.3)
  }

  color * (1 - below.a * 0.6) + below.rgb() * (0.25 + below.a * 0.35)
}

// A pool is lit from within, brightest at its edge, where the light comes through the ice as well.
fn pool(at: Vec2, opening: Opening, scene: Scene) -> Rgb {
  shallows = exp(-max(opening.water, 0) * 0.42)
  rgb(0.003, 0.17, 0.36).mix(pool_light * 1.9, shallows) * (0.55 + opening.glow * 0.45)
    + rgb(0.2, 0.6, 0.6) * (ripples(at * 0.6, scene.time) * (0.1 + shallows * 0.4))
}

// The net of bright lines that small waves make.
fn ripples(at: Vec2, time: F32) -> F32 {
  drift = vec2(0.3, 0.17) * time
  (1 - (noise(at + drift) - noise(at.rotate(vec2(0.7, 1.1)) - drift)).abs()).powi(12)
}

// Between the floes, new ice is black. Over a pool it's pale, with frost that grows in rings.
fn new_ice(at: Vec2, opening: Opening, scene: Scene) -> Rgb {
  crack = rgb(0.001, 0.006, 0.03) * scene.skylight
    + rgb(0.01, 0.42, 0.85) * (opening.glow * (0.25 + opening.glow * 1.1))
  if opening.cleared < -7 { return crack }
  frost = rough(at * 1.6) * 0.7 + sin(opening.cleared * 6 + noise(at * 0.8) * 5) * 0.12
  skin =
    rgb(0.03, 0.12, 0.32).mix(rgb(0.22, 0.42, 0.7), smoothstep(0.25, 0.75, frost)) * scene.skylight
  crack.mix(skin + pool_light * (opening.glow * 0.3), smoothstep(-7, -1.5, opening.cleared))
}

fn sea(at: Vec2, scene: Scene) -> Rgb {
  swell = sin(at.x * 0.55 + at.y * 0.12 + scene.time * 1.1 + noise(at * 0.09) * 7) * 0.5 + 0.5
  chop = ripples(at * vec2(0.6, 0.3), scene.time)
  glitter = smoothstep(
    0.78,
    0.95,
    noise(at * vec2(2.6, 1.3) + vec2(scene.time * 1.3, 0)) * (0.6 + chop * 0.4) + swell * 0.06,
  )
  pool_light.mix(rgb(0.004, 0.13, 0.4), smoothstep(-6, 24, seaward(at))) * (
    (0.42 + swell * 0.1 + chop * 0.2) * (1 - scene.night * 0.5)
  )
    + scene.sunlight * (glitter * 0.9 + swell * chop * 0.06)
    + scene.aurora(at) * (0.04 + chop * 0.25)
}
