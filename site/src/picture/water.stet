// Everything that shows between the floes: the pools, the new ice that closes them, and the sea.
import shading { Rgb, Vec2, exp, noise, rgb, sin, smoothstep, vec2 }
import ./pools { Opening }
import ./scene { Scene, rough }

pub const pool_light = rgb(0.03, 0.62, 0.66)

// How far east of the ice's edge a place is.
pub fn seaward(at: Vec2) -> F32 {
  at.x - 214 - sin(at.y * 0.055 + 1) * 3 - noise(at * 0.12) * 4
}

pub fn color_at(at: Vec2, opening: Opening, scene: Scene) -> Rgb {
  frozen = new_ice(at, opening, scene).mix(sea(at, scene), smoothstep(-7, 1, seaward(at)))
  if opening.water < -1 { return frozen }
  rim = exp(-opening.water.abs() * 4.5)
  frozen.mix(pool(at, opening, scene), scene.coverage(opening.water))
    + rgb(0.5, 0.9, 0.95) * (rim * 0.55)
}

// A pool is lit from within, brightest at its edge, where the light comes through the ice as well.
fn pool(at: Vec2, opening: Opening, scene: Scene) -> Rgb {
  shallows = exp(-max(opening.water, 0) * 0.55)
  pool_light * ((0.5 + opening.glow * 0.45) * (0.55 + shallows * 0.75))
    + rgb(0.25, 0.6, 0.55) * (ripples(at * 0.75, scene.time) * 0.35)
}

// The net of bright lines that small waves make.
fn ripples(at: Vec2, time: F32) -> F32 {
  drift = vec2(0.3, 0.17) * time
  (1 - (noise(at + drift) - noise(at.rotate(vec2(0.7, 1.1)) - drift)).abs()).powi(12)
}

// Between the floes, new ice is black. Over a pool it's pale, with frost that grows in rings.
fn new_ice(at: Vec2, opening: Opening, scene: Scene) -> Rgb {
  crack = rgb(0.003, 0.014, 0.05) * scene.skylight + pool_light * (opening.glow.powi(2) * 0.7)
  if opening.new_ice < -2 { return crack }
  frost = rough(at * 1.6) * 0.7 + sin(opening.new_ice * 6 + noise(at * 0.8) * 5) * 0.12
  skin =
    rgb(0.07, 0.19, 0.36).mix(rgb(0.4, 0.58, 0.75), smoothstep(0.25, 0.75, frost)) * scene.skylight
  crack.mix(skin + pool_light * (opening.glow * 0.3), smoothstep(-1.8, -0.2, opening.new_ice))
}

fn sea(at: Vec2, scene: Scene) -> Rgb {
  if seaward(at) < -7 { return rgb(0, 0, 0) }
  swell = sin(at.x * 0.55 + at.y * 0.12 + scene.time * 1.1 + noise(at * 0.09) * 7) * 0.5 + 0.5
  chop = ripples(at * vec2(0.6, 0.3), scene.time)
  glitter = smoothstep(
    0.78,
    0.95,
    noise(at * vec2(2.6, 1.3) + vec2(scene.time * 1.3, 0)) * (0.6 + chop * 0.4) + swell * 0.06,
  )
  pool_light.mix(rgb(0.01, 0.2, 0.42), smoothstep(-6, 24, seaward(at)))
      * (0.42 + swell * 0.1 + chop * 0.2)
    + scene.sunlight * (glitter * 0.9 + swell * chop * 0.06)
    + scene.aurora(at) * 0.15
}
