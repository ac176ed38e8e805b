// What every shader knows: the time, the view and the light. Places are in meters.
import math { tau }
import shading { Camera2d, Rgb, Vec2, black, direction, noise, rgb, sin, smoothstep, vec2 }

const day_seconds: F32 = 240

// `pixel` is the size of one pixel. `sun` points toward the sun, or at night the moon, and `night`
// and `cold` run from 0.0 to 1.0. `sunlight` falls on what faces the sun, and `skylight` on
// everything.
pub data Scene {
  time: F32,
  view: Camera2d,
  pixel: F32,
  sun: Vec2,
  night: F32,
  cold: F32,
  sunlight: Rgb,
  skylight: Rgb,
}

// The polar sun never gets far above the horizon, so the day runs from blue through rose to dark.
// The deep cold takes the rose out of it.
pub fn Scene.new(time: F32, view: Camera2d, pixel: F32, cold: F32 = 0) -> Scene {
  hour = time / day_seconds * tau
  height = sin(hour + 0.9)
  (day, night) = (smoothstep(0, 0.7, height), smoothstep(-0.05, -0.6, height))
  Scene {
    time,
    view,
    pixel,
    sun: direction(hour * 0.5 - 1.2),
    night,
    cold,
    sunlight: rgb(1, 0.42, 0.36)
      .mix(rgb(0.85, 0.85, 0.8), day)
      .mix(rgb(0.62, 0.76, 0.95), cold)
      .mix(rgb(0.1, 0.17, 0.3), night),
    skylight: rgb(0.6, 0.56, 0.85)
      .mix(rgb(0.5, 0.65, 0.8), cold)
      .mix(rgb(0.7, 0.95, 1), day)
      .mix(rgb(0.24, 0.3, 0.46), night),
  }
}

// Where a place is in the window, from (0, 0) to (1, 1).
pub fn Scene.uv(self, at: Vec2) -> Vec2 { (at - @view.top_left) / @view.size }

// How much of a pixel a shape covers, given how far inside its edge the pixel is.
pub fn Scene.coverage(self, inside: F32) -> F32 { smoothstep(-@pixel * 0.7, @pixel * 0.7, inside) }

// A thin line is the same share of any window, however far the view is zoomed.
pub fn Scene.line_width(self) -> F32 { max(@view.size.y / 850, @pixel * 0.8) }

// The northern lights, as they fall on the ice.
pub fn Scene.aurora(self, at: Vec2) -> Rgb {
  if @night == 0 { return black }
  fold = at.y * 0.035 + at.x * 0.012 + noise(vec2(at.x * 0.018 - @time * 0.06, @time * 0.04)) * 2.6
  band = sin(fold * 1.7 + @time * 0.07)
  rays = 0.55 + 0.45 * noise(vec2(at.x * 0.16 + at.y * 0.07 + @time * 0.5, fold * 0.6))
  (
    rgb(0.02, 0.8, 0.55) * smoothstep(0.45, 1, band).powi(2)
      + rgb(0.2, 0.08, 0.7) * smoothstep(0.5, 0, (band - 0.35).abs()) * 0.5
  ) * (rays * @night)
}

// Noise at three scales. Rotating by a long vector also scales, and hides the noise's grid.
pub fn rough(at: Vec2) -> F32 {
  noise(at) * 0.57
    + noise(at.rotate(vec2(1.7, 1.3))) * 0.28
    + noise(at.rotate(vec2(-2.6, 3.9))) * 0.15
}
