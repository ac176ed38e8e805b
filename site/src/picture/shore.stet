// The snowy headlands to the north and south of the sound.
import shading { Quad, Rgba, Vec2, direction, noise, rgb, saturate, smoothstep, vec2 }
import ./scene { Scene, rough }

// A shore's land all lies beyond the line y = `start`. `way` is -1.0 for north, or 1.0 for south.
pub data Shore { start: F32, way: F32 }

pub const both = [Shore { start: 19, way: -1 }, Shore { start: 121, way: 1 }]

// The land goes on as far as the view does.
pub fn Shore.quad(self, scene: Scene) -> Quad {
  middle = scene.view.top_left + scene.view.size / 2
  depth = (middle.y - @start).abs() + scene.view.size.y / 2
  Quad.rectangle(vec2(middle.x, @start + @way * depth / 2), vec2(scene.view.size.x, depth), 0)
}

// How far inland a place is. The land falls away at the sound's mouth, and beyond that it opens out
// faster than the whales that leave do.
fn inland(at: Vec2) -> F32 {
  mouth = smoothstep(190, 250, at.x) * 12 + max(at.x - 246, 0) * 0.25
  (at.y - 67.5).abs() - 74 + rough(at * 0.035) * 15 - mouth
}

// The same wind that streaks the floes has carved the snow into long ridges.
fn height(at: Vec2) -> F32 {
  along_wind = at.rotate(direction(0.35))
  noise(at * 0.06) * 9 + rough(along_wind * vec2(0.07, 0.3)) * 1.5
}

// The color is premultiplied, and takes in the land's shadow on the ice.
pub fn color_at(at: Vec2, scene: Scene) -> Rgba? {
  crags = rough(at * 0.5)
  inside = inland(at) + crags * 1.6 - 0.4
  if inside < -3 { return none }

  sunward = saturate(0.45 + (height(at) - height(at + scene.sun * 0.3)) * 2.2)
  snow = scene.skylight * rgb(0.07, 0.16, 0.36)
    + scene.sunlight * rgb(0.42, 0.5, 0.62) * sunward.powi(2)
    + scene.aurora(at) * (sunward * 0.22)
  rock = rgb(0.008, 0.018, 0.05).mix(snow * 0.35, smoothstep(0.4, 0.8, noise(at * 1.7)) * sunward)
  bareness = smoothstep(5, 0, inside) * 0.45 + noise(at * 0.09) * 0.3 + crags * 0.5
  coverage = scene.coverage(inside)
  (snow.mix(rock, smoothstep(0.64, 0.7, bareness)) * coverage).with_alpha(
    max(coverage, smoothstep(-3, 0, inside) * 0.5)
  )
}
