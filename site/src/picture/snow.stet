// Blowing snow. A flake has no state, since its number and the time say where it is.
import shading { Quad, Rgba, Vec2, fract, random, rgb, sin, smoothstep, vec2 }
import ./scene { Scene }

pub const flakes = List.filled_by(260, k => u32(k))

// Flakes are placed in the window and not in the sound, so they're between the viewer and the ice.
pub fn quad(flake: u32, scene: Scene) -> Quad {
  nearness = random(flake).powi(3)
  start = vec2(random(flake +% 1000), random(flake +% 2000))
  flutter = vec2(0, sin(scene.time * 0.9 + F32(flake)) * 0.008)
  uv = start + vec2(0.024, -0.012) * (scene.time * (0.6 + nearness * 2)) + flutter
  at = scene.view.top_left + scene.view.size * uv.map(fract)
  Quad.square(at, (scene.view.size.x + scene.view.size.y) * (0.0005 + nearness * 0.0008))
}

pub fn color_at(uv: Vec2, scene: Scene) -> Rgba {
  flurry = 0.3 + sin(scene.time * 0.06) * 0.2
  (rgb(0.3, 0.4, 0.6) + scene.sunlight).with_alpha(
    smoothstep(0.5, 0.1, (uv - 0.5).length()) * flurry
  )
}
