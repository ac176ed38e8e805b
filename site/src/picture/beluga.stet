// How a beluga looks from above: a round melon, paddle flippers, no fin, and notched flukes.
import shading { Quad, Rgba, Vec2, direction, mix, rgb, saturate, sin, smoothstep, sqrt, vec2 }
import ./bodies { Body }
import ./scene { Scene }

const adult_skin = rgb(1.55, 1.65, 1.65)
const calf_skin = rgb(0.2, 0.27, 0.42)

pub fn quad(body: Body) -> Quad {
  Quad.rectangle(body.at, vec2(1.25, 0.85) * body.length, body.heading)
}

// The place on a straight whale of length 1.0, whose nose is at x = 0.5.
fn straightened(body: Body, at: Vec2) -> Vec2 {
  local = (at - body.at).rotate(direction(-body.heading)) / body.length
  behind = local.x - 0.12
  sway = sin(body.beat - 1 + local.x * 5) * min(behind, 0) * 0.035
  vec2(local.x, local.y - body.bend * 0.17 * behind * behind - sway)
}

fn girth(x: F32) -> F32 {
  trunk = mix(0.02, 0.118, smoothstep(-0.46, 0.06, x))
  trunk - smoothstep(0.14, 0.4, x) * 0.036
}

// Each of these gives how far inside a part the place is.
fn trunk(at: Vec2) -> F32 {
  spine = vec2(at.x.clamp(-0.42, 0.42), 0)
  girth(spine.x) - (at - spine).length()
}

fn oval(at: Vec2, center: Vec2, angle: F32, radii: Vec2) -> F32 {
  (1 - ((at - center).rotate(direction(-angle)) / radii).length()) * radii.y
}

// The flukes beat up and down, so from above they seem to shorten and lengthen.
fn fins(at: Vec2, beat: F32) -> F32 {
  mirrored = vec2(at.x, at.y.abs())
  flipper = oval(mirrored, vec2(0.17, 0.13), 2.3 + sin(beat * 0.5) * 0.2, vec2(0.085, 0.038))
  fluke = oval(
    mirrored,
    vec2(-0.44 - mirrored.y * mirrored.y * 2.6, 0.05),
    1.85,
    vec2(0.085, 0.046 + sin(beat) * 0.009),
  )
  max(flipper, fluke)
}

// The color is premultiplied. A dark halo sets a white whale off against a bright pool.
pub fn color_at(body: Body, at: Vec2, scene: Scene) -> Rgba? {
  local = straightened(body, at)
  inside = max(trunk(local), fins(local, body.beat)) * body.length
  if inside < -0.5 { return none }

  height = sqrt(saturate(trunk(local) / girth(local.x)))
  sunward =
    saturate(0.5 + (local.y / 0.12) * scene.sun.dot(direction(body.heading).perpendicular()) * 0.5)
  blowhole = smoothstep(0.02, 0.008, ((local - vec2(0.345, 0)) * vec2(1.5, 1)).length())
  neck = smoothstep(0.03, 0, (local.x - 0.31 - local.y * local.y * 4).abs())
  shade = rgb(0.3, 0.45, 0.62).mix(rgb(0.85, 0.88, 0.9) + scene.sunlight * (sunward * 0.5), height)
  skin = adult_skin.mix(calf_skin, body.youth) * shade * (1 - blowhole * 0.7 - neck * 0.12)

  coverage = scene.coverage(inside)
  (skin * coverage).with_alpha(max(coverage, smoothstep(-0.5, 0.1, inside) * 0.4))
}
