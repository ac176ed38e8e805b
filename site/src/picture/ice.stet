// How a floe looks: clear blue ice, with a frosted rim, old fractures and drifts of snow. In the
// deep cold it turns to steel, and rime grows in from its edges.
import shading {
  Rgb, Rgba, Vec2, direction, exp, floor, fract, noise, rgb, saturate, smoothstep, vec2,
}
import ../life/tide
import ./floes { Floe }
import ./pools { Opening }
import ./scene { Scene, rough }
import ./water { pool_light }

const clear_ice = rgb(0.002, 0.018, 0.085)
const cloudy_ice = rgb(0.014, 0.1, 0.3)
const clear_steel = rgb(0.005, 0.016, 0.045)
const cloudy_steel = rgb(0.04, 0.08, 0.17)
const frost = rgb(0.25, 0.55, 0.95)
const rime = rgb(0.6, 0.76, 1)
const snow = rgb(0.4, 0.6, 0.95)

const clarity: F32 = 0.6

// Each floe bends the light a little differently, so a whale seems to break where it passes a
// crack.
pub fn refraction(floe: Floe) -> Vec2 { direction(floe.grain * 90) * 0.14 }

// `below` is the light from under the ice. Outside its edge, a floe casts a shadow on any that it
// has ridden up over.
pub fn color_at(floe: Floe, at: Vec2, opening: Opening, below: Rgb, scene: Scene) -> Rgba? {
  offset = (at - floe.at).rotate(direction(-floe.angle))
  if floe.outline.depth(offset) < floe.worn - 1.5 { return none }

  // This is where the bit of ice lay before the sheet broke, so that patterns move with the floe.
  on_sheet = floe.outline.center + offset
  jag = (vec2(noise(on_sheet * 0.35), noise(on_sheet * 0.35 + 31)) + noise(on_sheet * 1.5) * 0.25)
    - 0.625
  from_edge = floe.outline.depth(offset + jag) - floe.worn

  // Whatever would still lie over the middle of a hole has broken off.
  inside = min(from_edge, jag.x - opening.cleared)
  if inside < -0.7 { return none }

  sunward =
    saturate((from_edge + floe.worn - floe.outline.depth(offset + jag + scene.sun * 0.5)) * 2)
  color = surface(floe, on_sheet, inside, opening, scene)
    + rim(inside, sunward, at, opening, scene)
    + below * clarity
  coverage = scene.coverage(inside)
  (color * coverage).with_alpha(max(coverage, smoothstep(-0.7, 0, inside) * 0.3))
}

fn surface(floe: Floe, on_sheet: Vec2, inside: F32, opening: Opening, scene: Scene) -> Rgb {
  mottle = rough(on_sheet * 0.09)
  cloud = saturate(mottle * 1.3 - 0.6 + floe.grain * 0.35 + exp(-inside * 0.7) * 0.25)
  body = clear_ice.mix(cloudy_ice, cloud).mix(clear_steel.mix(cloudy_steel, cloud), scene.cold)
    + frost * flaws(on_sheet + floe.grain * 90)
    + rime * rime_cover(on_sheet, inside, scene)
  aurora = scene.aurora(on_sheet)
  bare = body * scene.skylight
    + aurora * (0.03 + cloud * 0.08)
    + pool_light * (opening.glow.powi(2) * (0.2 + cloud * 0.4))
  drift = snow * (scene.skylight * 0.55 + scene.sunlight * 0.4 + aurora * 0.5)
    + pool_light * (opening.glow * 0.4)
  bare.mix(drift, snow_cover(on_sheet, mottle, floe.worn))
}

// It keeps to the edges, so that the whales and the arcs still have dark ice to show against.
fn rime_cover(at: Vec2, inside: F32, scene: Scene) -> F32 {
  if scene.cold == 0 { return 0 }
  feathers = noise(at.rotate(vec2(1.9, 1.1))).powi(2)
  smoothstep(0.4 + feathers * 2.6, 0, inside) * ((0.08 + scene.night * 0.08) * scene.cold)
}

// Hairline cracks and trapped bubbles.
fn flaws(at: Vec2) -> F32 {
  (patch, grain) = (noise(at * 0.25), noise(at.rotate(vec2(2.2, 1.5))))
  line = (noise(at * 0.11) + patch * 0.2 + grain * 0.012 - 0.6).abs()
  smoothstep(0.008, 0, line) * patch * 0.13
    + smoothstep(0.08, 0, line) * grain * 0.03
    + bubble(at) * smoothstep(0.55, 0.85, patch) * 0.2
}

// Each square of ice has one bubble somewhere in it, and most are too small to see.
fn bubble(at: Vec2) -> F32 {
  square = at * 1.6
  luck = noise(square.map(floor))
  center = vec2(fract(luck * 37), fract(luck * 91)) * 0.5 + 0.25
  smoothstep(0.04, -0.04, (square.map(fract) - center).length() - luck.powi(3) * 0.26 + 0.05)
}

// The wind combs snow into streaks. It lies deepest by the shores, and on the floes at sea.
fn snow_cover(at: Vec2, mottle: F32, worn: F32) -> F32 {
  streaks = rough(at.rotate(direction(0.35)) * vec2(0.08, 0.4)) * 0.65 + mottle * 0.3
  shelter = smoothstep(42, 72, (at.y - 67.5).abs()) * 0.26 + min(worn, 2) * 0.16
  smoothstep(0.54, 0.95, streaks + shelter).powi(2) * 0.85
}

// Edges catch the sun, and are ground white where the tide presses them together.
fn rim(inside: F32, sunward: F32, at: Vec2, opening: Opening, scene: Scene) -> Rgb {
  crush = 1 + tide.pressure(at, scene.time) * 0.7
  light = frost * scene.skylight * (0.12 * crush)
    + scene.sunlight * (sunward.powi(2) * 0.16)
    + rgb(0.6, 1.2, 1.3) * opening.glow.powi(2)
  light * exp(-max(inside, 0) * 3.4)
}
