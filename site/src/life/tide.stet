// The tide, which runs through the ice as a slow wave. Holes close fast where it presses the floes
// together, and new ones crack open where it draws them apart.
import shading { Vec2, cos, sin, vec2 }
import ../rules/hole { Radius }

// The wave travels this way. Its length is in radians for each meter.
const wave: Vec2 = vec2(0.036, 0.014)
const radians_per_second: F32 = 0.085

fn phase(at: Vec2, seconds: F32) -> F32 { at.dot(wave) + seconds * radians_per_second }

// From -1.0 where the ice is slackest to 1.0 where it's tightest.
pub fn pressure(at: Vec2, seconds: F32) -> F32 { cos(phase(at, seconds)) }

// How far the tide has carried the floe that belongs here.
pub fn drift(at: Vec2, seconds: F32) -> Vec2 { wave * (sin(phase(at, seconds)) * -34) }

// How far ice grows into an unused hole in one tick.
pub fn ice_growth(at: Vec2, seconds: F32) -> Radius {
  claim 4 <= result <= 20

  (12 + pressure(at, seconds) * 8).to_int_clamped(4, 20)
}
