// The ghostly track that each dive leaves under the ice.
import shading { Quad, Rgb, Rgba, Vec2, exp, noise, saturate, smoothstep }
import ../rules/sound { Sound }
import ./bodies { Body }
import ./hues
import ./scene { Scene }

const lifetime: F32 = 75
const dash_length: F32 = 1.4

// A short straight piece of a track. `born` is the time at which it was swum.
pub data Dash { from: Vec2, to: Vec2, born: F32, color: Rgb }

// `ends` has the place where each swimming whale's track has got to.
pub type Tracks { pub readonly dashes: List<Dash> = [], ends: Map<Int, Vec2> = Map() }

pub fn Tracks.new() -> Tracks { Tracks {} }

pub fn Tracks.follow(edit self, bodies: [Body], sound: Sound, time: F32) {
  @ends.retain((id, _) => sound.whale(id)?.is_swimming() == true)
  for body in bodies {
    if sound.whale(body.id)?.is_swimming() != true { continue }
    edit end = @ends.get_or_insert(body.id, body.at)
    if (body.at - end).length() < dash_length { continue }
    @dashes.push(Dash { from: end, to: body.at, born: time, color: hues.of_pod(body.pod).light() })
    end = body.at
  }

  @dashes.remove_range(0, @dashes.partition_point(dash => time - dash.born > lifetime))
}

// A track spreads as it fades.
fn Dash.width(self, time: F32) -> F32 { 0.16 + (time - @born) * 0.004 }

pub fn Dash.quad(self, scene: Scene) -> Quad {
  Quad.stroke(@from, @to, @width(scene.time) * 2 + 1.3)
}

// Dashes overlap at their ends, so draw them with the blend :max.
pub fn Dash.color_at(self, at: Vec2, scene: Scene) -> Rgba {
  span = @to - @from
  distance = (at - @from - span * saturate((at - @from).dot(span) / span.length_squared())).length()
  (age, width) = (scene.time - @born, @width(scene.time))
  thread = exp(-(distance / width).powi(2)) * (0.35 + noise(at * 0.5 + scene.time * 0.3) * 1.1)
  mist = smoothstep(width * 2 + 1.3, 0, distance).powi(2) * 0.13
  strength = (exp(-age / 6) * 0.9 + 0.85 * (1 - age / lifetime).powi(2)) * smoothstep(0, 0.6, age)
  (@color * ((thread + mist) * strength)).with_alpha(0)
}
