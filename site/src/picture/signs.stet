// Thin arcs, laid over the ice, that show what the whales know and what they can do.
import math { pi }
import shading { Quad, Rgb, Rgba, Vec2, cos, direction, rgb, smoothstep }
import ../life/meters
import ../life/migration { Migration }
import ../life/strength
import ../rules/hole { News }
import ../rules/sound { Sound }
import ../rules/whale { full_lungs, reserve }
import ./bodies { Body }
import ./effects { call_gold }
import ./hues
import ./scene { Scene }

// An arc is centered on the angle `facing`, and covers `share` of its circle. `dots` is how many
// it would have all the way round, or zero for a solid line. Its `weight` is in line widths.
pub data Arc {
  at: Vec2,
  radius: F32,
  color: Rgb,
  share: F32 = 1,
  facing: F32 = 0,
  dots: F32 = 0,
  weight: F32 = 1.2,
}

const pale = rgb(0.9, 1.2, 1.4)
const amber = rgb(2, 0.55, 0.12)
const up: F32 = -1.5708

pub fn all(migration: Migration, bodies: [Body]) -> List<Arc> {
  ranges(migration) + rumors(migration.sound) + gauges(migration, bodies)
}

// How far each waiting pod's calf could swim.
fn ranges(migration: Migration) -> List<Arc> {
  migration.pods.filter(pod => pod.plan is :searching | :gathering(_)).map(pod => Arc {
    at: meters.of(pod.home()),
    radius: F32(pod.range()) / 100,
    color: hues.of_pod(pod.id).light() * 0.65,
    share: 0.42,
    dots: 110,
    weight: 2.2,
  })
}

// Each empty hole that the whales have heard of, at the size that they believe it to be.
fn rumors(sound: Sound) -> List<Arc> {
  var arcs = List<Arc>()
  for at, hole in sound.holes {
    is_empty = hole.kind == :gap and not whale.is_any_at(sound.whales, at)
    if is_empty and hole.news is some(news) { arcs.push(rumor(meters.of(at), news)) }
  }

  arcs
}

fn rumor(at: Vec2, news: News) -> Arc {
  radius = F32(news.radius) / 1000 * 1.3 + 2
  if news.is_fresh() { return Arc { at, radius, color: call_gold * 0.8 } }
  Arc {
    at,
    radius,
    color: call_gold * (0.6 * (1 - F32(news.age) / F32(hole.memory_ticks))),
    dots: 18,
    weight: 1.6,
  }
}

// A scout that's out wears its air as a ring, and the part that's needed to get back is amber.
fn gauges(migration: Migration, bodies: [Body]) -> List<Arc> {
  var arcs = List<Arc>()
  for body in bodies {
    whale = migration.sound.whale(body.id) else continue
    if whale.is_swimming() and migration.pods.any(pod => pod.is_scouting(whale.id)) {
      needed = whale.effort * whale.way.strokes_left
      arcs.push(
        gauge(body.at, 4.2, whale.air - reserve - needed, needed, full_lungs - reserve, pale * 0.6)
      )
      arcs.push(gauge(body.at, 4.2, needed, 0, full_lungs - reserve, amber))
    }
  }

  arcs
}

// An arc for `amount` out of `whole`, which runs clockwise from the top, after `skipped` of it.
fn gauge(at: Vec2, radius: F32, amount: Int, skipped: Int, whole: Int, color: Rgb) -> Arc {
  (share, start) = (F32(amount) / F32(whole), F32(skipped) / F32(whole))
  Arc { at, radius, color, share, facing: up + (start * 2 + share) * pi, weight: 1.6 }
}

// The player's hand wears its strength in the same way.
pub fn hand(at: Vec2, is_pushing: Bool, migration: Migration, scene: Scene) -> List<Arc> {
  radius = scene.view.size.y * (if is_pushing { 0.03 } else { 0.02 })
  color = if migration.can_open_hole() { pale } else { amber }
  [
    Arc { at, radius, color: pale * 0.15 },
    Arc { ..gauge(at, radius, migration.strength.left, 0, strength.full, color), weight: 2.5 },
  ]
}

pub fn Arc.quad(self, scene: Scene) -> Quad { Quad.square(@at, @radius + scene.line_width() * 3) }

pub fn Arc.color_at(self, at: Vec2, scene: Scene) -> Rgba? {
  offset = (at - @at).rotate(direction(-@facing))
  (off_line, half_width) = ((offset.length() - @radius).abs(), scene.line_width() * @weight / 2)
  angle = offset.y.atan2(offset.x)
  if off_line > half_width + scene.pixel or angle.abs() > @share * pi { return none }

  // It's brighter in the deep cold, to stand out from the rime.
  (@color * (1 + scene.cold * 0.25)).with_alpha(
    scene.coverage(half_width - off_line) * smoothstep(0.2, 0.7, cos(angle * @dots))
  )
}
