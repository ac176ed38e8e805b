// The rules count whole centimeters and ticks. Steering and drawing use meters and seconds.
import shading { Vec2, vec2 }
import ../rules/chart { Point }

// The water that whales and holes keep to, clear of both shores. The ice ends at its east side.
pub const channel_start: Vec2 = vec2(6, 17)
pub const channel_end: Vec2 = vec2(207, 118)

pub fn of(point: Point) -> Vec2 { vec2(F32(point.x), F32(point.y)) / 100 }

pub fn to_point(at: Vec2) -> Point {
  Point.nearest(
    (at.x * 100).round().to_int_clamped(0, chart.width),
    (at.y * 100).round().to_int_clamped(0, chart.height),
  )
}

pub fn in_channel(at: Vec2) -> Vec2 { at.max(channel_start).min(channel_end) }

pub fn seconds(ticks: Int) -> F32 { F32(ticks) / F32(chart.ticks_per_second) }
