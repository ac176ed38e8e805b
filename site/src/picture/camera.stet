// Which part of the sound the window shows. A `uv` is a point in the window, from (0, 0) to (1, 1).
import shading { Camera2d, Vec2, clamp, mix, saturate, vec2 }

// The most that can be seen, which has some shore to the north and south, and some sea to the east.
const bounds_start: Vec2 = vec2(-6, -22)
const bounds_size: Vec2 = vec2(252, 188)

const home: Vec2 = vec2(120, 71)
const narrowest_view: F32 = 48
const following_view: F32 = 110

// `zoom` is 1.0 when the view is as large as the bounds allow. `aspect` is width over height.
pub type Camera { center: Vec2 = home, zoom: F32 = 1, aspect: F32 = 1.6 }

pub fn Camera.new() -> Camera { Camera {} }

pub fn Camera.resize(edit self, aspect: F32) { @aspect = aspect }

fn Camera.widest_view(self) -> F32 { min(bounds_size.x, bounds_size.y * @aspect) }

pub fn Camera.view(self) -> Camera2d {
  size = vec2(1, 1 / @aspect) * (@widest_view() / @zoom)
  top_left = (@center - size / 2).min(bounds_start + bounds_size - size).max(bounds_start)
  Camera2d { top_left, size }
}

pub fn Camera.place_at(self, uv: Vec2) -> Vec2 { @view().top_left + @view().size * uv }

// What was at `from` in the window moves to `to`, and everything grows about it by `scale`.
pub fn Camera.drag(edit self, from: Vec2, to: Vec2, scale: F32) {
  held = @place_at(from)
  @zoom = clamp(@zoom * scale, 1, max(@widest_view() / narrowest_view, 1))
  @center = held + @view().size * (vec2(0.5, 0.5) - to)
}

pub fn Camera.close_in_on(edit self, place: Vec2, seconds: F32) {
  @glide(place, max(@widest_view() / following_view, 1), seconds)
}

pub fn Camera.pull_back(edit self, seconds: F32) { @glide(home, 1, seconds) }

fn Camera.glide(edit self, center: Vec2, zoom: F32, seconds: F32) {
  @center = @place_at(vec2(0.5, 0.5)).mix(center, saturate(seconds * 2))
  @zoom = mix(@zoom, zoom, saturate(seconds * 2))
}
