// Which part of the sound the window shows.
import shading { Camera2d, Vec2, vec2 }

// The most that can be seen, which has some shore to the north and south, and some sea to the east.
const bounds_start: Vec2 = vec2(-6, -22)
const bounds_size: Vec2 = vec2(252, 188)

// `zoom` is 1.0 when the view is as large as the bounds allow. `aspect` is its width over its
// height.
pub type Camera { center: Vec2 = vec2(120, 71), zoom: F32 = 1, aspect: F32 = 1.6 }

pub fn Camera.new() -> Camera { Camera {} }

pub fn Camera.resize(edit self, aspect: F32) { @aspect = aspect }

pub fn Camera.view(self) -> Camera2d {
  width = min(bounds_size.x, bounds_size.y * @aspect) / @zoom
  size = vec2(width, width / @aspect)
  Camera2d {
    top_left: (@center - size / 2).min(bounds_start + bounds_size - size).max(bounds_start),
    size,
  }
}

// The place that's shown at a point in the window, which runs from (0, 0) to (1, 1).
pub fn Camera.place_at(self, uv: Vec2) -> Vec2 { @view().top_left + @view().size * uv }
