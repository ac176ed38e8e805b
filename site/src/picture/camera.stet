// Which part of the sound the window shows. A `uv` is a point in the window, from (0, 0) to (1, 1).
import shading { Camera2d, Vec2, clamp, mix, saturate, vec2 }

// The whole view is at least this large. That takes in the inlet, the sea, and any hole between.
const sound_size: Vec2 = vec2(252, 135)

// Any window can pan over this, which has some shore to the north and south.
const bounds_start: Vec2 = vec2(-6, -22)
const bounds_size: Vec2 = vec2(252, 188)

const home: Vec2 = vec2(120, 71)
const narrowest_view: F32 = 48
const following_view: F32 = 110

// `zoom` is 1.0 when the view is just large enough for the sound. `aspect` is width over height.
pub type Camera { center: Vec2 = home, zoom: F32 = 1, aspect: F32 = 1.6 }

pub fn Camera.new() -> Camera { Camera {} }

// A view that's zoomed right out is whole in its new window, wherever it was panned to in the old.
pub fn Camera.resize(edit self, aspect: F32) {
  if aspect != @aspect and @zoom == 1 { @center = home }
  @aspect = aspect
}

fn Camera.widest_view(self) -> F32 { max(sound_size.x, sound_size.y * @aspect) }

// The most that can be seen. It grows to hold the whole view, with more land to the north and south
// or more sea to the east. It never grows westward, where the floes end and new pods appear.
fn Camera.bounds(self) -> Camera2d {
  size = bounds_size.max(vec2(1, 1 / @aspect) * @widest_view())
  Camera2d { top_left: bounds_start - vec2(0, (size.y - bounds_size.y) / 2), size }
}

pub fn Camera.east_edge(self) -> F32 { bounds_start.x + @bounds().size.x }

pub fn Camera.view(self) -> Camera2d {
  size = vec2(1, 1 / @aspect) * (@widest_view() / @zoom)
  bounds = @bounds()
  top_left = (@center - size / 2).min(bounds.top_left + bounds.size - size).max(bounds.top_left)
  Camera2d { top_left, size }
}

pub fn Camera.place_at(self, uv: Vec2) -> Vec2 { @view().top_left + @view().size * uv }

// What was at `from` in the window moves to `to`, and everything grows about it by `scale`.
pub fn Camera.drag(edit self, from: Vec2, to: Vec2, scale: F32) {
  (held, wanted) = (@place_at(from), @zoom * scale)
  @zoom = clamp(wanted, 1, @widest_view() / narrowest_view)
  @center = held + @view().size * (vec2(0.5, 0.5) - to)

  // A view that was panned toward one shore can hide the other, so zooming out past the limit
  // slides it home. A tenth too far is enough, and the wobble of a two-finger pan does little.
  if wanted < 1 { @center = @center.mix(home, saturate((1 - wanted) * 10)) }
}

// An upright window closes in farther, or it would be mostly land.
pub fn Camera.close_in_on(edit self, place: Vec2, seconds: F32) {
  @glide(place, @widest_view() / min(following_view, bounds_size.y * @aspect), seconds)
}

pub fn Camera.pull_back(edit self, seconds: F32) { @glide(home, 1, seconds) }

fn Camera.glide(edit self, center: Vec2, zoom: F32, seconds: F32) {
  @center = @place_at(vec2(0.5, 0.5)).mix(center, saturate(seconds * 2))
  @zoom = mix(@zoom, zoom, saturate(seconds * 2))
}
