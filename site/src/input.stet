// Collects what the player does between frames, and hands it to the world.
import shading { Vec2, vec2 }
import ./world { Hand, World }

// These places run from (0, 0) to (1, 1) across the window.
var pointer: Vec2? = none
var tap: Vec2? = none
var is_pushing = false

fn place_of(event: PointerEvent) -> Vec2 {
  vec2(F32(event.x / max(event.width, 1.0)), F32(event.y / max(event.height, 1.0)))
}

pub fn press(event: PointerEvent) {
  (@pointer, @tap, @is_pushing) = (place_of(event), place_of(event), true)
}

pub fn move(event: PointerEvent) { @pointer = place_of(event) }

pub fn lift(event: PointerEvent) { (@pointer, @is_pushing) = (place_of(event), false) }

pub fn leave() { (@pointer, @is_pushing) = (none, false) }

pub fn apply(edit world: World) {
  if @tap.take() is some(uv) { world.tap_at(world.camera.place_at(uv)) }
  world.point(@pointer.map(uv => Hand { at: world.camera.place_at(uv), is_pushing: @is_pushing }))
}
