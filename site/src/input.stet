// Collects what the player does between frames, and hands it to the world. Places here run from
// (0, 0) to (1, 1) across the window.
import browser
import shading { Vec2, vec2 }
import extra/gestures { Motion }
import ./grip { Grip }
import ./world { Hand, World }

const key_step: F32 = 0.25

// What the camera is doing. Moving it by hand sets it free.
pub type Watching = everything | pod(id: Int) | free

data Drag { from: Vec2, to: Vec2, scale: F32 }

pub var watching = Watching.everything
pub var has_used_finger = false
var pointers = gestures.Pointers.new()
var grip = Grip.loose
var pointer: Vec2? = none
var taps: List<Vec2> = []
var drags: List<Drag> = []

pub fn watch(subject: Watching) { @watching = subject }

fn in_window(x: F64, y: F64, event: PointerEvent) -> Vec2 {
  vec2(F32(x / max(event.width, 1.0)), F32(y / max(event.height, 1.0)))
}

fn move_camera(motion: Motion, event: PointerEvent) {
  from = in_window(motion.x - motion.dx, motion.y - motion.dy, event)
  @drags.push(Drag { from, to: in_window(motion.x, motion.y, event), scale: F32(motion.scale) })
  @watching = :free
}

pub fn press(event: PointerEvent) {
  @pointers.press(event)
  if event.touch { @has_used_finger = true }
  @pointer = in_window(event.x, event.y, event)
  @grip = if @pointers.count() == 1 and event.button == 0 and not event.shift {
    :landed(if event.touch { :finger } else { :button })
  } else {
    :panning
  }
}

// A finger on a card or a button isn't among the `pointers`, but one on the ice is then not alone.
pub fn press_anywhere(event: PointerEvent) {
  if event.touch and @grip.is_tap() and not is_first_finger(event) { @grip = :loose }
}

fn is_first_finger(event: PointerEvent) -> Bool {
  browser.event_of(event.handle)?.as<browser.PointerEvent>()?.is_primary != false
}

pub fn move(event: PointerEvent) {
  @pointer = in_window(event.x, event.y, event)
  if @pointers.move(event) is some(motion) and @grip == :panning { move_camera(motion, event) }
}

pub fn lift(event: PointerEvent) {
  @pointers.lift(event)
  if @pointers.count() == 0 { complete_press() }
  if event.touch { @pointer = none }
}

pub fn cancel(event: PointerEvent) {
  @pointers.cancel(event)
  withdraw_hand()
}

// The player lets go. A press that was too short to have pushed yet counts as a tap.
fn complete_press() {
  if @grip.is_tap() and @pointer is some(uv) { @taps.push(uv) }
  @grip = :loose
}

// The hand leaves the picture. A press that's under way ends, and doesn't count as a tap.
pub fn withdraw_hand() { (@pointer, @grip) = (none, :loose) }

// The hand leaves, and any fingers that are down or taps that wait for a frame are forgotten.
pub fn forget_presses() {
  withdraw_hand()
  (@pointers, @taps) = (gestures.Pointers.new(), [])
}

pub fn reset_camera() { (@drags, @watching) = ([], :everything) }

pub fn turn_wheel(event: PointerEvent) {
  event.prevent_default()
  move_camera(gestures.wheel(event, always_zooms: true), event)
}

// The keys move the same hand that the pointer does, and zoom about it.
pub fn key_down(event: KeyEvent) {
  hand = @pointer else vec2(0.5, 0.5)
  if event.key == "Enter" and not event.repeat and @grip == :loose {
    (@pointer, @grip) = (hand, :landed(:button))
  }

  motion = gestures.key(event, 1.0, 1.0) else return
  event.prevent_default()
  moved = hand - vec2(F32(motion.dx), F32(motion.dy)) * key_step
  inside = moved.max(vec2(0.02, 0.02)).min(vec2(0.98, 0.98))
  @pointer = inside
  if motion.scale != 1.0 or moved != inside {
    @drags.push(Drag { from: moved, to: inside, scale: F32(motion.scale) })
    @watching = :free
  }
}

pub fn key_up(event: KeyEvent) {
  if event.key == "Enter" { complete_press() }
}

pub fn apply(edit world: World, seconds: F32) {
  aim_camera(edit world, seconds)
  @grip = @grip.after_frame(seconds)
  is_pushing = @grip.is_pushing()
  for uv in replace(edit @taps, []) { world.press(world.camera.place_at(uv)) }
  world.point(@pointer.map(uv => Hand { at: world.camera.place_at(uv), is_pushing }))
}

fn aim_camera(edit world: World, seconds: F32) {
  for drag in replace(edit @drags, []) { world.camera.drag(drag.from, drag.to, drag.scale) }
  match @watching {
    :everything => world.camera.pull_back(seconds)
    :pod(id) => match world.place_of_pod(id) {
      some(place) => world.camera.close_in_on(place + vec2(14, 3), seconds)
      none => @watching = :everything
    }
    :free => {}
  }
}
