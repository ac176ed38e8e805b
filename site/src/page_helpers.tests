// How a test opens the page with a GPU, passes time, presses the ice and reads what shows.
//
// The GPU here is software, and a frame takes time for each of its pixels even when it isn't drawn.
// So nothing is drawn until `redraw`, and `skip` shrinks the window. A plain `wait` leaves the
// window alone, for when it matters what lies under the pointer or a finger.
//
// A `place` is in meters in the sound, and a `pixel` is in the window.
import shading { Camera2d, Vec2, vec2 }
import test_tabs { BoundingBox, BrowserTab, TestColor, becomes_true, css, open_blank_tab, wait }
import ./life/migration { Mode }
import ./picture/camera { Camera }
import ./world { World }

// A window. One whose `pixel_ratio` is `coarse` has the same layout, and a blurry but quick
// picture.
pub data Pane { width: Int, height: Int, pixel_ratio: F64 = 1.0 }

const coarse = 0.25

pub data Game { tab: BrowserTab, pane: Pane, frame_rate: Int }

// ## Opening

pub fn Game.open(
  address: Str,
  pane: Pane,
  frame_rate: Int = 10,
  has_touch_screen: Bool = false,
) -> Game {
  tab = open_blank_tab()
  tab.add_gpu()
  if has_touch_screen { tab.add_touch_screen() }
  tab.set_frame_rate(frame_rate)
  tab.set_gpu_drawing(false)
  game = Game { tab, pane, frame_rate }
  game.show_in(pane)
  tab.visit(address)
  game
}

// For tests that read the picture. It's seed 1, a second after it opened, in a window that shows
// all that the camera can, at three pixels to the meter.
pub fn Game.for_picture(mode: Mode = :season) -> Game {
  address = if mode == :season { "/?seed=1" } else { "/?seed=1&endless" }
  game = Game.open(address, Pane { width: 756, height: 564 })
  game.skip(1s)
  game
}

// For tests that read words and layout. Its frames are few and coarse, so whole seasons can pass.
pub fn Game.for_words(address: Str, has_touch_screen: Bool = false) -> Game {
  pane = Pane { width: 768, height: 576, pixel_ratio: coarse }
  game = Game.open(address, pane, frame_rate: 4, has_touch_screen: has_touch_screen)
  expect becomes_true(2s, () => game.tab.count(css(".pod")) == 3)
  game
}

pub fn Game.resize(edit self, width: Int, height: Int) {
  @pane = Pane { ..@pane, width, height }
  @show_in(@pane)
}

fn Game.show_in(self, pane: Pane) {
  @tab.resize(pane.width, pane.height, pixel_ratio: pane.pixel_ratio)
}

// ## Time

pub fn Game.set_frame_rate(edit self, frame_rate: Int) {
  @frame_rate = frame_rate
  @tab.set_frame_rate(frame_rate)
}

pub fn Game.skip(self, time: Duration) {
  @show_in(@pane.shrunk())
  wait(time)
  @show_in(@pane)
}

// The least window whose picture has just the same shape, so that a press lands in the same place
// whichever the page thinks that it has. The browser has none under 100 pixels a side.
fn Pane.shrunk(self) -> Pane {
  (common, grain) = (@width.gcd(@height), if @pixel_ratio == coarse { 4 } else { 1 })
  (width, height) = (@width / common * grain, @height / common * grain)
  times = Int(100).ceil_div(min(width, height))
  Pane { ..self, width: width * times, height: height * times }
}

// This takes two frames of the page's time.
pub fn Game.redraw(self) {
  @tab.set_gpu_drawing(true)
  wait(2s / @frame_rate)
  @tab.set_gpu_drawing(false)
}

// The same world as the page's, which says where to look for what moves.
pub fn twin_after(time: Duration, seed: Int = 1, mode: Mode = :season) -> World {
  var world = World(seed, mode: mode)
  for _ in 0..time.ms() / 100 { world.run(0.1) }
  world
}

// ## Places and pixels, in the whole view

fn Pane.whole_view(self) -> Camera2d {
  var camera = Camera()
  camera.resize(F32(@width) / F32(@height))
  camera.view()
}

// The place has to be in the window.
pub fn Pane.pixel_of(self, place: Vec2) -> Vec2 {
  view = @whole_view()
  pixel = (place - view.top_left) * F32(@width) / view.size.x
  expect 0 <= pixel.x < F32(@width) and 0 <= pixel.y < F32(@height)
  pixel
}

pub fn Pane.place_of(self, pixel: Vec2) -> Vec2 {
  view = @whole_view()
  view.top_left + pixel * (view.size.x / F32(@width))
}

// Those two go by the page's own camera, so this states their figures for itself.
test "the tests' two usual windows show 252 meters across, and just this much down" {
  (pane, top, bottom) = each<(Pane, F32, F32)>(
    (Pane { width: 756, height: 564 }, -22, 166),
    (Pane { width: 768, height: 576 }, -22.5, 166.5),
  )
  corner = vec2(F32(pane.width), F32(pane.height))
  expect (pane.place_of(vec2(0, 0)) - vec2(-6, top)).length() < 0.001
  expect (pane.place_of(corner) - vec2(246, bottom)).length() < 0.001
  expect (pane.pixel_of(vec2(120, 72)) - corner / 2).length() < 0.001
}

// ## Pressing

// Enter pushes wherever the mouse has left the hand.
pub type Device = mouse | finger | second_finger | enter

pub fn Game.land(self, device: Device, pixel: Vec2) {
  (x, y) = (F64(pixel.x), F64(pixel.y))
  if device is :mouse | :enter { @move(device, pixel) }
  match device {
    :mouse => @tab.pointer_down()
    :finger => @tab.finger_down(css("canvas"), x, y)
    :second_finger => @tab.finger_down(css("canvas"), x, y, finger: 2)
    :enter => @tab.key_down("enter")
  }
}

// Moving the mouse fails if something else is over that part of the picture.
pub fn Game.move(self, device: Device, pixel: Vec2) {
  (x, y) = (F64(pixel.x), F64(pixel.y))
  match device {
    :mouse | :enter => @tab.point_at(css("canvas"), x, y)
    :finger => @tab.finger_move(css("canvas"), x, y)
    :second_finger => @tab.finger_move(css("canvas"), x, y, finger: 2)
  }
}

pub fn Game.release(self, device: Device) {
  match device {
    :mouse => @tab.pointer_up()
    :finger => @tab.finger_up()
    :second_finger => @tab.finger_up(finger: 2)
    :enter => @tab.key_up("enter")
  }
}

// No time passes, and the mouse stays where it clicked.
pub fn Game.tap(self, device: Device, pixel: Vec2) {
  @land(device, pixel)
  @release(device)
}

// ## Reading

// The color in the last `redraw`.
pub fn Game.color_at(self, pixel: Vec2) -> TestColor {
  @tab.color_at(css("canvas"), F64(pixel.x), F64(pixel.y))
}

pub fn Game.color_of_place(self, place: Vec2) -> TestColor { @color_at(@pane.pixel_of(place)) }

pub fn is_pool(color: TestColor) -> Bool {
  color.g > 115 and color.g > color.r + 30 and color.g > color.b - 45
}

pub fn Game.clock(self) -> Text { @tab.texts(css(".clock")).join("") }

pub fn Game.tally(self) -> Text { @tab.texts(css(".tally strong")).join("") }

pub fn Game.notices(self) -> Text { @tab.texts(css(".toast")).join("\n") }

// It's a percentage, from the bar that shows once a finger has touched the ice.
pub fn Game.strength(self) -> Int {
  @tab.attribute(css(".strength"), "aria-valuenow")?.to_int() else panic("no strength")
}

pub fn Game.window(self) -> BoundingBox {
  BoundingBox { x: 0.0, y: 0.0, width: F64(@pane.width), height: F64(@pane.height) }
}

pub fn is_inside(box: BoundingBox, outer: BoundingBox) -> Bool {
  outer.x <= box.x
    and box.x + box.width <= outer.x + outer.width
    and outer.y <= box.y
    and box.y + box.height <= outer.y + outer.height
}

// A tab reads a no-break space as a plain one.
pub fn as_read(text: Str) -> Text { text.replace("\u{a0}", " ") }
