// What the page's tests share.
import test_tabs { BrowserTab, TestColor, open_blank_tab, wait }
import ./life/migration { Mode }
import ./world { World }

// This window shows all that the camera can, from (-6, -22), at three pixels to the meter.
pub fn open_sound(mode: Mode = :season) -> BrowserTab {
  tab = open_blank_tab()
  tab.add_gpu()
  tab.set_frame_rate(10)
  tab.set_gpu_drawing(false)
  tab.resize(189, 141)
  tab.visit(if mode == :season { "/?seed=1" } else { "/?seed=1&endless" })
  skip(tab, 1s)
  tab
}

// Frames are slow in software, so time passes in a tiny window of the same shape, with no drawing.
pub fn skip(tab: BrowserTab, time: Duration) {
  tab.set_gpu_drawing(false)
  tab.resize(189, 141)
  wait(time)
  tab.resize(756, 564)
}

pub fn redraw(tab: BrowserTab) {
  tab.set_gpu_drawing(true)
  wait(200ms)
}

// A tab reads a no-break space as a plain one.
pub fn as_read(text: Str) -> Text { text.replace("\u{a0}", " ") }

pub fn is_pool(color: TestColor) -> Bool {
  color.g > 115 and color.g > color.r + 30 and color.g > color.b - 45
}

// The same world as the page's, which says where to look for what moves.
pub fn twin_after(time: Duration, seed: Int = 1, mode: Mode = :season) -> World {
  var world = World(seed, mode: mode)
  for _ in 0..time.ms() / 100 { world.run(0.1) }
  world
}
