// What the page's tests share.
import test_tabs { BrowserTab, TestColor, wait }
import ./world { World }

pub fn redraw(tab: BrowserTab) {
  tab.set_gpu_drawing(true)
  wait(200ms)
}

pub fn is_pool(color: TestColor) -> Bool {
  color.g > 115 and color.g > color.r + 30 and color.g > color.b - 45
}

// The same world as the page's, which says where to look for what moves.
pub fn twin_after(time: Duration, seed: Int = 1) -> World {
  var world = World(seed)
  for _ in 0..time.ms() / 100 { world.run(0.1) }
  world
}
