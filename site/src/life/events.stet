// Moments that the picture and the page may want to show.
import ../rules/chart { Point }

pub type Warning = deep_cold_soon | deep_cold_now | freeze_up_soon

pub type Event =
  | called(from: Point)
  | cracked(at: Point)
  | broke_through(at: Point)
  | turned_back(pod: Text)
  | reached_sea(pod: Text, whales: Int)
  | warned(Warning)
