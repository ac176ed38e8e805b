// How far a whale will go on what it has heard.
import ./chart { Point }
import ./hole { News }
import ./whale { Whale }

// How far off a whale can tell whether a hole is open.
pub const sight = 1400

// A little less than `sight`, since a whale that's feeling its way loses a bit of each stroke.
const sight_strokes = 20

// Fresh news is worth a one-way swim. On stale news a whale also wants the air to get within sight
// of the hole, find it frozen, and come back.
pub fn strokes_needed(from: Point, to: Point, news: News) -> Int {
  claim result * chart.stride >= from.distance_to(to)
  claim if not news.is_fresh() { result * chart.stride >= 2 * (from.distance_to(to) - sight) }

  if news.is_fresh() { from.strokes_to(to) } else { strokes_to_try(from, to) }
}

pub fn strokes_to_try(from: Point, to: Point) -> Int {
  one_way = from.strokes_to(to)
  max(one_way, 2 * (one_way - sight_strokes))
}

pub fn can_attempt(whale: Whale, to: Point, news: News) -> Bool {
  whale.can_swim(strokes_needed(whale.position(), to, news))
}

// Only fresh news makes a whale give up the refuge behind it.
pub fn attempt(edit whale: Whale, to: Point, news: News) {
  proved require can_attempt(whale, to, news)
  claim is_bound_for(whale, to) and whale.is_same_but_for_course(old whale)
  claim whale.refuge() == if news.is_fresh() { to } else { old whale.refuge() }

  if news.is_fresh() { whale.head_for(to) } else { whale.venture(to) }
}

pub spec fn is_bound_for(whale: Whale, to: Point) -> Bool {
  whale.doing == :venturing(to) or (whale.doing == :homing and whale.refuge() == to)
}
