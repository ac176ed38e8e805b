// A breathing hole, and what the whales have heard of it.
import ./chart

// Radii are in millimeters, since ice grows by only a few in a tick.
pub const widest = 9000
pub type Radius = Int where 0 <= it <= widest

// Whales that break through new ice make a hole this wide, and those that stay wear it wider.
pub const broken_radius = 2600
pub const worn_radius = 6400
const wear_per_tick = 25

// For this long after a hole closes, its ice is thin enough for a whale's back to break.
pub const thin_ice_ticks = 26 * chart.ticks_per_second

// News is fresh for this long. After that, the hole may be solid by the time a whale gets there.
pub const fresh_ticks = 5 * chart.ticks_per_second

// Counts of ticks stop here, which is when old news is forgotten and a closed hole leaves no trace.
pub const memory_ticks = 70 * chart.ticks_per_second
pub type Age = Int where 0 <= it <= memory_ticks

// A whale saw the hole open, `age` ticks ago, and called out. Calls carry across the whole sound.
pub data News { age: Age, radius: Radius }

pub fn News.is_fresh(self) -> Bool { @age <= fresh_ticks }

// The current keeps the inlet open, and the sea never freezes.
pub type Kind = gap | inlet | sea

// A hole that `is_drawn_away` is just the new ice at its old place, and the news of that place.
pub type Hole {
  pub readonly kind: Kind,
  pub readonly radius: Radius,
  pub readonly closed_for: Age = 0,
  pub readonly news: News? = none,
  pub readonly is_drawn_away: Bool = false,
}
  claim @radius == 0 or @closed_for == 0
  claim @radius == 0 or not @is_drawn_away
  // News can be out of date, but it was true when it was called.
  claim if @news is some(news) { @closed_for <= news.age }

pub fn Hole.new(kind: Kind, radius: Radius) -> Hole { Hole { kind, radius } }

pub fn Hole.is_open(self) -> Bool { @radius > 0 }

pub fn Hole.is_gone(self) -> Bool { @closed_for == memory_ticks }

// How many whales can breathe here at once.
pub fn Hole.places(self) -> Int {
  claim (result > 0) == @is_open() and 0 <= result <= 4
  claim (result - 1) * 2500 < @radius <= result * 2500

  min(@radius.ceil_div(2500), 4)
}

pub fn Hole.widen(edit self, by: Radius) { @widen_to(min(@radius + by, widest)) }

// A hole that's this wide already stays as it is.
pub fn Hole.widen_to(edit self, radius: Radius) {
  if radius > @radius { (@radius, @closed_for, @is_drawn_away) = (radius, 0, false) }
}

pub fn Hole.draw_away(edit self) { (@radius, @is_drawn_away) = (0, true) }

// A whale looks at the hole, and tells the others what it sees.
pub fn Hole.report(edit self) {
  @news = if @is_open() { News { age: 0, radius: @radius } } else { none }
}

// A tick passes with whales at the hole.
pub fn Hole.keep_open(edit self) {
  proved require @closed_for <= thin_ice_ticks
  claim @is_open() and @radius >= old @radius

  if @radius < worn_radius { @radius = max(@radius + wear_per_tick, broken_radius) }
  (@closed_for, @is_drawn_away) = (0, false)
  @report()
}

// A tick passes with no whale at the hole, in which the ice grows inward by `growth`.
pub fn Hole.freeze(edit self, growth: Radius) {
  claim @radius == if @kind == :gap { max(old @radius - growth, 0) } else { old @radius }
  claim @closed_for == if old @radius > 0 { 0 } else { min(old @closed_for + 1, memory_ticks) }

  if not @is_open() { @closed_for = min(@closed_for + 1, memory_ticks) }
  if @kind == :gap { @radius = max(@radius - growth, 0) }
  if @news is some(news) {
    @news = if news.age < memory_ticks { News { ..news, age: news.age + 1 } } else { none }
  }
}
