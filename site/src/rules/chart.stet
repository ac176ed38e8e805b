// Places in the sound, and straight ways between them. Lengths are whole centimeters, with x
// running east toward open water and y running south. Time is counted in ticks.
import ./lengths

pub const width = 24_000
pub const height = 13_500
pub const ticks_per_second = 10

// A swimming whale takes one stroke in each tick, which carries it about this far.
pub const stride = 60

// Both coordinates are rounded to whole centimeters, which can add up to two to a stroke.
pub const longest_stroke = 62

pub type Easting = Int where 0 <= it <= width
pub type Southing = Int where 0 <= it <= height
pub type Distance = Int where 0 <= it <= width + height

pub data Point { x: Easting, y: Southing }

pub fn Point.nearest(x: Int, y: Int) -> Point {
  Point { x: x.clamp(0, width), y: y.clamp(0, height) }
}

spec fn is_within(a: Point, b: Point, length: Int) -> Bool {
  (a.x - b.x) * (a.x - b.x) + (a.y - b.y) * (a.y - b.y) <= length * length
}

// This rounds up, so that a whale never thinks that a swim is shorter than it is.
pub fn Point.distance_to(self, other: Point) -> Distance {
  claim is_within(self, other, result)
  claim result == 0 or not is_within(self, other, result - 1)

  (across, down) = (Int(@x) - other.x, Int(@y) - other.y)
  squared = across * across + down * down
  root = squared.isqrt()
  if root * root == squared { root } else { root + 1 }
}

pub fn Point.strokes_to(self, other: Point) -> Distance {
  claim result * stride >= @distance_to(other) > (result - 1) * stride

  @distance_to(other).ceil_div(stride)
}

// Where one stroke toward the goal ends.
pub fn Point.step_toward(self, goal: Point) -> Point {
  claim @distance_to(result) <= stride

  distance = @distance_to(goal)
  if distance <= stride { return goal }
  proof part_way_is_near(self, goal, stride, distance, stride)
  @part_way_to(goal, stride, distance)
}

fn Point.part_way_to(self, goal: Point, part: Distance, whole: Distance) -> Point {
  require 0 < whole and part <= whole
  claim result.x - @x == (goal.x - @x) * part / whole
  claim result.y - @y == (goal.y - @y) * part / whole

  Point.nearest(@x + (Int(goal.x) - @x) * part / whole, @y + (Int(goal.y) - @y) * part / whole)
}

proof fn part_way_is_near(from: Point, goal: Point, part: Distance, whole: Distance, limit: Int) {
  require 0 < whole and part <= whole and from.distance_to(goal) * part <= limit * whole

  spec end = from.part_way_to(goal, part, whole)
  claim from.distance_to(end) <= limit and end.distance_to(from) <= limit

  lengths.share_is_short(
    goal.x - from.x,
    goal.y - from.y,
    from.distance_to(goal),
    part,
    whole,
    limit,
  )
}

// A straight swim, of which `strokes_left` are still to come.
pub type Way {
  from: Point,
  pub readonly to: Point,
  strokes: Distance,
  pub readonly strokes_left: Distance,
}
  claim @strokes_left <= @strokes
  claim @strokes * stride >= @from.distance_to(@to)

pub fn Way.new(from: Point, to: Point) -> Way {
  claim result.to == to and result.strokes_left == from.strokes_to(to)
  claim result.position() == from

  strokes = from.strokes_to(to)
  Way { from, to, strokes, strokes_left: strokes }
}

pub fn Way.position(self) -> Point {
  claim result.distance_to(@to) <= @strokes_left * stride

  if @strokes_left == 0 { return @to }
  proof part_way_is_near(@to, @from, @strokes_left, @strokes, @strokes_left * stride)
  @to.part_way_to(@from, @strokes_left, @strokes)
}

pub spec fn Way.is_a_stroke_after(self, before: Way) -> Bool {
  (@from, @to, @strokes) == (before.from, before.to, before.strokes)
    and @strokes_left == before.strokes_left - 1
}

pub fn Way.advance(edit self) {
  require @strokes_left > 0
  claim (old @position()).distance_to(@position()) <= longest_stroke

  proof stroke_is_short(@from, @to, @strokes_left, @strokes)
  @strokes_left -= 1
}

proof fn stroke_is_short(from: Point, to: Point, left: Distance, strokes: Distance) {
  require 0 < left <= strokes and from.distance_to(to) <= strokes * stride

  spec start = to.part_way_to(from, left, strokes)
  spec end = to.part_way_to(from, left - 1, strokes)
  claim start.distance_to(end) <= longest_stroke

  (x, y) = (from.x - to.x, from.y - to.y)
  lengths.share_is_short(x, y, from.distance_to(to), 1, strokes, stride)
  lengths.pieces_are_even(x, left, strokes)
  lengths.pieces_are_even(y, left, strokes)
  lengths.rounding_adds_little(x / strokes, y / strokes, stride, start.x - end.x, start.y - end.y)
}
