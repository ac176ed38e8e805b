// Places in the sound, and straight ways between them. Lengths are whole centimeters, with x
// running east toward open water and y running south. Time is counted in ticks.

pub const width = 24_000
pub const height = 13_500
pub const ticks_per_second = 10

// A swimming whale takes one stroke in each tick, which carries it this far at most.
pub const stride = 60

pub type Easting = Int where 0 <= it <= width
pub type Southing = Int where 0 <= it <= height
pub type Distance = Int where 0 <= it <= width + height

pub data Point { x: Easting, y: Southing }

pub fn Point.nearest(x: Int, y: Int) -> Point {
  Point { x: x.clamp(0, width), y: y.clamp(0, height) }
}

spec fn is_within(a: Point, b: Point, length: Int) -> Bool {
  (a.x - b.x) * (a.x - b.x) + (a.y - b.y) * (a.y - b.y) <= length * length
}

// This rounds up, so that a whale never thinks that a swim is shorter than it is.
pub fn Point.distance_to(self, other: Point) -> Distance {
  claim is_within(self, other, result)
  claim result == 0 or not is_within(self, other, result - 1)

  (across, down) = (Int(@x) - other.x, Int(@y) - other.y)
  squared = across * across + down * down
  root = squared.isqrt()
  if root * root == squared { root } else { root + 1 }
}

pub fn Point.strokes_to(self, other: Point) -> Distance {
  claim result * stride >= @distance_to(other) > (result - 1) * stride

  @distance_to(other).ceil_div(stride)
}

// Where one stroke toward the goal ends.
pub fn Point.step_toward(self, goal: Point) -> Point {
  distance = @distance_to(goal)
  if distance <= stride { return goal }
  @part_way_to(goal, stride, distance)
}

fn Point.part_way_to(self, goal: Point, part: Distance, whole: Distance) -> Point {
  require whole > 0

  Point.nearest(@x + (Int(goal.x) - @x) * part / whole, @y + (Int(goal.y) - @y) * part / whole)
}

// A straight swim, of which `strokes_left` are still to come.
pub type Way {
  from: Point,
  pub readonly to: Point,
  strokes: Distance,
  pub readonly strokes_left: Distance,
}
  claim @strokes_left <= @strokes
  claim @strokes * stride >= @from.distance_to(@to)

pub fn Way.new(from: Point, to: Point) -> Way {
  claim result.to == to and result.strokes_left == from.strokes_to(to)

  strokes = from.strokes_to(to)
  Way { from, to, strokes, strokes_left: strokes }
}

pub fn Way.position(self) -> Point {
  if @strokes_left == 0 { return @to }
  @to.part_way_to(@from, @strokes_left, @strokes)
}

pub fn Way.advance(edit self) {
  require @strokes_left > 0

  @strokes_left -= 1
}
