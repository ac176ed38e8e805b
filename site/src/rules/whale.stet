// One whale and its air. Whatever it's told to do, it keeps enough for its known way back.
import ./chart { Point, Way }

pub const full_lungs = 4340

// No swim may use the last of a whale's air, which is kept for waiting in line at the hole.
pub const reserve = 1000

// The air that a stroke costs. Calves have the most effort, and so the shortest range.
pub const least_effort = 16
pub type Effort = Int where least_effort <= it <= 60

// Only a whale that's at least this strong may leave its pod.
const scout_effort = 17

// No whale ever runs out.
pub type Air = Int where 0 < it <= full_lungs

// A whale that's venturing swims toward its goal and away from its refuge. One that's homing swims
// to its refuge. The others are there already.
pub type Doing = waiting | breathing | venturing(goal: Point) | homing

// `way` leads to the whale's refuge, which is the hole where it expects its next breath.
pub type Whale {
  pub readonly id: Int,
  pub readonly pod: Int,
  pub readonly effort: Effort,
  pub readonly air: Air = full_lungs,
  pub readonly way: Way,
  pub readonly doing: Doing = :waiting,
}
  claim if @is_swimming() { @air >= reserve + @effort * @way.strokes_left }
  claim if not @is_swimming() { @way.strokes_left == 0 }
  // However the strokes are counted, it's never farther from its refuge than it could swim.
  claim @position().distance_to(@refuge()) <= @range()

pub fn Whale.new(id: Int, pod: Int, effort: Effort, hole: Point) -> Whale {
  Whale { id, pod, effort, way: Way(hole, hole) }
}

pub fn Whale.is_scout(self) -> Bool { can_scout(@effort) }

pub fn can_scout(effort: Effort) -> Bool { effort <= scout_effort }

pub fn Whale.position(self) -> Point { @way.position() }

pub fn Whale.refuge(self) -> Point { @way.to }

pub fn Whale.is_swimming(self) -> Bool { @doing is :venturing(_) | :homing }

// The whale is breathing there, or waiting its turn.
pub fn Whale.is_at(self, hole: Point) -> Bool { not @is_swimming() and @refuge() == hole }

pub fn is_any_at(whales: [Whale], hole: Point) -> Bool { whales.any(whale => whale.is_at(hole)) }

pub fn Whale.is_breathing_at(self, hole: Point) -> Bool {
  @doing == :breathing and @refuge() == hole
}

// This is negative for a whale that has had to dip into its reserve.
fn Whale.strokes_in_hand(self) -> Int { (@air - reserve).floor_div(@effort) }

pub fn Whale.can_swim(self, strokes: Int) -> Bool {
  claim result == (@air >= reserve + @effort * strokes)

  strokes <= @strokes_in_hand()
}

// How far the whale could swim on the air that it has.
pub fn Whale.range(self) -> Int {
  claim result * @effort <= max(@air - reserve, 0) * chart.stride

  max(@strokes_in_hand(), 0) * chart.stride
}

// The strokes that a whale has soon after a turn at the surface. A pod plans by these, so that it
// doesn't change its mind with every breath.
pub fn rested_strokes(effort: Effort) -> Int { (full_lungs - 20 - reserve) / effort }

// ## Orders

// No order moves a whale, or gives it air.
pub spec fn Whale.is_same_but_for_course(self, other: Whale) -> Bool {
  (@id, @pod, @effort, @air) == (other.id, other.pod, other.effort, other.air)
    and @position() == other.position()
}

// The whale sets out for the goal, or changes course, and keeps the refuge that it has.
pub fn Whale.venture(edit self, goal: Point) {
  if @can_swim(0) { @doing = :venturing(goal) }
}

pub fn Whale.turn_back(edit self) {
  if @is_swimming() { @doing = :homing }
}

pub fn Whale.can_reach(self, hole: Point) -> Bool { @can_swim(@position().strokes_to(hole)) }

// The whale gives up its refuge for another hole.
pub fn Whale.head_for(edit self, hole: Point) {
  proved require @can_reach(hole)
  claim @position() == old @position()

  @way = Way(@position(), hole)
  @doing = :homing
}

pub fn Whale.surface(edit self) {
  if @doing == :waiting { @doing = :breathing }
}

pub fn Whale.make_room(edit self) {
  if @doing == :breathing { @doing = :waiting }
}

// ## Time

// All that a tick can do to a whale. It stays the same whale, with the same refuge. It never sets
// out by itself, it pays for each stroke, and it gains air only at the surface.
pub spec fn Whale.is_a_tick_after(self, before: Whale) -> Bool {
  (@id, @pod, @effort, @refuge()) == (before.id, before.pod, before.effort, before.refuge())
    and before.position().distance_to(@position()) <= chart.longest_stroke
    and match before.doing {
      :waiting => not @is_swimming() and @air == before.air - 1
      :breathing => not @is_swimming() and @air == full_lungs
      :venturing(goal) if @doing == before.doing =>
        @way == Way(before.position().step_toward(goal), @refuge()) and @air == before.air - @effort
      :venturing(_) => (before.must_turn() or not @is_scout()) and @is_nearer_home_than(before)
      :homing => @is_nearer_home_than(before)
    }
}

spec fn Whale.is_nearer_home_than(self, before: Whale) -> Bool {
  if before.way.strokes_left == 0 { return not @is_swimming() and @air == before.air }
  @way.is_a_stroke_after(before.way)
    and @air == before.air - @effort
    and if @way.strokes_left > 0 { @doing == :homing } else { not @is_swimming() }
}

// A whale that waits its turn hangs still, and uses just one unit of air in a tick.
pub fn Whale.tick(edit self) {
  proved require @doing != :waiting or @air > 1
  claim @is_a_tick_after(old self)
  claim if old @is_swimming() {
    @air >= reserve
  } else {
    @air >= old @air - 1 and @doing == old @doing
  }

  // It moves by one stroke at most, and pays for that in air.
  claim (old @position()).distance_to(@position()) <= chart.longest_stroke
  claim if @is_swimming() or @position() != old @position() { @air == old @air - @effort }

  // It turns back only when one more stroke outward would leave too little for the way back.
  claim if old @doing is :venturing(goal) {
    (@doing == old @doing) == old @can_return_from(@position().step_toward(goal))
  }

  match @doing {
    :waiting => @air -= 1
    :breathing => @air = full_lungs
    :venturing(goal) => @swim_out(@position().step_toward(goal))
    :homing => @swim_home()
  }
}

pub fn Whale.must_turn(self) -> Bool {
  @doing is :venturing(goal) and not @can_return_from(@position().step_toward(goal))
}

fn Whale.can_return_from(self, next: Point) -> Bool {
  claim result == (@air - @effort >= reserve + @effort * next.strokes_to(@refuge()))

  @can_swim(1 + next.strokes_to(@refuge()))
}

fn Whale.swim_out(edit self, next: Point) {
  require @is_swimming()

  if not @can_return_from(next) { return @swim_home() }
  @way = Way(next, @refuge())
  @air -= @effort
}

fn Whale.swim_home(edit self) {
  if @way.strokes_left > 0 {
    @way.advance()
    @air -= @effort
  }

  @doing = if @way.strokes_left > 0 { :homing } else { :waiting }
}
