// Where a scout chooses to go. When it has to turn back isn't decided here, but by its air.
import random { Rng }
import shading { Vec2, direction, smoothstep }
import ../rules/chart { Point }
import ../rules/crossing { sight }
import ../rules/hole { Hole }
import ../rules/line
import ../rules/sound { Sound }
import ../rules/whale { Whale }
import ./events { Event }
import ./meters

// A scout that's exploring turns by `curl` radians in each tick, so its track is a loop.
pub type Errand =
  | resting(ticks: Int)
  | exploring(heading: F32, curl: F32)
  | checking(lead: Point)
  | visiting(hole: Point, ticks_to_breathe: Int)
  | calling(hole: Point, patience: Int)
  | returning

pub type Scout { pub readonly id: Int, pub readonly errand: Errand }

// What the scouts of one pod share, until it moves on. `strokes` is how many the calf can swim,
// `leads` are places that are worth a look, and `choice` is the hole that the pod has settled on.
pub data Search {
  home: Point,
  strokes: Int,
  leads: List<Point> = [],
  visited: List<Point> = [],
  choice: Point? = none,
}

const least_progress = 600

// The place is at least 6 meters nearer to the sea than home is.
pub fn Search.is_progress(self, at: Point) -> Bool { at.x >= @home.x + least_progress }

// A pod goes only to such a hole, or to any part of the sea.
pub fn Search.is_ahead(self, at: Point, hole: Hole) -> Bool {
  hole.kind == :sea or @is_progress(at)
}

// Whether the pod could reach this hole only on fresh news, so that a scout has to stay and call.
fn Search.needs_caller(self, hole: Point) -> Bool {
  @home.strokes_to(hole) <= @strokes < crossing.strokes_to_try(@home, hole)
}

// The newest lead that the scout has the air for. One that's just setting out tries any, so that a
// lead beyond its air is tried once and then given up.
fn Search.take_lead(edit self, scout: Whale) -> Point? {
  place = try @leads.find_last_where(lead => {
    there_and_back = scout.position().strokes_to(lead) + lead.strokes_to(@home)
    scout.is_at(@home) or scout.can_swim(there_and_back)
  })

  @leads.remove(place)
}

// A scout that breaks off on its way to a lead leaves that for the next dive.
fn Search.hand_back(edit self, errand: Errand) {
  if errand is :checking(lead) { @leads.push(lead) }
}

const patience_ticks = 35 * chart.ticks_per_second
const ticks_between_calls = 3 * chart.ticks_per_second
const rested_air = whale.full_lungs * 9 / 10

pub fn Scout.new(id: Int, rest_ticks: Int) -> Scout { Scout { id, errand: :resting(rest_ticks) } }

pub fn Scout.is_home(self) -> Bool { @errand is :resting(_) }

pub fn Scout.is_calling_about(self, at: Point) -> Bool {
  @errand is :calling(hole, _) and hole.distance_to(at) <= sight
}

pub fn Scout.think(
  edit self,
  edit sound: Sound,
  edit search: Search,
  edit rng: Rng,
  edit events: List<Event>,
) {
  me = sound.whale(@id) else panic("a scout left the sound without its pod")
  @errand = match @errand {
    :resting(ticks) => rest(me, ticks, search, edit rng)
    :exploring(_, _) | :checking(_) => @look_around(me, edit sound, edit search, edit events)
    :visiting(hole, 0) => {
      events.push(:called(hole))
      :calling(hole, if search.needs_caller(hole) { patience_ticks } else { 0 })
    }
    :visiting(hole, ticks) => :visiting(hole, ticks - Int(me.is_breathing_at(hole)))
    :calling(hole, patience) => @call(hole, patience, edit sound, edit search, edit events)
    :returning => if me.is_at(search.home) { :resting(rng.between(30, 90)) } else { :returning }
  }

  @steer(me, edit sound, edit search)
}

// The scout gives up its errand. If it hasn't the air to go straight home from another hole, it
// will have after a breath there.
pub fn Scout.rejoin(edit self, home: Point, edit sound: Sound) {
  me = sound.whale(@id) else panic("a scout left the sound without its pod")
  if me.refuge() == home { sound.recall(@id) } else { _ = sound.send(@id, home) }
  @errand = if me.is_at(home) { :resting(0) } else { :returning }
}

fn rest(me: Whale, ticks: Int, search: Search, edit rng: Rng) -> Errand {
  is_eager = ticks <= 0 or not search.leads.is_empty()
  if search.choice is not none or not is_eager or me.air < rested_air {
    return :resting(max(ticks - 1, 0))
  }

  // The scout aims to one side of where it means to search, and curls round toward it.
  (bearing, curl) = (F32(rng.float() - 0.5) * 2.3, F32(rng.float() - 0.5) * 0.04)
  :exploring(bearing - curl * 45, curl)
}

fn Scout.look_around(
  self,
  me: Whale,
  edit sound: Sound,
  edit search: Search,
  edit events: List<Event>,
) -> Errand {
  if discovery(me, sound, search) is some(hole) and sound.send(@id, hole) {
    search.hand_back(@errand)
    search.leads.retain(lead => lead != hole)
    search.visited.push(hole)
    events.push(:called(me.position()))
    return :visiting(hole, line.turn_ticks / 2)
  }

  if me.doing is :venturing(_) and @errand != :checking(me.position()) {
    if search.choice is none { return @errand }
    search.hand_back(@errand)
  }

  sound.recall(@id)
  :returning
}

// An open hole in sight that leads toward the sea, and that this pod hasn't tried yet.
fn discovery(me: Whale, sound: Sound, search: Search) -> Point? {
  for at, hole in sound.holes {
    is_new = search.is_ahead(at, hole) and not search.visited.has(at)
    if is_new and hole.is_open() and me.position().distance_to(at) <= sight { return at }
  }

  none
}

// The scout keeps its hole open, and the news fresh of all that it can see, until the pod comes or
// chooses a hole that it isn't needed for.
fn Scout.call(
  self,
  hole: Point,
  patience: Int,
  edit sound: Sound,
  edit search: Search,
  edit events: List<Event>,
) -> Errand {
  is_wanted = if search.choice is some(choice) {
    @is_calling_about(choice) and search.needs_caller(choice)
  } else {
    patience > 0
  }

  if not is_wanted and sound.send(@id, search.home) {
    if search.needs_caller(hole) { search.visited.retain(other => other != hole) }
    return :returning
  }

  if patience.floor_mod(ticks_between_calls) == 1 { events.push(:called(hole)) }
  :calling(hole, patience - 1)
}

fn Scout.steer(edit self, me: Whale, edit sound: Sound, edit search: Search) {
  if @errand is :exploring(_, _) and search.take_lead(me) is some(lead) {
    @errand = :checking(lead)
  }

  match @errand {
    :exploring(heading, curl) => {
      ahead = meters.of(me.position()) + direction(heading) * 8
      sound.steer(@id, meters.to_point(meters.in_channel(ahead)))
      @errand = :exploring(heading + curl + turn_from_shore(ahead), curl)
    }
    :checking(lead) => sound.steer(@id, lead)
    else => {}
  }
}

// A scout that's heading east curves away from a shore, and doesn't run along it.
fn turn_from_shore(at: Vec2) -> F32 {
  (
    smoothstep(10, 0, at.y - meters.channel_start.y)
      - smoothstep(10, 0, meters.channel_end.y - at.y)
  ) * 0.07
}
