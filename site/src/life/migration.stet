// The whole migration: pods come in at the inlet, the tide works the ice, and pods leave by the
// sea. The player's part in it is in pushing.stet.
part pushing

import random { Rng }
import shading { Vec2, vec2 }
import ../rules/chart { Point }
import ../rules/hole { Radius }
import ../rules/line
import ../rules/sound { Sound }
import ./events { Event }
import ./families
import ./meters
import ./outcome { Outcome }
import ./pod { Pod }
import ./season { Phase, Season }
import ./spacing
import ./strength { Strength }
import ./tide

pub const inlet = Point { x: 900, y: 6900 }
pub const sea_x = 21_900
pub const most_pods = line.most_whales / families.largest

const ticks_between_pods = 25 * chart.ticks_per_second
const cracks_per_tick = 0.035

pub type Mode = season | endless

// An endless migration has no `season`. `inlet_empty_for` is in ticks. `events` holds what has
// happened since they were last taken.
pub type Migration {
  pub readonly sound: Sound,
  pub readonly season: Season? = none,
  pub readonly pods: List<Pod> = [],
  pub readonly ticks: Int = 0,
  pub readonly whales_at_sea: Int = 0,
  pub readonly strength: Strength = Strength(),
  next_id: Int = 0,
  inlet_empty_for: Int = 0,
  events: List<Event> = [],
  rng: Rng,
}
  claim has_only_gaps_in_the_ice(@sound)

// Nothing can make a hole in the ice that never freezes, or that whales could leave the sound by.
spec fn has_only_gaps_in_the_ice(sound: Sound) -> Bool {
  every at, hole in sound.holes {
    match hole.kind {
      :gap => true
      :inlet => at == inlet
      :sea => at.x >= 21_900
    }
  }
}

// It opens with the migration under way: one pod at the inlet, and two that are farther on.
pub fn Migration.new(seed: Int, mode: Mode = :endless) -> Migration {
  var sound = Sound()
  sound.open(inlet, hole.widest, kind: :inlet)
  for k in 0..10 {
    sound.open(Point { x: sea_x, y: 1800 + k * 1100 }, hole.widest, kind: :sea)
  }

  for (x, y) in [(4300, 4600), (7600, 5300), (10_600, 8500), (6900, 9300), (13_900, 6600)] {
    sound.open(Point { x, y }, 6000)
  }

  var migration = Migration { sound, rng: random.new(seed) }
  if mode == :season {
    migration.season = Season(season.draw_families(edit migration.rng))
  }

  for home in [Point { x: 10_600, y: 8500 }, Point { x: 4300, y: 4600 }, inlet] {
    migration.add_pod(home)
  }

  migration
}

pub fn Migration.seconds(self) -> F32 { meters.seconds(@ticks) }

pub fn Migration.outcome(self) -> Outcome? { try @season?.outcome }

// An endless migration is always mild.
pub fn Migration.phase(self) -> Phase { @season?.phase() else :mild }

spec fn Migration.is_in_last_five_minutes(self) -> Bool {
  @season is some(season) and season.ticks_left <= 3000
}

spec fn Migration.is_out_of_time(self) -> Bool {
  @season is some(season) and season.ticks_left <= 0
}

pub fn Migration.take_events(edit self) -> List<Event> { replace(edit @events, []) }

pub fn Migration.tick(edit self) {
  // Whatever the pods and the tide do, an open gap that no whale is at gets a little smaller.
  claim every at, before in old @sound.holes {
    if before.kind == :gap and before.is_open() and not @sound.is_in_use(at) {
      before.radius - 20 <= @sound.radius_at(at) <= max(before.radius - 4, 0)
    }
  }

  // The inlet and the sea stay open where they are.
  claim every at, before in old @sound.holes {
    if before.kind != :gap and before.is_open() {
      @sound.holes.get(at) is some(now) and now.kind == before.kind and now.is_open()
    }
  }

  // A season keeps its families. Its clock loses a tick, until it runs out or there's a result,
  // which never changes.
  claim if old @season is some(before) {
    @season is some(now)
      and identical(now.families, before.families)
      and if before.outcome is none {
        now.ticks_left == max(before.ticks_left - 1, 0)
      } else {
        now.ticks_left == before.ticks_left and identical(now.outcome, before.outcome)
      }
  } else {
    @season is none
  }

  // In the last five minutes the tide makes no hole.
  claim if @is_in_last_five_minutes() {
    every at, _ in @sound.holes { (old @sound.holes).has(at) }
  }

  // From freeze-up on no pod comes, and any that's crossing was on that crossing already.
  claim if @is_out_of_time() {
    every pod in @pods {
      any was in old @pods {
        was.id == pod.id and if pod.plan is :crossing(_) { was.plan == pod.plan }
      }
    }
  }

  @ticks += 1
  if edit @season is some(season) { season.tick() }
  @strength.recover()
  is_winter = @phase() == :freeze_up
  for edit pod in @pods {
    pod.think(edit @sound, edit @rng, edit @events, is_winter: is_winter)
  }

  @whales_at_sea += @pods.sum(pod => if pod.plan == :gone { pod.members.size } else { 0 })
  @pods.retain(pod => pod.plan != :gone)
  @welcome_pod()
  @let_tide_crack_ice()
  @pass_time()
  if edit @season is some(season) {
    season.conclude(@pods, @sound)
    if season.warning() is some(warning) { @events.push(:warned(warning)) }
  }
}

fn Migration.pass_time(edit self) {
  closed = @sound.holes.keys().filter(at => not @is_open(at))
  seconds = @seconds()
  @sound.tick(at => tide.ice_growth(meters.of(at), seconds))
  for at in closed {
    if @is_open(at) { @events.push(:broke_through(at)) }
  }
}

fn Migration.welcome_pod(edit self) {
  if @phase() == :freeze_up { return }
  @inlet_empty_for = if @pods.any(pod => pod.home() == inlet) { 0 } else { @inlet_empty_for + 1 }
  if @inlet_empty_for >= ticks_between_pods and @pods.size < most_pods { @add_pod(inlet) }
}

// No two pods in the sound have ids that are alike modulo `most_pods`. That keeps their colors
// apart, and in an endless migration their names.
fn Migration.add_pod(edit self, home: Point) {
  if @season?.expects_pod() == false { return }
  while @pods.any(pod => pod.id % most_pods == @next_id % most_pods) { @next_id += 1 }
  family = if edit @season is some(season) {
    season.admit(@next_id)
  } else {
    families.family(@next_id, edit @rng)
  }

  @pods.push(Pod(@next_id, family, home, edit @sound))
  @next_id += 1
}

fn Migration.let_tide_crack_ice(edit self) {
  claim every at, hole in old @sound.holes { @sound.holes.get(at) == hole }

  if @phase() != :mild or not @rng.chance(cracks_per_tick) { return }
  (across, down) = @rng.float32_pair()
  place = meters.channel_start + (meters.channel_end - meters.channel_start) * vec2(across, down)
  at = meters.to_point(place)
  if tide.pressure(place, @seconds()) < 0 and spacing.has_room_at(at, @sound) {
    @sound.open(at, @rng.between(2200, 5000))
    @events.push(:cracked(at))
  }
}

fn Migration.is_open(self, hole: Point) -> Bool { line.places_at(@sound.holes, hole) > 0 }
