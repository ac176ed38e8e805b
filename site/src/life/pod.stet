// A family of belugas, which waits at one hole until it hears of a better one that it can reach.
import random { Rng }
import ../rules/chart { Point }
import ../rules/crossing
import ../rules/hole { News }
import ../rules/line
import ../rules/sound { Sound }
import ../rules/whale { Whale }
import ./events { Event }
import ./scout { Scout, Search }

// A pod that's gathering has chosen its next hole, and is waiting for its scouts and its breath.
pub type Plan =
  | searching
  | gathering(to: Point)
  | crossing(to: Point)
  | retreating
  | wintering
  | leaving
  | gone

// How a crossing stands. A pod that's `committed` is counting on its goal for its next breath. In
// each other case it still has the hole behind it as its way back.
pub type Outlook = committed | news_confirmed | news_stale(News) | news_forgotten | ice_seen

// The pod heard the player open a hole here, `age` ticks ago.
data Noise { at: Point, age: Int = 0 }

// `calf` is the whale with the shortest range. `ticks` counts from the last change of home.
// `noises` are all the recent ones, however far off, from the oldest to the newest.
// `gathered_for` counts the ticks in a row in which it has had a hole to go to, and no scout to
// wait for.
pub type Pod {
  pub readonly id: Int,
  pub readonly name: Text,
  pub readonly calf_name: Text,
  pub readonly calf: Int,
  pub readonly members: List<Int>,
  pub readonly scouts: List<Scout>,
  pub readonly plan: Plan = :searching,
  search: Search,
  noises: List<Noise> = [],
  ticks: Int = 0,
  gathered_for: Int = 0,
}
  claim every noise in @noises { 0 <= noise.age <= 30 * chart.ticks_per_second }

// After each crossing the calf nurses, while the scouts' first finds grow stale.
const nursing_ticks = 12 * chart.ticks_per_second

// A pod that has gathered waits this long before it sets out, so that its whales can breathe.
const last_breath_ticks = 4 * chart.ticks_per_second

const leaving_ticks = 4 * chart.ticks_per_second
const noise_memory_ticks = 30 * chart.ticks_per_second

// Scouts are sent to a hole that their pod has heard only if it's under 70 meters off.
const farthest_lead = 7000

// A pod will share a hole with one other, but it won't join a bigger crowd than this.
const largest_crowd = 8

// The efforts come from the strongest whale to the weakest, and the first two are the scouts'.
pub data Family { name: Text, calf_name: Text, efforts: List<whale.Effort> }

pub fn Pod.new(id: Int, family: Family, home: Point, edit sound: Sound) -> Pod {
  members = List.filled_by(family.efforts.size, k => id * line.most_whales + k)
  for k, member in members {
    if not sound.add_whale(member, id, family.efforts[k], home) { panic("no room for the pod") }
  }

  Pod {
    id,
    name: family.name,
    calf_name: family.calf_name,
    calf: members[members.size - 1],
    members,
    scouts: scouts_of(members),
    search: Search { home, strokes: whale.rested_strokes(family.efforts[members.size - 1]) },
  }
}

// The second scout waits a while, so that the two don't come and go together.
fn scouts_of(members: [Int]) -> List<Scout> { [Scout(members[0], 5), Scout(members[1], 45)] }

pub fn Pod.home(self) -> Point { @search.home }

// How far the pod will plan to swim on fresh news.
pub fn Pod.range(self) -> Int { @search.strokes * chart.stride }

// Some calves take longer than others, which keeps the pods from moving in step.
pub fn Pod.is_nursing(self) -> Bool { @ticks < nursing_ticks + @id % 3 * 35 }

// The pod is staying at its hole, though its scouts may be out.
fn Pod.is_stopped(self) -> Bool { @plan is :searching | :gathering(_) | :wintering }

pub fn Pod.is_scouting(self, whale: Int) -> Bool {
  @is_stopped() and @scouts.any(scout => scout.id == whale)
}

pub fn Pod.is_together_for_winter(self, sound: Sound) -> Bool {
  @plan == :wintering and @is_all_at(@home(), sound)
}

pub fn Pod.weakest(self, sound: Sound) -> Whale {
  sound.whale(@calf) else panic("a calf left the sound without its pod")
}

// Breaking ice is loud. The pod remembers it, since it may be worth a look from the next stop.
pub fn Pod.hear_ice(edit self, at: Point) {
  @noises.retain(noise => noise.at != at)
  @noises.push(Noise { at })
  if @is_worth_a_look(at) { @search.leads.push(at) }
}

fn Pod.is_worth_a_look(self, at: Point) -> Bool {
  @search.is_progress(at) and @home().distance_to(at) < farthest_lead
}

// One tick of the pod's life. `is_winter` is true from freeze-up on.
pub fn Pod.think(
  edit self,
  edit sound: Sound,
  edit rng: Rng,
  edit events: List<Event>,
  is_winter: Bool = false,
) {
  claim identical(sound.holes, old sound.holes) and @id == old @id

  // It gives up a crossing only if a whale sees ice at its goal, or one of its own has had to turn.
  claim if old @plan is :crossing(to) and @plan == :retreating {
    (old sound).is_ice_seen_at(to)
      or any id in @members { (old sound).whale(id)?.doing != :venturing(to) }
  }

  // In winter a pod starts no crossing. Unless it's on one, all that it does is call its scouts in.
  claim if is_winter and @plan is :crossing(_) { @plan == old @plan }
  claim if is_winter and old @plan is :searching | :gathering(_) | :wintering {
    @plan == :wintering
      and @home() == old @home()
      and only_scouts_head_for(@home(), sound, old sound)
  }

  @ticks += 1
  for edit noise in @noises { noise.age += 1 }
  @noises.retain(noise => noise.age <= noise_memory_ticks)
  if is_winter or @plan == :wintering {
    @face_winter(edit sound, edit events)
  } else if @is_stopped() {
    @stay(edit sound, edit rng, edit events)
  } else {
    @travel(edit sound, edit events)
  }
}

// A pod that's under way goes on. Any other winters where it is, even if it has only just settled.
fn Pod.face_winter(edit self, edit sound: Sound, edit events: List<Event>) {
  @travel(edit sound, edit events)
  if @is_stopped() {
    @plan = :wintering
    @call_scouts_in(edit sound)
  }
}

fn Pod.travel(edit self, edit sound: Sound, edit events: List<Event>) {
  claim if @plan is :crossing(_) { @plan == old @plan }

  match @plan {
    :crossing(to) => @keep_crossing(to, edit sound, edit events)
    :retreating => if @is_all_at(@home(), sound) { @settle(@home(), sound) }
    :leaving => if @ticks > leaving_ticks { @leave(edit sound, edit events) }
    :searching | :gathering(_) | :wintering | :gone => {}
  }
}

fn Pod.call_scouts_in(edit self, edit sound: Sound) {
  claim only_scouts_head_for(@home(), sound, old sound)

  for edit scout in @scouts {
    invariant only_scouts_head_for(@search.home, sound, old sound)

    scout.rejoin(@search.home, edit sound)
  }
}

// Only a scout's course has changed, and only for home or the hole that it was counting on.
spec fn only_scouts_head_for(home: Point, now: Sound, before: Sound) -> Bool {
  now.whales.size == before.whales.size and every place, was in before.whales {
    whale = now.whales[place]
    is_homeward =
      whale.doing == :homing and (whale.refuge() == home or whale.refuge() == was.refuge())
    identical(whale, was) or (was.is_scout() and whale.is_same_but_for_course(was) and is_homeward)
  }
}

fn Pod.stay(edit self, edit sound: Sound, edit rng: Rng, edit events: List<Event>) {
  choice = if @is_nursing() { none } else { @choose(sound) }
  @search.choice = choice
  for edit scout in @scouts { scout.think(edit sound, edit @search, edit rng, edit events) }

  @plan = if choice is some(to) { :gathering(to) } else { :searching }
  @gathered_for = if choice is some(to) and @is_gathered(to) { @gathered_for + 1 } else { 0 }
  if choice is some(to) and @gathered_for > last_breath_ticks and sound.cross(@id, to) {
    @plan = :crossing(to)
  }
}

fn Pod.is_gathered(self, to: Point) -> Bool {
  @scouts.all(scout => scout.is_home() or scout.is_calling_about(to))
}

// The holes ahead that the pod has heard of.
pub fn Pod.prospects(self, sound: Sound) -> List<(Point, News)> {
  var prospects = List<(Point, News)>()
  for at, hole in sound.holes {
    if hole.news is some(news) and @search.is_ahead(at, hole) { prospects.push((at, news)) }
  }

  prospects
}

fn Pod.choose(self, sound: Sound) -> Point? {
  reachable = @prospects(sound).filter(((at, news)) => {
    @strokes_to_plan(at, news, sound) <= @search.strokes and not @finds_crowded(at, sound)
  })

  reachable.max_by(((at, news)) => appeal(at, news)).map(((at, _)) => at)
}

// A glimpse of a hole will be stale by the time that the pod has gathered. So it plans on fresh
// news only if a whale is staying in sight of the hole, or is on its way to.
fn Pod.strokes_to_plan(self, at: Point, news: News, sound: Sound) -> Int {
  if sound.whales.any(whale => whale.refuge().distance_to(at) <= crossing.sight) {
    crossing.strokes_needed(@home(), at, news)
  } else {
    crossing.strokes_to_try(@home(), at)
  }
}

pub fn Pod.finds_crowded(self, at: Point, sound: Sound) -> Bool {
  sound.whales.count(whale => whale.pod != @id and whale.refuge() == at) > largest_crowd
}

// A hole is better for being nearer the sea, and worse for each tick that its news has aged.
fn appeal(at: Point, news: News) -> Int { at.x - news.age }

pub fn Pod.outlook(self, to: Point, sound: Sound) -> Outlook {
  if @weakest(sound).refuge() == to { return :committed }
  if sound.is_ice_seen_at(to) { return :ice_seen }
  news = sound.news_of(to) else return :news_forgotten
  if news.is_fresh() { :news_confirmed } else { :news_stale(news) }
}

fn Pod.keep_crossing(edit self, to: Point, edit sound: Sound, edit events: List<Event>) {
  if @is_all_at(to, sound) { return @settle(to, sound) }

  // A pod that set out on stale news commits once that's confirmed, if it still has the air. Until
  // then, it turns back as soon as it hears of ice, or any of its whales has turned.
  outlook = @outlook(to, sound)
  if outlook == :committed or (outlook == :news_confirmed and sound.cross(@id, to)) { return }
  has_any_turned = @members.any(id => sound.whale(id)?.doing != :venturing(to))
  if outlook == :ice_seen or has_any_turned {
    sound.retreat(@id)
    @plan = :retreating
    events.push(:turned_back(@name))
  }
}

fn Pod.is_all_at(self, at: Point, sound: Sound) -> Bool {
  sound.whales.all(whale => whale.pod != @id or whale.is_at(at))
}

fn Pod.settle(edit self, home: Point, sound: Sound) {
  // Its leads are just the holes that it remembers, 6 meters or more ahead and under 70 meters off.
  claim every at: Point {
    is_remembered = any noise in old @noises { noise.at == at }
    @search.leads.has(at)
      == (is_remembered and at.x - home.x >= 600 and home.distance_to(at) < 7000)
  }

  @plan = if sound.holes.get(home)?.kind == :sea { :leaving } else { :searching }
  @search = Search { home, strokes: @search.strokes }
  @search.leads = @noises.map(noise => noise.at).filter(at => @is_worth_a_look(at))
  @scouts = scouts_of(@members)
  @ticks = 0
}

fn Pod.leave(edit self, edit sound: Sound, edit events: List<Event>) {
  for id in @members {
    if not sound.release(id) { panic("a whale missed the sea") }
  }

  @plan = :gone
  events.push(:reached_sea(@name, @members.size))
}
