// The holes and the whales together. Other modules can only change a Sound through these methods,
// so its claims hold whatever the pods, the tide or the player do.
import ./chart { Point, Way }
import ./company
import ./crossing { sight }
import ./hole { Hole, Kind, News, Radius, fresh_ticks, thin_ice_ticks }
import ./line { breathing_at, can_all_wait, is_never_crowded }
import ./whale { Effort, Whale, full_lungs, least_effort, reserve }

pub type Sound {
  pub readonly holes: Map<Point, Hole> = Map(),
  pub readonly whales: List<Whale> = [],
  pub readonly until_turn: Int = line.turn_ticks,
}
  claim @whales.size <= line.most_whales and 0 < @until_turn <= line.turn_ticks
  claim can_all_wait(@whales, @until_turn)
  claim is_never_crowded(@whales, @holes)
  claim company.is_kept(@whales)
  claim every whale in @whales { can_count_on_refuge(whale, @holes) }

// A whale that's at a hole has it open. A swimmer's refuge may close, but the swimmer would be out
// of air to spend before that ice could grow too thick to break.
spec fn can_count_on_refuge(whale: Whale, holes: Map<Point, Hole>) -> Bool {
  refuge = holes.get(whale.refuge()) else return false
  if not whale.is_swimming() { return refuge.is_open() }
  (refuge.closed_for - fresh_ticks) * least_effort <= full_lungs - whale.air
}

pub proof fn no_refuge_has_been_shut_for_26_seconds(sound: Sound) {
  claim every whale in sound.whales {
    sound.holes.get(whale.refuge()) is some(refuge)
      and refuge.closed_for < 26 * chart.ticks_per_second
  }
}

pub proof fn only_scouts_leave_their_pods(sound: Sound) {
  claim every a in sound.whales {
    every b in sound.whales {
      if a.pod == b.pod and a.position() != b.position() { a.is_scout() or b.is_scout() }
    }
  }
}

pub fn Sound.new() -> Sound { Sound {} }

pub fn Sound.whale(self, id: Int) -> Whale? { @whales.first_where(whale => whale.id == id) }

pub spec fn Sound.radius_at(self, at: Point) -> Int { @holes.get(at)?.radius else 0 }

pub spec fn Sound.is_in_use(self, at: Point) -> Bool {
  any whale in @whales { whale.is_at(at) }
}

// Opens a hole, or widens the one that's there.
pub fn Sound.open(edit self, at: Point, by: Radius, kind: Kind = :gap) {
  claim identical(@whales, old @whales)
  claim @radius_at(at) == min(old @radius_at(at) + by, hole.widest)
  claim if @holes.get(at) is some(now) { now.kind == ((old @holes).get(at)?.kind else kind) }
  claim every other: Point { other == at or @holes.get(other) == (old @holes).get(other) }

  // The whales know nothing of it until one of them sees it.
  claim @news_of(at) == old @news_of(at)

  if by > 0 { @holes.get_or_insert(at, Hole(kind, 0)).widen(by) }
}

// A hole stays open while a whale is at it. One that's on its way there can break the new ice.
pub fn Sound.can_draw(self, from: Point) -> Bool {
  @holes.get(from)?.kind == :gap and not whale.is_any_at(@whales, from)
}

// Closes a hole, and opens it again somewhere else. Any water that's there already is part of it.
pub fn Sound.draw(edit self, from: Point, to: Point, radius: Radius) {
  proved require @can_draw(from) and from != to
  claim identical(@whales, old @whales)
  claim @radius_at(from) == 0 and @radius_at(to) == max(old @radius_at(to), radius)
  claim every at: Point {
    at == from or at == to or @holes.get(at) == (old @holes).get(at)
  }

  // The whales know nothing of it until one of them sees it.
  claim every at: Point { @news_of(at) == old @news_of(at) }

  if edit @holes.get(from) is some(left) { left.draw_away() }
  if radius > 0 { @holes.get_or_insert(to, Hole(:gap, 0)).widen_to(radius) }
}

// Returns false if the sound is full, there's no open hole there, or the whale's family is
// elsewhere.
pub fn Sound.add_whale(edit self, id: Int, pod: Int, effort: Effort, at: Point) -> Bool {
  claim @whales.size == old @whales.size + Int(result)
  claim every place, before in old @whales { identical(@whales[place], before) }

  if @whales.size == line.most_whales or line.places_at(@holes, at) == 0 { return false }
  newcomer = Whale(id, pod, effort, at)
  if @whales.any(other => company.are_companions(newcomer, other) and not other.is_at(at)) {
    return false
  }

  @whales.push(newcomer)
  true
}

// A whale that's at the sea swims away. That's the only way to leave the sound.
pub fn Sound.release(edit self, id: Int) -> Bool {
  claim @whales.size == old @whales.size - Int(result)
  claim if result {
    any place, leaver in old @whales {
      leaver.id == id
        and @holes.get(leaver.position())?.kind == :sea
        and not leaver.is_swimming()
        and @whales == (old @whales)[..place] + (old @whales)[place + 1..]
    }
  } else {
    identical(self, old self)
  }

  place = @whales.find_where(whale => whale.id == id) else return false
  if not @is_at_sea(@whales[place]) { return false }
  _ = @whales.remove(place)
  true
}

fn Sound.is_at_sea(self, whale: Whale) -> Bool {
  not whale.is_swimming() and @holes.get(whale.refuge())?.kind == :sea
}

// ## Orders

// Only a scout takes an order by itself. Any other whale ignores it, and moves with its pod.
fn Sound.place_of_scout(self, id: Int) -> Int? {
  @whales.find_where(whale => whale.id == id and whale.is_scout())
}

spec fn Sound.is_same_but_for_scout(self, before: Sound, id: Int) -> Bool {
  identical(@holes, before.holes)
    and @whales.size == before.whales.size
    and every place, was in before.whales {
      if was.id == id and was.is_scout() {
        @whales[place].is_same_but_for_course(was) and @may_count_on(was, @whales[place].refuge())
      } else {
        identical(@whales[place], was)
      }
    }
}

spec fn Sound.may_count_on(self, whale: Whale, refuge: Point) -> Bool {
  refuge == whale.refuge() or (@holes.get(refuge)?.news is some(news) and not is_stale(news))
}

// Sends a scout out from its refuge, or changes its course.
pub fn Sound.steer(edit self, id: Int, goal: Point) {
  claim @is_same_but_for_scout(old self, id)

  place = @place_of_scout(id) else return
  @whales[place].venture(goal)
}

pub fn Sound.recall(edit self, id: Int) {
  claim @is_same_but_for_scout(old self, id)

  place = @place_of_scout(id) else return
  @whales[place].turn_back()
}

// Sends a scout to another hole, if the news of it is fresh and the scout has the air.
pub fn Sound.send(edit self, id: Int, to: Point) -> Bool {
  claim @is_same_but_for_scout(old self, id)

  place = @place_of_scout(id) else return false
  if @news_of(to)?.is_fresh() != true or not @whales[place].can_reach(to) { return false }
  @whales[place].head_for(to)
  true
}

pub fn Sound.news_of(self, at: Point) -> News? { try @holes.get(at)?.news }

// Having no news isn't enough, since old news is forgotten. But a whale calls about any open hole
// that it has in sight.
pub fn Sound.is_ice_seen_at(self, at: Point) -> Bool {
  @news_of(at) is none and @whales.any(whale => whale.position().distance_to(at) <= sight)
}

spec fn is_stale(news: News) -> Bool { news.age > 5 * chart.ticks_per_second }

// On stale news, a whale also needs the air to come within 12 meters of the hole, and go back.
spec fn has_air_for_crossing(whale: Whale, to: Point, news: News) -> Bool {
  (strokes, spare) = (whale.position().strokes_to(to), whale.air - reserve)
  spare >= whale.effort * strokes
    and if is_stale(news) { spare >= whale.effort * 2 * (strokes - 1200 / chart.stride) }
}

pub fn Sound.can_cross(self, pod: Int, to: Point) -> Bool {
  claim result
    == (@holes.get(to)?.news is some(heard) and every whale in @whales {
      if whale.pod == pod { has_air_for_crossing(whale, to, heard) }
    })

  news = @news_of(to) else return false
  @whales.all(whale => whale.pod != pod or crossing.can_attempt(whale, to, news))
}

// On stale news, the hole behind a whale stays its way back.
spec fn has_set_out(now: Whale, before: Whale, to: Point, news: News) -> Bool {
  now.is_same_but_for_course(before)
    and crossing.is_bound_for(now, to)
    and if is_stale(news) {
      now.doing == :venturing(to) and now.way == before.way
    } else {
      now.doing == :homing and now.way == Way(before.position(), to)
    }
}

// The whole pod sets out, or none of it does.
pub fn Sound.cross(edit self, pod: Int, to: Point) -> Bool {
  claim result == old @can_cross(pod, to)
  claim if not result { identical(self, old self) }
  claim @whales.size == old @whales.size
  claim if result {
    every place, before in old @whales {
      if before.pod == pod {
        before.range() >= before.position().distance_to(to)
          and (old @news_of(to)) is some(heard)
          and has_set_out(@whales[place], before, to, heard)
      } else {
        identical(@whales[place], before)
      }
    }
  }

  if not @can_cross(pod, to) { return false }
  news = @news_of(to) else return false
  for place in 0..@whales.size {
    invariant @whales.size == old @whales.size
    invariant every other, before in old @whales {
      if before.pod == pod and other < place {
        has_set_out(@whales[other], before, to, news)
      } else {
        identical(@whales[other], before)
      }
    }

    invariant can_all_wait(@whales, @until_turn) and is_never_crowded(@whales, @holes)
    invariant every whale in @whales { can_count_on_refuge(whale, @holes) }

    if @whales[place].pod == pod { crossing.attempt(edit @whales[place], to, news) }
  }

  true
}

// The whole pod turns back.
pub fn Sound.retreat(edit self, pod: Int) {
  claim @whales.size == old @whales.size
  claim every place, before in old @whales { has_retreated(@whales[place], before, pod) }

  turn_back(edit @whales, pod)
}

spec fn has_retreated(now: Whale, before: Whale, pod: Int) -> Bool {
  if before.pod != pod or not before.is_swimming() { return identical(now, before) }
  company.has_turned(now, before)
}

fn turn_back(edit whales: [Whale], pod: Int) {
  claim every place, before in old whales { has_retreated(whales[place], before, pod) }
  claim every at: Point { breathing_at(whales, at) == breathing_at(old whales, at) }

  for edit whale in whales {
    if whale.pod == pod { whale.turn_back() }
  }
}

// ## Time

// `growth` says how much ice grows in this tick at each place.
pub fn Sound.tick(edit self, growth: pure fn(Point) -> Radius) {
  claim never panics
  claim @whales.size == old @whales.size

  // Places are given out every three seconds.
  claim if old @until_turn == 1 {
    @until_turn == 3 * chart.ticks_per_second and line.is_fair(@whales, @holes)
  } else {
    @until_turn == old @until_turn - 1 and has_same_breathers(@whales, old @whales)
  }

  // Each whale has its tick, though the line may change its order.
  claim every before in old @whales {
    any whale in @whales { whale.is_a_tick_after(before) }
  }

  claim every whale in @whales {
    any before in old @whales { whale.is_a_tick_after(before) }
  }

  // Ice grows over each gap that no whale is at.
  claim every at, before in old @holes {
    if not @is_in_use(at) { has_frozen(@holes.get(at), before, growth(at)) }
  }

  // It makes no new hole, and news grows older until a whale has the hole in sight.
  claim every at, now in @holes {
    (old @holes).get(at) is some(before)
      and now.kind == before.kind
      and is_news_honest(now, before, @whales, at)
  }

  // Ice is seen just where there is some, even if the hole that was there has left no trace.
  claim every at: Point {
    is_in_sight = any whale in @whales { whale.position().distance_to(at) <= 1400 }
    @is_ice_seen_at(at) == (is_in_sight and @radius_at(at) == 0)
  }

  move_whales(edit @whales, @holes, @until_turn)
  tend_holes(edit @holes, @whales, growth)
  @until_turn -= 1
  if @until_turn == 0 {
    line.take_turn(edit @whales, @holes)
    @until_turn = line.turn_ticks
  }
}

// Once a hole has closed, its ice ages by each tick, until there's no trace of it.
spec fn has_frozen(now: Hole?, before: Hole, growth: Radius) -> Bool {
  after = now else return before.closed_for + 1 >= hole.memory_ticks
  after.radius == (if before.kind == :gap { max(before.radius - growth, 0) } else { before.radius })
    and if before.radius == 0 {
      after.closed_for == min(before.closed_for + 1, hole.memory_ticks)
    }
}

// A whale sees whether a hole is open from 14 meters, and no farther.
spec fn is_news_honest(now: Hole, before: Hole, whales: [Whale], at: Point) -> Bool {
  is_seen = any whale in whales { whale.position().distance_to(at) <= 1400 }
  if is_seen {
    return now.news == if now.is_open() { some(News { age: 0, radius: now.radius }) } else { none }
  }

  heard = before.news else return now.news is none
  news = now.news else return heard.age == hole.memory_ticks
  news.age == heard.age + 1 and news.radius == heard.radius
}

spec fn has_same_breathers(now: [Whale], before: [Whale]) -> Bool {
  now.size == before.size and every place, whale in now {
    (whale.doing == :breathing) == (before[place].doing == :breathing)
  }
}

// What's true of a whale that has had its tick, while its refuge has yet to.
spec fn is_a_tick_ahead(whale: Whale, holes: Map<Point, Hole>) -> Bool {
  refuge = holes.get(whale.refuge()) else return false
  refuge.closed_for < thin_ice_ticks
    and if whale.is_swimming() {
      (refuge.closed_for + 1 - fresh_ticks) * least_effort <= full_lungs - whale.air
    }
}

fn move_whales(edit whales: [Whale], holes: Map<Point, Hole>, until_turn: Int) {
  proved require whales.size <= line.most_whales and 0 < until_turn <= line.turn_ticks
  proved require can_all_wait(whales, until_turn) and company.is_kept(whales)
  proved require every whale in whales { can_count_on_refuge(whale, holes) }
  claim every place, whale in whales { whale.air > until_turn - 1 + place * line.turn_ticks }
  claim every place, whale in whales { whale.is_a_tick_after((old whales)[place]) }
  claim has_same_breathers(whales, old whales) and company.is_kept(whales)
  claim every whale in whales { is_a_tick_ahead(whale, holes) }
  claim every at: Point { breathing_at(whales, at) == breathing_at(old whales, at) }

  company.turn_together(edit whales)
  spec turned = whales
  for edit whale in whales { whale.tick() }
  proof company.is_kept_by_a_tick(whales, turned)
}

fn tend_holes(edit holes: Map<Point, Hole>, whales: [Whale], growth: pure fn(Point) -> Radius) {
  proved require every whale in whales { is_a_tick_ahead(whale, holes) }
  proved require is_never_crowded(whales, holes)
  claim every whale in whales { can_count_on_refuge(whale, holes) }
  claim is_never_crowded(whales, holes)
  claim every at, before in old holes {
    if every whale in whales { not whale.is_at(at) } {
      has_frozen(holes.get(at), before, growth(at))
    }
  }

  claim every at, now in holes {
    (old holes).get(at) is some(before)
      and now.kind == before.kind
      and is_news_honest(now, before, whales, at)
  }

  for at, edit hole in holes {
    invariant every key, before in old holes {
      holes.get(key) is some(now)
        and if _rest.has(key) {
          identical(now, before)
        } else {
          is_tended(now, before, whales, key, growth(key))
        }
    }

    tend(edit hole, whales, at, growth(at))
  }

  prove every whale in whales { can_count_on_refuge(whale, holes) }
  holes.retain((_, hole) => not hole.is_gone())
}

spec fn is_tended(now: Hole, before: Hole, whales: [Whale], at: Point, growth: Radius) -> Bool {
  is_in_use = any whale in whales { whale.is_at(at) }
  now.kind == before.kind
    and now.closed_for <= before.closed_for + 1
    and is_news_honest(now, before, whales, at)
    and if is_in_use {
      now.is_open() and now.places() >= before.places()
    } else {
      has_frozen(now, before, growth)
    }
}

fn tend(edit hole: Hole, whales: [Whale], at: Point, growth: Radius) {
  proved require every whale in whales {
    if whale.is_at(at) { hole.closed_for <= thin_ice_ticks }
  }

  claim is_tended(hole, old hole, whales, at, growth)

  if whale.is_any_at(whales, at) { hole.keep_open() } else { hole.freeze(growth) }
  if whales.any(whale => whale.position().distance_to(at) <= sight) { hole.report() }
}
