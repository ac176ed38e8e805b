// What the player does to the ice.
part of migration

// The first shove parts the floes this far, and each tick of pushing adds a little more.
pub const first_shove = 3200
const steady_push = 300

// The strength that it takes to part the floes this far.
fn Migration.cost_of(self, shove: Int) -> Int {
  if @phase() == :mild { shove } else { shove * 2 }
}

pub fn Migration.can_open_hole(self) -> Bool {
  @phase() != :freeze_up and @strength.left >= @cost_of(first_shove)
}

// The player pushes at the ice for one tick. That widens a hole that's near, or else opens one.
// The first push of a press draws a near hole instead, if it can. Returns whether the ice moved.
pub fn Migration.push(edit self, place: Vec2, is_first: Bool = false) -> ignorable Bool {
  claim identical(@season, old @season)
  claim if @has_at_most(0) { not result and identical(self, old self) }
  claim if not result { identical(self, old self) }
  claim identical(@sound.whales, old @sound.whales)
  claim every at: Point { @sound.news_of(at) == old @sound.news_of(at) }

  // Only the first push of a press takes any water away, at full cost, and only to put it at hand.
  // It never takes it from a whale, the inlet or the sea, or from within one and a half radii.
  spec hand = meters.to_point(meters.in_channel(place))
  claim every at, before in old @sound.holes {
    if @sound.radius_at(at) < before.radius {
      is_first
        and before.kind == :gap
        and not @sound.is_in_use(at)
        and before.radius * 3 / 2 < at.distance_to(hand) * 10 < 11_000
        and @sound.radius_at(hand) >= before.radius
        and old @strength.left - @strength.left == (if @has_at_most(300) { 6400 } else { 3200 })
    }
  }

  // Near a hole that shows it makes no second one. It only widens the nearest, or draws it to hand.
  claim if has_hole_near(old @sound, hand) {
    every at: Point {
      @sound.radius_at(at) <= old @sound.radius_at(at)
        or is_nearest_hole(old @sound, at, hand)
        or (at == hand and any from, _ in old @sound.holes {
          is_nearest_hole(old @sound, from, hand) and @sound.radius_at(from) == 0
        })
    }
  }

  if @phase() == :freeze_up or (meters.in_channel(place) - place).length() > 6 { return false }
  aim = meters.to_point(meters.in_channel(place))
  if is_first and @hole_to_draw(aim) is some(from) { @draw(from, aim) } else { @push_at(aim) }
}

spec fn has_hole_near(sound: Sound, hand: Point) -> Bool {
  any at, hole in sound.holes { hole.radius >= 500 and at.distance_to(hand) < 1100 }
}

// The hole shows, and no other that shows is nearer to the hand.
spec fn is_nearest_hole(sound: Sound, at: Point, hand: Point) -> Bool {
  sound.radius_at(at) >= 500 and every other, hole in sound.holes {
    hole.radius < 500 or other.distance_to(hand) >= at.distance_to(hand)
  }
}

// The hole shows, the aim is beyond 1.5 radii, and it's the only one that shows within 11 meters.
spec fn is_drawable(sound: Sound, from: Point, aim: Point) -> Bool {
  sound.can_draw(from)
    and sound.radius_at(from) >= 500
    and sound.radius_at(from) * 3 / 2 < from.distance_to(aim) * 10 < 11_000
    and every other, hole in sound.holes {
      other == from or hole.radius < 500 or other.distance_to(aim) >= 1100
    }
}

fn Migration.hole_to_draw(self, aim: Point) -> Point? {
  claim if result is some(drawn) { is_drawable(@sound, drawn, aim) }

  from = try @hole_to_push(aim)

  // A pool's ragged water reaches well past its radius.
  is_beside = from.distance_to(aim) * 10 > @radius_of(from) * 3 / 2
  has_room = @holes_near(aim).all(other => other == from or not @is_visible(other))
  if @is_visible(from) and is_beside and has_room and @sound.can_draw(from) { from } else { none }
}

fn Migration.draw(edit self, from: Point, to: Point) -> Bool {
  proved require is_drawable(@sound, from, to)

  // It costs what a new hole does, and is paid for in full or doesn't happen.
  spec cost = if old @has_at_most(300) { 6400 } else { 3200 }
  claim result == (old @strength.left >= cost)
  claim if result { @strength.left == old @strength.left - cost } else { identical(self, old self) }

  claim if result {
    @sound.radius_at(from) == 0 and @sound.radius_at(to) == max(old @sound.radius_at(from), 3200)
  }

  claim every at: Point {
    at == from or at == to or @sound.radius_at(at) == old @sound.radius_at(at)
  }

  if not @strength.spend(@cost_of(first_shove)) { return false }
  @sound.draw(from, to, max(@radius_of(from), first_shove))
  @announce_hole(to)
  true
}

fn Migration.push_at(edit self, aim: Point) -> Bool {
  // The player sees what a push has done: it widens a hole that shows, or opens one at hand.
  claim every at: Point {
    (before, now) = (old @sound.radius_at(at), @sound.radius_at(at))
    now == before
      or (before >= least_visible and at.distance_to(aim) < 1100)
      or (now >= first_shove and at.distance_to(aim) < 400)
  }

  claim if has_hole_near(old @sound, aim) {
    every at: Point {
      @sound.radius_at(at) == old @sound.radius_at(at) or is_nearest_hole(old @sound, at, aim)
    }
  }

  // Each millimeter costs one unit of strength, or two in the last five minutes.
  claim every at: Point {
    gain = @sound.radius_at(at) - old @sound.radius_at(at)
    gain == 0
      or old @strength.left - @strength.left == gain * (if @has_at_most(300) { 2 } else { 1 })
  }

  // Hearing a hole open isn't news of it.
  claim every at: Point { @sound.news_of(at) == old @sound.news_of(at) }

  at = @hole_to_push(aim) else aim
  is_new = not @is_visible(at)
  shove = if is_new { first_shove } else { min(steady_push, hole.widest - @radius_of(at)) }
  if shove == 0 or not @strength.spend(@cost_of(shove)) { return false }

  @sound.open(at, shove)
  if is_new { @announce_hole(at) }
  true
}

fn Migration.announce_hole(edit self, at: Point) {
  @events.push(:cracked(at))
  for edit pod in @pods { pod.hear_ice(at) }
}

// The nearest hole that shows, or else one that has frozen. A drawn hole's old place is bare ice.
fn Migration.hole_to_push(self, aim: Point) -> Point? {
  claim if has_hole_near(@sound, aim) { result is some(at) and is_nearest_hole(@sound, at, aim) }

  near = @holes_near(aim).filter(hole => @sound.holes.get(hole)?.is_drawn_away == false)
  prove every at, hole in @sound.holes {
    if hole.radius >= 500 and at.distance_to(aim) < 1100 { near.has(at) }
  }

  near.min_by(hole => (not @is_visible(hole), hole.distance_to(aim)))
}
