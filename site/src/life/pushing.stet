// What the player does to the ice. `effect_of_push` chooses what a push is to do, and
// `Migration.push` pays for that and does it. The spot where a push lands is its `hand`.
part of migration

// A new hole has this radius, and each push that widens a hole adds a little more.
const new_radius = 3200
const widening = 300

// A press that's up to this many meters outside the ice that can move lands at that ice's edge.
const reach_past_edge: F32 = 6

// Radii are in millimeters, and distances in centimeters.
const millimeters_per_centimeter = 10

type Effect = open(at: Point) | reopen(at: Point) | widen(at: Point) | draw(from: Point, to: Point)

fn effect_of_push(hand: Point, is_first: Bool, sound: Sound) -> Effect {
  claim if result is :draw(from, to) { is_first and to == hand and is_drawable(sound, from, hand) }
  claim if result is :widen(at) { sound.radius_at(at) >= 500 and at.distance_to(hand) < 1100 }
  claim if result is :open(at) | :reopen(at) { at.distance_to(hand) < 400 }
  claim if has_hole_near(sound, hand) {
    result is :widen(at) | :draw(at, _) and is_nearest_hole(sound, at, hand)
  }

  showing = spacing.showing_holes_near(hand, sound)
  if nearest_to(hand, showing) is some(at) {
    is_alone = showing.all(other => other == at)
    is_drawn = is_first and is_alone and is_beside(hand, at, sound) and sound.can_draw(at)
    return if is_drawn { :draw(at, hand) } else { :widen(at) }
  }

  // A drawn hole's old place is bare ice.
  frozen =
    spacing.frozen_holes_near(hand, sound).filter(at => sound.holes.get(at)?.is_drawn_away == false)
  if nearest_to(hand, frozen) is some(at) { :reopen(at) } else { :open(hand) }
}

// Of two that are as near as each other, it's the older.
fn nearest_to(hand: Point, holes: [Point]) -> Point? { holes.min_by(at => at.distance_to(hand)) }

// A pool's ragged water reaches well past its radius.
fn is_beside(hand: Point, at: Point, sound: Sound) -> Bool {
  at.distance_to(hand) * millimeters_per_centimeter > radius_of(at, sound) * 3 / 2
}

fn radius_of(at: Point, sound: Sound) -> Radius { sound.holes.get(at)?.radius else 0 }

// The player pushes at the ice for one tick, with the pointer at `pressed`, which is in meters.
// `is_first` is whether the press has only just begun. Returns whether the ice moved.
pub fn Migration.push(edit self, pressed: Vec2, is_first: Bool = false) -> ignorable Bool {
  spec hand = meters.to_point(meters.in_channel(pressed))
  claim identical(@season, old @season)
  claim if @is_out_of_time() { not result and identical(self, old self) }
  claim if not result { identical(self, old self) }
  claim identical(@sound.whales, old @sound.whales)

  // Hearing a hole open isn't news of it.
  claim every at: Point { @sound.news_of(at) == old @sound.news_of(at) }

  // Only the first push of a press takes any water away, at full cost, and only to put it at hand.
  // It never takes it from a whale, the inlet or the sea, or from within one and a half radii.
  claim every at, before in old @sound.holes {
    if @sound.radius_at(at) < before.radius {
      is_first
        and before.kind == :gap
        and not @sound.is_in_use(at)
        and before.radius * 3 / 2 < millimeters_between(at, hand) < 11_000
        and @sound.radius_at(hand) >= before.radius
        and old @strength.left - @strength.left == 3200 * @cost_per_millimeter()
    }
  }

  // Near a hole that shows it makes no second one. It only widens the nearest, or draws it to hand.
  claim if has_hole_near(old @sound, hand) {
    every at: Point {
      @sound.radius_at(at) <= old @sound.radius_at(at)
        or is_nearest_hole(old @sound, at, hand)
        or (at == hand and any from, _ in old @sound.holes {
          is_nearest_hole(old @sound, from, hand) and @sound.radius_at(from) == 0
        })
    }
  }

  // The player sees what a push that takes no water has done: it widens a hole that shows, or opens
  // one at hand, and each millimeter is paid for.
  claim has_lost_water(@sound, old @sound) or every at: Point {
    (before, now) = (old @sound.radius_at(at), @sound.radius_at(at))
    now == before
      or (before >= 500 and at.distance_to(hand) < 1100)
      or (now >= 3200 and at.distance_to(hand) < 400)
  }

  claim has_lost_water(@sound, old @sound) or every at: Point {
    gain = @sound.radius_at(at) - old @sound.radius_at(at)
    gain == 0 or old @strength.left - @strength.left == gain * @cost_per_millimeter()
  }

  on_ice = meters.in_channel(pressed)
  if @phase() == :freeze_up or (on_ice - pressed).length() > reach_past_edge { return false }
  match effect_of_push(meters.to_point(on_ice), is_first, @sound) {
    :open(at) | :reopen(at) => @open_hole(at)
    :widen(at) => @widen_hole(at)
    :draw(from, to) => @draw_hole(from, to)
  }
}

pub fn Migration.can_open_hole(self) -> Bool {
  @phase() != :freeze_up and @strength.left >= @cost_of(new_radius)
}

// The strength that it takes to part the floes this far.
fn Migration.cost_of(self, shove: Int) -> Int {
  if @phase() == :mild { shove } else { shove * 2 }
}

fn Migration.open_hole(edit self, at: Point) -> Bool {
  claim every other: Point { @sound.news_of(other) == old @sound.news_of(other) }

  if not @strength.spend(@cost_of(new_radius)) { return false }
  @sound.open(at, new_radius)
  @announce_hole(at)
  true
}

fn Migration.widen_hole(edit self, at: Point) -> Bool {
  claim every other: Point { @sound.news_of(other) == old @sound.news_of(other) }

  shove = min(widening, hole.widest - radius_of(at, @sound))
  if shove == 0 or not @strength.spend(@cost_of(shove)) { return false }
  @sound.open(at, shove)
  true
}

fn Migration.draw_hole(edit self, from: Point, hand: Point) -> Bool {
  proved require is_drawable(@sound, from, hand)

  // It costs what a new hole does, and is paid for in full or doesn't happen.
  spec cost = 3200 * old @cost_per_millimeter()
  claim result == (old @strength.left >= cost)
  claim if result { @strength.left == old @strength.left - cost } else { identical(self, old self) }

  claim if result {
    @sound.radius_at(from) == 0 and @sound.radius_at(hand) == max(old @sound.radius_at(from), 3200)
  }

  claim every at: Point {
    at == from or at == hand or @sound.radius_at(at) == old @sound.radius_at(at)
  }

  claim every at: Point { @sound.news_of(at) == old @sound.news_of(at) }

  if not @strength.spend(@cost_of(new_radius)) { return false }
  @sound.draw(from, hand, max(radius_of(from, @sound), new_radius))
  @announce_hole(hand)
  true
}

fn Migration.announce_hole(edit self, at: Point) {
  @events.push(:cracked(at))
  for edit pod in @pods { pod.hear_ice(at) }
}

// ## What the claims mean
// These state their figures for themselves, so that a slip in the code can't change them too.

spec fn Migration.cost_per_millimeter(self) -> Int {
  if @is_in_last_five_minutes() { 2 } else { 1 }
}

spec fn millimeters_between(a: Point, b: Point) -> Int { a.distance_to(b) * 10 }

spec fn has_lost_water(now: Sound, before: Sound) -> Bool {
  any at, was in before.holes { now.radius_at(at) < was.radius }
}

spec fn has_hole_near(sound: Sound, hand: Point) -> Bool {
  any at, hole in sound.holes { hole.radius >= 500 and at.distance_to(hand) < 1100 }
}

// The hole shows, and no other that shows is nearer to the hand.
spec fn is_nearest_hole(sound: Sound, at: Point, hand: Point) -> Bool {
  sound.radius_at(at) >= 500 and every other, hole in sound.holes {
    hole.radius < 500 or other.distance_to(hand) >= at.distance_to(hand)
  }
}

// The hole shows, the hand is beyond 1.5 radii, and it's the only one that shows within 11 meters.
spec fn is_drawable(sound: Sound, from: Point, hand: Point) -> Bool {
  sound.can_draw(from)
    and sound.radius_at(from) >= 500
    and sound.radius_at(from) * 3 / 2 < millimeters_between(from, hand) < 11_000
    and every other, hole in sound.holes {
      other == from or hole.radius < 500 or other.distance_to(hand) >= 1100
    }
}
