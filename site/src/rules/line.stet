// Taking turns to breathe. All the whales stand in one line, from the least air to the most, and at
// each turn every hole admits the first few that are at it.
import ./chart { Point }
import ./hole { Hole }
import ./whale { Whale }

pub const most_whales = 32
pub const turn_ticks = 3 * chart.ticks_per_second

// Why nobody drowns in a crowd: each whale has the air to wait out a whole turn for every whale
// ahead of it. A swimmer's reserve is enough for the last place in the line.
pub spec fn can_all_wait(line: [Whale], until_turn: Int) -> Bool {
  every place, whale in line {
    whale.doing == :breathing or whale.air > until_turn + place * turn_ticks
  }
}

pub spec fn is_never_crowded(line: [Whale], holes: Map<Point, Hole>) -> Bool {
  every at: Point { breathing_at(line, at) <= places_at(holes, at) }
}

pub fn breathing_at(line: [Whale], hole: Point) -> Int {
  line.count(whale => whale.is_breathing_at(hole))
}

pub fn places_at(holes: Map<Point, Hole>, at: Point) -> Int { holes.get(at)?.places() else 0 }

// Nobody is left waiting while a place is free, or while a whale with more air breathes there.
pub spec fn is_fair(line: [Whale], holes: Map<Point, Hole>) -> Bool {
  every waiter in line {
    if waiter.doing == :waiting {
      breathing_at(line, waiter.refuge()) >= places_at(holes, waiter.refuge())
        and every other in line {
          if other.is_breathing_at(waiter.refuge()) { other.air <= waiter.air }
        }
    }
  }
}

// The whales at the surface go under, and others take their places.
pub fn take_turn(edit line: List<Whale>, holes: Map<Point, Hole>) {
  proved require line.size <= most_whales
  proved require every place, whale in line { whale.air > place * turn_ticks }
  proved require every whale in line { whale.is_swimming() or places_at(holes, whale.refuge()) > 0 }
  claim is_never_crowded(line, holes)
  claim is_fair(line, holes)
  claim can_all_wait(line, turn_ticks)
  claim line.size == old line.size
  claim every whale in line {
    any before in old line { is_same_but_for_turn(whale, before) }
  }

  claim every before in old line {
    any whale in line { is_same_but_for_turn(whale, before) }
  }

  make_room(edit line)
  sort_by_air(edit line)
  admit(edit line, holes)
  send_first_to_back(edit line)
}

pub spec fn is_same_but_for_turn(a: Whale, b: Whale) -> Bool {
  (a.id, a.pod, a.effort, a.air, a.way) == (b.id, b.pod, b.effort, b.air, b.way)
    and if a.is_swimming() or b.is_swimming() { a.doing == b.doing }
}

fn make_room(edit line: [Whale]) {
  claim every place, whale in line {
    whale.doing != :breathing and is_same_but_for_turn(whale, (old line)[place])
  }

  for edit whale in line { whale.make_room() }
}

spec fn is_sorted_by_air(line: [Whale]) -> Bool {
  every later in 0..line.size {
    every earlier in 0..later { line[earlier].air <= line[later].air }
  }
}

// This is an insertion sort, since swapping two neighbors plainly leaves both with enough air for
// their new places. The line is nearly in order already.
fn sort_by_air(edit line: [Whale]) {
  proved require every place, whale in line { whale.air > place * turn_ticks }
  claim every place, whale in line { whale.air > place * turn_ticks }
  claim is_permutation(line, old line)
  claim is_sorted_by_air(line)

  for next in 0..line.size {
    var moving = next
    while moving > 0 and line[moving].air < line[moving - 1].air {
      // The whale that moves back has more air than the one that could already wait there.
      invariant every place, whale in line { whale.air > place * turn_ticks }
      invariant is_permutation(line, old line)
      invariant every b in 0..=next {
        every a in 0..b { b == moving or line[a].air <= line[b].air }
      }

      line.swap(moving - 1, moving)
      moving -= 1
    }
  }
}

fn admit(edit line: [Whale], holes: Map<Point, Hole>) {
  proved require every whale in line { whale.doing != :breathing }
  proved require is_sorted_by_air(line)
  claim every place, whale in line { is_same_but_for_turn(whale, (old line)[place]) }
  claim is_never_crowded(line, holes)
  claim is_fair(line, holes)
  claim if line.size > 0 and line[0].doing == :waiting { places_at(holes, line[0].refuge()) == 0 }

  for next in 0..line.size {
    invariant every place in next..line.size { line[place].doing != :breathing }
    invariant every place in 0..next {
      if line[place].doing == :waiting {
        breathing_at(line, line[place].refuge()) >= places_at(holes, line[place].refuge())
          and every later in place..line.size {
            not line[later].is_breathing_at(line[place].refuge())
          }
      }
    }

    at = line[next].refuge()
    if breathing_at(line, at) < places_at(holes, at) { line[next].surface() }
  }
}

// The first whale has either been served or is away, so everyone else can move up a place.
fn send_first_to_back(edit line: List<Whale>) {
  proved require line.size <= most_whales
  proved require every place, whale in line { whale.air > place * turn_ticks }
  proved require if line.size > 0 { line[0].doing != :waiting }
  claim can_all_wait(line, turn_ticks)
  claim is_permutation(line, old line)
  claim every at: Point { breathing_at(line, at) == breathing_at(old line, at) }

  if not line.is_empty() { line.push(line.remove(0)) }
}
