// A pod's scouts come and go, but the rest of it keeps company, so that a calf is never alone.
import ./whale { Whale }

pub fn are_companions(a: Whale, b: Whale) -> Bool {
  a.pod == b.pod and not a.is_scout() and not b.is_scout()
}

pub spec fn is_kept(whales: [Whale]) -> Bool {
  every a in whales {
    every b in whales {
      if are_companions(a, b) { are_in_step(a, b) }
    }
  }
}

spec fn are_in_step(a: Whale, b: Whale) -> Bool {
  a.refuge() == b.refuge()
    and (a.way == b.way or (a.way.strokes_left == 0 and b.way.strokes_left == 0))
    and if a.is_swimming() or b.is_swimming() { a.doing == b.doing }
}

// If a whale has to turn back, its companions turn with it.
pub fn turn_together(edit whales: [Whale]) {
  proved require is_kept(whales)
  claim is_kept(whales)
  claim every whale in whales { whale.is_scout() or not whale.must_turn() }
  claim every place, before in old whales {
    if any other in old whales { are_companions(before, other) and other.must_turn() } {
      before.doing is :venturing(_) and has_turned(whales[place], before)
    } else {
      identical(whales[place], before)
    }
  }

  turning = whales.filter(whale => whale.must_turn())
  for edit whale in whales {
    if turning.any(other => are_companions(whale, other)) { whale.turn_back() }
  }
}

pub spec fn has_turned(now: Whale, before: Whale) -> Bool {
  now.is_same_but_for_course(before) and now.way == before.way and now.doing == :homing
}

// Companions that all hold their course are still in step a tick later.
pub proof fn is_kept_by_a_tick(now: [Whale], before: [Whale]) {
  require is_kept(before) and now.size == before.size
  require every place, whale in now {
    whale.is_a_tick_after(before[place]) and holds_course(whale, before[place])
  }

  claim is_kept(now)
}

spec fn holds_course(now: Whale, before: Whale) -> Bool {
  if before.doing is :venturing(_) and not before.is_scout() { now.doing == before.doing }
}
