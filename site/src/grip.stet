// What a press is doing, from one frame to the next.

// A press only becomes a push after this many seconds. A finger waits longer than a mouse's button
// or a key does, since it may be the first of a pinch.
pub table Presser | push_delay: F32 {
  finger          | 0.25
  button          | 0.12
}

// A press has `landed` until the next frame, and is timed from then. Most of a slow frame may have
// passed before it began.
pub type Grip = loose | landed(by: Presser) | pressing(by: Presser, seconds: F32) | panning

pub fn Grip.after_frame(self, seconds: F32) -> Grip {
  match self {
    :landed(by) => :pressing(by, 0)
    :pressing(by, so_far) => :pressing(by, so_far + seconds)
    :loose | :panning => self
  }
}

pub fn Grip.is_pushing(self) -> Bool { self is :pressing(by, seconds) and seconds >= by.push_delay }

// Whether letting go now would be a tap, which pushes once.
pub fn Grip.is_tap(self) -> Bool { self is :landed(_) | :pressing(_, _) and not @is_pushing() }
