// What a press is doing, from one frame to the next.

// A press only becomes a push after this long, since it may be the first finger of a pinch.
const push_delay: F32 = 0.12

// A press has `landed` until the next frame, and is timed from then. Most of a slow frame may have
// passed before it began.
pub type Grip = loose | landed | pressing(seconds: F32) | panning

pub fn Grip.after_frame(self, seconds: F32) -> Grip {
  match self {
    :landed => :pressing(0)
    :pressing(so_far) => :pressing(so_far + seconds)
    :loose | :panning => self
  }
}

pub fn Grip.is_pushing(self) -> Bool { self is :pressing(seconds) and seconds >= push_delay }

// Whether letting go now would be a tap, which pushes once.
pub fn Grip.is_tap(self) -> Bool { self is :landed | :pressing(_) and not @is_pushing() }
