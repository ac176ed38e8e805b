test "a slow frame between a pinch's two fingers doesn't turn it into a push" {
  expect not Grip.landed(:finger).after_frame(0.25).is_pushing()
}

test "a button's press is a tap for an eighth of a second, and then a push" {
  var grip = Grip.landed(:button)
  for frames in 0..20 {
    expect (grip.is_tap(), grip.is_pushing()) == (frames <= 8, frames > 8)
    grip = grip.after_frame(0.016)
  }
}

test "a finger is a tap for a quarter of a second, and then a push, however the frames fall" (
  milliseconds: List<u8>,
) {
  var grip = Grip.landed(:finger).after_frame(0), held = 0
  for frame in milliseconds {
    grip = grip.after_frame(F32(frame) / 1000)
    held += frame
    if held < 250 { expect grip.is_tap() and not grip.is_pushing() }
    if held > 250 { expect grip.is_pushing() and not grip.is_tap() }
  }
}

test "a pan never pushes, however long it lasts" (frames: List<F32>) {
  var grip = Grip.panning
  for seconds in frames { grip = grip.after_frame(seconds) }
  expect not grip.is_pushing() and not grip.is_tap()
}
