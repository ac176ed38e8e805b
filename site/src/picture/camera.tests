fn share(amount: u8) -> F32 { F32(amount) / 255 }

test "zooming keeps what's under the pointer there" (x: u8, y: u8) {
  uv = vec2(share(x), share(y))
  var camera = Camera()
  before = camera.place_at(uv)
  camera.drag(uv, uv, 3)
  expect (camera.place_at(uv) - before).length() < 0.01 and camera.view().size.x == 84
}

test "the view never leaves its bounds, in any window" (aspect: u8, drags: List<(u8, u8, u8)>) {
  var camera = Camera()
  camera.resize(0.1 + share(aspect) * 4)
  for (x, y, scale) in drags {
    camera.drag(vec2(0.5, 0.5), vec2(share(x), share(y)), share(scale) * 3)
    (start, end) = (camera.place_at(vec2(0, 0)), camera.place_at(vec2(1, 1)))
    expect start.x >= -6 and start.y >= -22 and end.x < 246.01 and end.y < 166.01
  }
}
