test "the whole land fits in a tall canvas, and is in its middle" {
  var camera = Camera()
  camera.resize(vec2(800, 1000))
  expect camera.point_of(vec2(0, 0)) == vec2(0, 250)
  expect camera.place_under(vec2(800, 750)) == land_size
}

test "zooming keeps the place under the pointer where it is" {
  var camera = Camera()
  camera.pan_and_zoom(vec2(200, 100), vec2(200, 100), 4)
  expect camera.place_under(vec2(200, 100)) == vec2(100, 50)
  expect camera.pixels_per_cell() == 8
}

test "the land can't be lost" (moves: List<(i16, i16, u8)>) {
  var camera = Camera()
  for (across, down, scale) in moves {
    camera.pan_and_zoom(vec2(9, 9), vec2(F32(across), F32(down)), F32(scale) / 16)
    area = camera.area()
    expect area.top_left.x > -0.01 and area.top_left.x + area.size.x < 400.01
    expect area.top_left.y > -0.01 and area.top_left.y + area.size.y < 250.01
  }
}
