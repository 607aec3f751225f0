import ./lessons { Lesson }

test "a land comes back from its JSON, which takes under 140 KB" {
  for lesson in Lesson.all {
    text = json.encode(Sketch.of(lesson.land()))
    expect text.size < 140_000 and json.decode<Sketch>(text).land() == lesson.land()
  }
}

// Lands that have been saved would be misread if the districts or the barriers changed their order.
test "each code keeps its meaning" {
  var sketch = Sketch.of(Land())
  for k in 0..6 { sketch.cells[k] = u8([1, 11, 21, 33, 36, 53][k]) }
  land = sketch.land()
  expect land.homes[..6] == [:pearl, :coral, :jade, :iris, :amber, :azure]
  expect land.walls.east[..6] == [:open, :open, :wall, :gate, :open, :gate]
  expect land.walls.south[..6] == [:wall, :gate, :open, :open, :open, :gate]
}
