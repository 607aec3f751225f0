// A peak's volume, added up over squares that are a fiftieth of its radius wide.
fn volume_of(heap: Heap) -> F32 {
  var sum: F32 = 0
  for row in -50..=50 {
    for column in -50..=50 { sum += heap.peak_height(vec2(F32(column), F32(row)) / 50) }
  }

  sum * (heap.peak_radius() / 50).powi(2)
}

test "a peak's volume follows its owner's shells, from a small fortune to all that there is" {
  fortune = each(F32(3), 30, 3_000, 100_000)

  // A smooth peak has 1.31 for each fortune above the ground's, and gullies take some of that.
  expect 0.8 < volume_of(Heap { at: vec2(70.5, 30.5), fortune }) / (fortune - 2) < 1.32
}
