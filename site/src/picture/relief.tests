// A peak's volume, added up over squares that are a fiftieth of its radius wide.
fn volume_of(heap: Heap) -> F32 {
  var sum: F32 = 0
  for row in -50..=50 {
    for column in -50..=50 { sum += heap.peak_height(vec2(F32(column), F32(row)) / 50) }
  }

  sum * (heap.peak_radius() / 50).powi(2)
}

test "a peak's volume follows its owner's shells, from a small fortune to all that there is" {
  fortune = each(F32(3), 30, 3_000, 100_000)

  // A smooth peak has 1.31 for each fortune above the ground's, and gullies take some of that.
  expect 0.8 < volume_of(Heap { at: vec2(70.5, 30.5), fortune }) / (fortune - 2) < 1.32
}

test "the sea comes in over a moment, so someone who's broke for only a frame stays dry" {
  var relief = Relief(), shells = List.filled(grid.population, Shells(1))
  shells[0] = 0
  relief.ease_toward(shells, 1.0 / 60.0)
  expect relief.heaps.at(0, 0).dryness > 0.9
  relief.ease_toward(shells, 1)
  expect relief.heaps.at(0, 0).dryness < 0.01 and relief.heaps.at(1, 0).dryness == 1
}
