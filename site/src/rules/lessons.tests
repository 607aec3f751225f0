import ./walls { Barrier }

fn people_by_district(land: Land) -> List<Int> {
  District.all.map(district => land.homes.count(home => home == district))
}

test "the first lesson has each of the five customs, in a district of a good size" {
  land = Lesson.five_customs.land()
  for kind in Kind.all {
    expect land.homes.count(home => land.custom_of(home).kind == kind) > 4_000
  }
}

test "the strips are the same size, and keep their customs in order" {
  land = Lesson.stakes.land()
  expect people_by_district(land) == [25_000, 25_000, 25_000, 25_000, 0, 0]
  expect [99, 100, 200, 399].map(cell => land.custom_at(cell).amount) == [5, 10, 20, 50]
  expect land.walls.east.count(barrier => barrier == Barrier.gate) == 30
}

test "in every lesson, the walls stand just where two districts meet" {
  for lesson in Lesson.all {
    land = lesson.land()
    for cell in 0..grid.population - grid.width {
      expect (land.walls.south[cell] == :open)
        == (land.homes[cell] == land.homes[cell + grid.width])
    }
  }
}
