import ./walls { Barrier }

fn people_by_district(land: Land) -> List<Int> {
  District.all.map(district => land.homes.count(home => home == district))
}

test "the first lesson has each of the five customs, in a district of a good size" {
  land = Lesson.five_customs.land()
  for kind in Kind.all {
    expect land.homes.count(home => land.custom_of(home).kind == kind) > 4_000
  }
}

test "the strips are the same size, and keep their customs in order" {
  land = Lesson.stakes.land()
  expect people_by_district(land) == [25_000, 25_000, 25_000, 25_000, 0, 0]
  expect [99, 100, 200, 399].map(cell => land.custom_at(cell).amount) == [5, 10, 20, 50]
  expect land.walls.east.count(barrier => barrier == Barrier.gate) == 30
}

test "in every lesson, the walls stand just where two districts meet" {
  for lesson in Lesson.all {
    land = lesson.land()
    for cell in 0..grid.population - grid.width {
      expect (land.walls.south[cell] == :open)
        == (land.homes[cell] == land.homes[cell + grid.width])
    }
  }
}

test "in every lesson, the walls that run north and south stand just where two districts meet" {
  for lesson in Lesson.all {
    land = lesson.land()
    for cell in 0..grid.population {
      if grid.column_of(cell) == grid.width - 1 { continue }
      expect (land.walls.east[cell] == :open) == (land.homes[cell] == land.homes[cell + 1])
    }
  }
}

test "every district of a lesson has an open gate to another" {
  for lesson in [Lesson.five_customs, :stakes, :pots] {
    land = lesson.land()
    var has_gate = [false; 6]
    for cell in 0..grid.population {
      for heading in grid.headings {
        next_door = land.walls.step(cell, heading) else continue
        if land.homes[next_door] != land.homes[cell] { has_gate[Int(land.homes[cell])] = true }
      }
    }

    expect has_gate == people_by_district(land).map(people => people > 0)
  }
}

test "the reach starts at 20, in every lesson but the one about next door" {
  expect Lesson.all.map(lesson => lesson.land().reach) == [20, 20, 20, 20, 1]
  for lesson in [Lesson.open_field, :next_door] {
    expect people_by_district(lesson.land()) == [100_000, 0, 0, 0, 0, 0]
    expect lesson.land().custom_at(0) == Custom { kind: :proportional, amount: 20 }
  }
}
