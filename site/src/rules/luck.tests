import ./grid

// How often something is true of a cell in ten rounds, out of a million tries. For a fair coin
// that's 500,000, with a standard deviation of 500.
fn times_in_a_million(happens: fn(Luck, Luck, Cell) -> Bool) -> Int {
  var rng = random.new(1), times = 0
  for _ in 0..10 {
    (luck, next) = (Luck.draw(edit rng), Luck.draw(edit rng))
    for cell in 0..grid.population {
      if happens(luck, next, cell) { times += 1 }
    }
  }

  times
}

test "a coin shows heads half the time" {
  expect 498_000 < times_in_a_million((luck, _, cell) => luck.is_heads(cell)) < 502_000
}

test "a coin doesn't follow its neighbors' coins" {
  apart = each(1, 2, grid.width)
  agreements = times_in_a_million(
    (luck, _, cell) => luck.is_heads(cell) == luck.is_heads((cell + apart) % grid.population)
  )
  expect 498_000 < agreements < 502_000
}

test "a coin doesn't follow its last toss" {
  agreements = times_in_a_million((luck, next, cell) => luck.is_heads(cell) == next.is_heads(cell))
  expect 498_000 < agreements < 502_000
}

test "a coin doesn't follow the dice that choose the partner" {
  for bit in 0..10 {
    agreements = times_in_a_million(
      (luck, _, cell) => luck.is_heads(cell) == ((luck.dice(cell) >> bit) & 1 == 1)
    )
    expect 498_000 < agreements < 502_000
  }
}

test "every cell's coin changes with the seed, even while none is flipped" {
  var rng = random.new(1)
  seeds = List.filled_by(100, _ => Luck.draw(edit rng).seed)

  // The standard deviation is 5, and this allows for the oddest of 100,000 cells.
  for cell in 0..grid.population {
    expect 22 < seeds.count(seed => Luck { seed, is_flipped: false }.is_heads(cell)) < 78
  }
}

test "the dice roll each of the 1,024 routes equally often" {
  var rng = random.new(1), rolls = List.filled(1024, 0)
  for _ in 0..10 {
    luck = Luck.draw(edit rng)
    for cell in 0..grid.population { rolls[luck.dice(cell) % 1024] += 1 }
  }

  // That's 977 each, with a standard deviation of 31.
  expect rolls.all(count => 840 < count < 1_115)
}

test "the way that someone sets off doesn't follow their neighbors', or their own last one" {
  apart = each(1, 2, grid.width)
  with_neighbor = times_in_a_million(
    (luck, _, cell) => luck.dice(cell) % 4 == luck.dice((cell + apart) % grid.population) % 4
  )
  with_last = times_in_a_million((luck, next, cell) => luck.dice(cell) % 4 == next.dice(cell) % 4)
  expect 248_000 < with_neighbor < 252_000 and 248_000 < with_last < 252_000
}

test "both ways up are drawn equally often" {
  var rng = random.new(1)
  draws = List.filled_by(10_000, _ => Luck.draw(edit rng))
  expect 4_800 < draws.count(luck => luck.is_flipped) < 5_200
}

test "each district draws a lot of its own, which may pick any of a whole land's members" {
  var rng = random.new(1)
  draws = List.filled_by(10_000, _ => draw_lots(edit rng))
  for district in 0..district_count {
    next = (district + 1) % district_count
    expect 4_800 < draws.count(lots => lots[district] < lots[next]) < 5_200
    expect 4_800 < draws.count(lots => lots[district] % 100_000 < 50_000) < 5_200
  }
}
