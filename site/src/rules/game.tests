import shading { vec2 }
import ./customs { Custom }
import ./grid { Corner, Stroke }

fn play(edit game: Game, land: Land, rounds: Int) {
  for _ in 0..rounds {
    game.play_round(land, _ => {})
  }
}

fn land_of(custom: Custom) -> Land {
  var land = Land()
  land.set_custom(:pearl, custom)
  land
}

// The top ten rows are walled off from the rest.
const top_cells = 10 * grid.width

fn divided_land() -> Land {
  var land = Land()
  land.walls.build(Corner { x: 0, y: 10 }, Corner { x: grid.width, y: 10 })
  land
}

fn shells_at_the_top(game: Game) -> Int {
  game.purses.shells[..top_cells].sum(shells => Int(shells))
}

test "in the first round everyone calls on someone next door, and the watcher sees every shell move" {
  var game = Game(1), replayed = List.filled(population, 100), count = 0
  game.play_round(Land(), bet => {
    expect (bet.winner - bet.loser).abs() is 1 | 400
    expect bet.stake <= min(replayed[bet.winner], replayed[bet.loser])
    replayed[bet.winner] += bet.stake
    replayed[bet.loser] -= bet.stake
    count += 1
  })

  // About a quarter of the 1,300 on the rim set off outward, and find nobody.
  expect population - 400 < count < population - 250
  expect game.purses.shells.map(shells => Int(shells)) == replayed
}

test "a great fortune loses to a poor neighbor just as it would have won" {
  magnate = grid.cell_at(200, 100)
  var unequal = Purses()
  for cell in population - 5_000..population {
    unequal.settle(Bet { winner: magnate, loser: cell, stake: min(unequal.shells[cell], 100) })
  }

  seed = u32(each(0..4))
  records = [false, true].map(is_flipped => {
    var after = copy unequal, wins = 0, losses = 0, gain = 0
    place_bets(edit after, Land(), Luck { seed, is_flipped }, bet => {
      if bet.winner == magnate { (wins, gain) = (wins + 1, gain + bet.stake) }
      if bet.loser == magnate { (losses, gain) = (losses + 1, gain - bet.stake) }
    })

    expect after.shells[magnate] == 500_100 + gain and wins + losses > 0
    (wins, losses)
  })

  expect records[0] == (records[1].1, records[1].0)
}

test "fair bets that are all in ruin most people and make a few rich" {
  var game = Game(1)
  play(edit game, land_of(Custom.of(:all_in)), 20)
  expect game.purses.shells.count(shells => shells == 0) > 80_000
  expect game.purses.shells.any(shells => shells > 2_000)
}

test "a shared pot keeps everyone in the game" {
  var game = Game(1)
  play(edit game, land_of(Custom.of(:pot)), 20)
  expect game.purses.shells.all(shells => shells > 0)
}

test "a jubilee makes everyone equal again when it falls due" {
  var game = Game(1)
  land = land_of(Custom { kind: :jubilee, amount: 1 })
  play(edit game, land, 19)
  expect game.purses != Purses()
  play(edit game, land, 1)
  expect game.purses == Purses()
}

test "each district shares its own pot" {
  var game = Game(1), land = land_of(Custom { kind: :pot, amount: 100 })
  land.set_custom(:jade, Custom.of(:all_in))
  land.paint(Stroke { from: vec2(0, 0), to: vec2(400, 0), radius: 10 }, :jade)
  play(edit game, land, 3)
  expect game.purses.shells[top_cells..].all(shells => 99 <= shells <= 101)
  expect game.purses.shells[..top_cells].count(shells => shells == 0) > top_cells / 3
}

test "shells cross a wall only by an open gate" {
  var game = Game(1), land = divided_land()
  land.walls.replace(Stroke.dab(vec2(200, 10), 20), :gate)
  land.walls.are_gates_open = false
  play(edit game, land, 5)
  expect shells_at_the_top(game) == top_cells * 100

  land.walls.are_gates_open = true
  play(edit game, land, 5)
  expect shells_at_the_top(game) != top_cells * 100
}
