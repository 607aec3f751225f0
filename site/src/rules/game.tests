import shading { vec2 }
import ./accounts { Account }
import ./bests { Best }
import ./census { Census }
import ./customs { Custom }
import ./grid { Corner, Stroke }
import ./lessons { Lesson }
import ./tallies { Tally }

fn play(edit game: Game, land: Land, rounds: Int) {
  for _ in 0..rounds {
    game.play_round(land, _ => {})
  }
}

fn land_of(custom: Custom) -> Land {
  var land = Land()
  land.set_custom(:pearl, custom)
  land
}

// The top ten rows are walled off from the rest.
const top_cells = 10 * grid.width

fn divided_land() -> Land {
  var land = Land()
  land.walls.build(Corner { x: 0, y: 10 }, Corner { x: grid.width, y: 10 })
  land
}

fn shells_at_the_top(game: Game) -> Int {
  game.purses.shells[..top_cells].sum(shells => Int(shells))
}

test "in the first round everyone calls on someone next door, and the watcher sees every shell move" {
  var game = Game(1), replayed = List.filled(population, 100), count = 0
  game.play_round(Land(), bet => {
    expect (bet.winner - bet.loser).abs() is 1 | 400
    expect bet.stake <= min(replayed[bet.winner], replayed[bet.loser])
    replayed[bet.winner] += bet.stake
    replayed[bet.loser] -= bet.stake
    count += 1
  })

  // About a quarter of the 1,300 on the rim set off outward, and find nobody.
  expect population - 400 < count < population - 250
  expect game.purses.shells.map(shells => Int(shells)) == replayed
}

test "the watcher still sees every shell move once fortunes are large and partners far apart" {
  var game = Game(1), replayed = List.filled(population, 100), largest = 0
  land = Land { ..land_of(Custom.of(:all_in)), reach: 40 }
  for _ in 0..30 {
    game.play_round(land, bet => {
      replayed[bet.winner] += bet.stake
      replayed[bet.loser] -= bet.stake
      largest = max(largest, Int(bet.stake))
    })
  }

  expect game.purses.shells.map(shells => Int(shells)) == replayed and largest > 5_000
}

test "a great fortune loses to a poor neighbor just as it would have won" {
  magnate = grid.cell_at(200, 100)
  var unequal = Purses()
  for cell in population - 5_000..population {
    unequal.settle(Bet { winner: magnate, loser: cell, stake: min(unequal.shells[cell], 100) })
  }

  seed = u32(each(0..4))
  records = [false, true].map(is_flipped => {
    var after = copy unequal, tallies = no_tosses, wins = 0, losses = 0, gain = 0
    place_bets(edit after, edit tallies, Land(), Luck { seed, is_flipped }, bet => {
      if bet.winner == magnate { (wins, gain) = (wins + 1, gain + bet.stake) }
      if bet.loser == magnate { (losses, gain) = (losses + 1, gain - bet.stake) }
    })

    expect after.shells[magnate] == 500_100 + gain and wins + losses > 0
    (wins, losses)
  })

  expect records[0] == (records[1].1, records[1].0)
}

test "fair bets that are all in ruin most people and make a few rich" {
  var game = Game(1)
  play(edit game, land_of(Custom.of(:all_in)), 20)
  expect game.purses.shells.count(shells => shells == 0) > 80_000
  expect game.purses.shells.any(shells => shells > 2_000)
}

test "a shared pot keeps everyone in the game" {
  var game = Game(1)
  play(edit game, land_of(Custom.of(:pot)), 20)
  expect game.purses.shells.all(shells => shells > 0)
}

test "a jubilee makes everyone equal again when it falls due" {
  var game = Game(1)
  land = land_of(Custom { kind: :jubilee, amount: 1 })
  play(edit game, land, 19)
  expect game.purses.shells != Purses().shells
  play(edit game, land, 1)
  expect game.purses.shells == Purses().shells
}

test "each district shares its own pot" {
  var game = Game(1), land = land_of(Custom { kind: :pot, amount: 100 })
  land.set_custom(:jade, Custom.of(:all_in))
  land.paint(Stroke { from: vec2(0, 0), to: vec2(400, 0), radius: 10 }, :jade)
  play(edit game, land, 3)
  expect game.purses.shells[top_cells..].all(shells => 99 <= shells <= 101)
  expect game.purses.shells[..top_cells].count(shells => shells == 0) > top_cells / 3
}

// Coral is three people with 301 shells, who are walled in and put all of it in their pot. This is
// which of them gets the odd shell in each round.
fn odd_shell_winners(seed: Int, rounds: Size) -> List<Int> {
  var land = land_of(Custom.of(:all_in)), purses = Purses()
  land.set_custom(:coral, Custom { kind: :pot, amount: 100 })
  for cell in 0..3 { land.homes[cell] = :coral }
  land.walls.build(Corner { x: 0, y: 1 }, Corner { x: 3, y: 1 })
  land.walls.build(Corner { x: 3, y: 1 }, Corner { x: 3, y: 0 })
  purses.settle(Bet { winner: 0, loser: 9, stake: 1 })

  var game = Game { ..Game(seed), purses }
  List.filled_by(rounds, _ => {
    play(edit game, land, 1)
    expect game.purses.shells[..3].sorted() == [100, 100, 101]
    game.purses.shells[..3].find(101) else panic("nobody has it")
  })
}

test "a pot's odd shell goes to each member equally often, and in another order in another game" {
  winners = odd_shell_winners(1, 150)

  // A fair lot gives each of them 50, with a standard deviation of 6.
  for member in 0..3 { expect 30 < winners.count(winner => winner == member) < 70 }
  expect odd_shell_winners(2, 20) != winners[..20]
}

// For each cell, how many more bets it wins than it loses in the next round.
fn next_scores(edit game: Game) -> List<Int> {
  var scores = List.filled(population, 0)
  game.play_round(Land(), bet => {
    scores[bet.winner] += 1
    scores[bet.loser] -= 1
  })

  scores
}

// This is about 200,000 for the same tosses. For unrelated ones it's within about 700 of 0.
fn likeness(a: [Int], b: [Int]) -> Int {
  List.filled_by(population, cell => a[cell] * b[cell]).sum().abs()
}

test "who wins in one round says nothing of who wins in the next, or in a game with another seed" {
  var game = Game(1), twin = Game(1), other = Game(each(0, 2, 1 + (1 << 40)))
  first = next_scores(edit game)
  expect likeness(first, next_scores(edit twin)) > 190_000
  expect likeness(first, next_scores(edit other)) < 4_000
  expect likeness(first, next_scores(edit game)) < 4_000
}

test "shells cross a wall only by an open gate" {
  var game = Game(1), land = divided_land()
  land.walls.replace(Stroke.dab(vec2(200, 10), 20), :gate)
  land.walls.are_gates_open = false
  play(edit game, land, 5)
  expect shells_at_the_top(game) == top_cells * 100

  land.walls.are_gates_open = true
  play(edit game, land, 5)
  expect shells_at_the_top(game) != top_cells * 100
}

// The proof that a toss is fair starts from given fortunes. In play, earlier coins have made those
// fortunes, so a coin that followed them could favor someone and leave the proof true.
test "in play, neither wealth nor where someone lives makes them likelier to win" {
  set_time_limit(2m)
  var game = Game(1), land = Land(), leads = [0; 4], counts = [0; 4]
  for cell in 0..population {
    land.homes[cell] = District.all[(cell + cell / grid.width) % 6]
  }

  for _ in 0..20 {
    var shells = game.purses.shells.map(held => Int(held))
    game.play_round(land, bet => {
      differences = [
        shells[bet.winner] - shells[bet.loser],
        grid.row_of(bet.winner) - grid.row_of(bet.loser),
        grid.column_of(bet.winner) - grid.column_of(bet.loser),
        Int(land.homes[bet.winner]) - Int(land.homes[bet.loser]),
      ]

      for k, difference in differences {
        leads[k] += difference.clamp(-1, 1)
        if difference != 0 { counts[k] += 1 }
      }

      shells[bet.winner] += bet.stake
      shells[bet.loser] -= bet.stake
    })
  }

  // Each lead is within four standard deviations of none.
  for k in 0..4 {
    expect counts[k] > 800_000 and leads[k] * leads[k] < 16 * counts[k]
  }
}

test "a lesson and a seed always give the same game" {
  set_time_limit(4m)
  (lesson, seed, rounds, checksum) = each(
    (Lesson.five_customs, 7, 620, 5_202_443_852),
    (Lesson.five_customs, 4242, 700, 4_958_268_066),
    (Lesson.open_field, 4242, 700, 4_771_309_951),
    (Lesson.stakes, 4242, 700, 5_065_784_705),
    (Lesson.pots, 4242, 700, 5_018_634_811),
    (Lesson.next_door, 4242, 700, 5_037_224_957),
  )

  var game = Game(seed)
  play(edit game, lesson.land(), rounds)
  expect List.filled_by(population, cell => (cell % 1009 + 1) * game.purses.shells[cell]).sum()
    == checksum
}

// Walls off the first cells of the top row, from one column up to another.
fn wall_in(edit land: Land, left: Int, right: Int) {
  land.walls.build(Corner { x: left, y: 0 }, Corner { x: left, y: 1 })
  land.walls.build(Corner { x: left, y: 1 }, Corner { x: right, y: 1 })
  land.walls.build(Corner { x: right, y: 1 }, Corner { x: right, y: 0 })
}

test "of two who are walled in together, each one's wins are the other's losses" {
  set_time_limit(2m)
  var game = Game(1), land = land_of(Custom.of(:all_in)), has_won_12_and_lost_9 = false
  for cell in 0..2 { land.homes[cell] = :amber }
  wall_in(edit land, 0, 2)
  for _ in 0..80 {
    play(edit game, land, 1)
    (won, lost) =
      (game.purses.accounts.read(0).tosses_won, game.purses.accounts.read(0).tosses_lost)
    for (cell, wins, losses) in [(0, won, lost), (1, lost, won)] {
      account = game.purses.accounts.read(cell)
      expect account == Account {
        tosses_won: wins,
        tosses_lost: losses,
        shells_won: wins * 5,
        shells_lost: losses * 5,
      }

      if (wins, losses) != (12, 9) { continue }
      expect account.shells_won == 60
        and account.shells_lost == 45
        and game.purses.shells[cell] == 115
      has_won_12_and_lost_9 = true
    }
  }

  // The seed was chosen so that the game passes through that score.
  expect has_won_12_and_lost_9
}

test "a pot and a jubilee put each member's dues and share in their account, odd shell and all" {
  var land = Land(), purses = Purses()
  for cell in 0..3 {
    land.homes[cell] = :coral
    wall_in(edit land, cell, cell + 1)
  }

  for (winner, loser, stake) in [(0, 2, 100), (0, 9, 49), (0, 1, 1)] {
    purses.settle(Bet { winner, loser, stake: Shells(stake) })
  }

  expect purses.shells[..3] == [250, 99, 0]
  (custom, dues, shares) = each(
    (Custom { kind: :pot, amount: 10 }, [25, 9, 0], [11, 11, 12]),
    (Custom { kind: :jubilee, amount: 1 }, [250, 99, 0], [116, 116, 117]),
  )

  land.set_custom(:coral, custom)
  var game = Game { ..Game(1), purses, rounds: 19 }
  play(edit game, land, 1)
  after = List.filled_by(3, cell => game.purses.accounts.read(cell))
  expect after.map(account => account.dues) == dues
  expect after.map(account => account.shares).sorted() == shares
  for cell, account in after {
    expect Account { ..account, dues: 0, shares: 0 } == purses.accounts.read(cell)
  }
}

// A plain model, which is told only of the bets, and of what everyone has at the end of a round.
test "everyone's account agrees with one that's kept by hand, through pots, a jubilee and painting" {
  set_time_limit(2m)
  var game = Game(3), land = Lesson.five_customs.land()
  var kept = List.filled(population, Account {}), shells = List.filled(population, 100)
  var fortunes = List.filled(population, List.filled(1, 100)), unequal = 0, upsets = 0
  land.set_custom(:iris, Custom { kind: :jubilee, amount: 1 })
  for round in 1..=25 {
    if round == 12 { land.paint(Stroke.dab(vec2(280, 110), 60), :jade) }
    game.play_round(land, bet => {
      if shells[bet.winner] != shells[bet.loser] { unequal += 1 }
      if shells[bet.winner] < shells[bet.loser] { upsets += 1 }
      kept[bet.winner].tosses_won += 1
      kept[bet.loser].tosses_lost += 1
      kept[bet.winner].shells_won += bet.stake
      kept[bet.loser].shells_lost += bet.stake
      shells[bet.winner] += bet.stake
      shells[bet.loser] -= bet.stake
    })

    for cell, home in land.homes {
      percent = if home == :jade { 3 } else if home == :iris and round == 20 { 100 } else { 0 }
      (dues, now) = (shells[cell] * percent / 100, Int(game.purses.shells[cell]))
      kept[cell].dues += dues
      kept[cell].shares += now - (shells[cell] - dues)
      shells[cell] = now
      fortunes[cell].push(now)
    }
  }

  for cell in 0..population {
    expect game.purses.accounts.read(cell) == kept[cell]
    Best { shells: most, round } = game.bests.at(cell)
    expect fortunes[cell].max() == Int(most) and fortunes[cell].find(most) == round
  }

  expect game.tallies.sum(tally => tally.tosses) == unequal
  expect game.tallies.sum(tally => tally.won_by_poorer) == upsets
}

// Only two people have company: one in Jade, with 100 shells, and one in Pearl. This plays the
// first luck under which their only bet is one that Jade calls and wins.
fn jade_beats_pearl(partner_has: Shells) -> (Purses, Tallies) {
  var land = Land { ..Land(), reach: 1 }, purses = Purses()
  land.homes[0] = :jade
  land.walls.east.fill(:wall)
  land.walls.south.fill(:wall)
  land.walls.east[0] = :open
  purses.settle(Bet { winner: 1, loser: 9, stake: partner_has - 100 })
  for seed in 0..100 {
    luck = Luck { seed: u32(seed), is_flipped: false }
    calls = [0, 1].map(caller => bets.arrange(caller, purses, land, luck))
    if calls != [some(Bet { winner: 0, loser: 1, stake: 20 }), none] { continue }
    var tallies = no_tosses
    place_bets(edit purses, edit tallies, land, luck, _ => {})
    return (purses, tallies)
  }

  panic("no such luck")
}

test "a toss is tallied in its caller's district, by who was poorer before it, unless neither was" {
  (partner_has, tally) = each((101, Tally { tosses: 1, won_by_poorer: 1 }), (100, Tally {}))
  (purses, tallies) = jade_beats_pearl(Shells(partner_has))
  for district in District.all {
    expect tallies[Int(district)] == if district == :jade { tally } else { Tally {} }
  }

  expect purses.accounts.read(0) == Account { tosses_won: 1, shells_won: 20 }
  expect purses.accounts.read(1).tosses_lost == 1 and purses.accounts.read(1).shells_lost == 20
}

// The first cells are in Azure, and the rest are in Pearl.
fn azure_of(members: Int) -> List<District> {
  List.filled_by(population, cell => if cell < members { District.azure } else { :pearl })
}

test "a gift comes from the rest of the district, and is in no other part of an account" {
  var game = Game(1)
  expect game.give(0, 1_000, azure_of(21), 0) and game.rounds == 0
  for cell in 0..population {
    expect (game.purses.shells[cell], game.purses.accounts.read(cell), game.bests.at(cell).shells)
      == match cell {
        0 => (1_100, Account { gifts_received: 1_000 }, 1_100)
        1..=20 => (50, Account { gifts_given: 50 }, 100)
        else => (100, Account {}, 100)
      }
  }
}

test "a gift brings back someone who's broke, and changes no best fortune that it doesn't beat" {
  var game = Game(1), land = Land { ..Land(), homes: azure_of(3) }
  for cell in 0..3 { wall_in(edit land, cell, cell + 1) }
  for (winner, loser, stake) in [(1, 0, 100), (1, 2, 10), (1, 9, 40)] {
    game.purses.settle(Bet { winner, loser, stake: Shells(stake) })
  }

  play(edit game, land, 40)
  before = copy game
  expect game.purses.shells[..3] == [0, 250, 90]
  expect game.give(0, 100, land.homes, 0) and game.purses.shells[..3] == [100, 200, 40]
  expect Census.of(game.purses.shells, land.homes, 40).standings[1].broke == 0
  expect game.rounds == 40 and game.bests == before.bests and game.tallies == before.tallies

  // The next one does beat the receiver's best, and a giver keeps theirs.
  expect game.give(2, 100, land.homes, 0) and game.purses.shells[..3] == [50, 150, 140]
  expect game.bests.at(2) == Best { shells: 140, round: 40 }
  expect game.bests.at(1) == Best { shells: 250, round: 1 }
}

test "a gift that the rest of the district can't raise changes nothing" {
  (members, gift) = each((1, 100), (10, 1_000), (100, 10_000))
  var game = Game(1)
  expect not game.give(0, GiftSize(gift), azure_of(members), 0)
  expect game.purses == Purses() and game.bests == Bests()
  expect game.give(0, GiftSize(gift), azure_of(members + 1), 0)
  expect game.purses.shells[1..=members].all(shells => shells == 0)
}

test "beyond its district's wall, a game with gifts goes on just as one without" {
  set_time_limit(2m)
  land = Land { ..divided_land(), homes: azure_of(top_cells) }
  var game = Game(1), twin = Game(1)
  for round in 0..30 {
    expect game.give(round * 131, gifts.sizes[round % 3], land.homes, u32(round))
    play(edit game, land, 1)
    play(edit twin, land, 1)
  }

  expect game.purses.shells[..top_cells] != twin.purses.shells[..top_cells]
  expect game.purses.shells[top_cells..] == twin.purses.shells[top_cells..]
  expect game.tallies[Int(District.pearl)] == twin.tallies[Int(District.pearl)]
}

test "those with a head start win half of their tosses, and far more of them end with a great fortune" {
  set_time_limit(3m)
  var game = Game(1)
  favored = List.filled_by(100, k => grid.cell_at(k % 10 * 40 + 20, k / 10 * 25 + 12))
  for k, cell in favored { expect game.give(cell, 10_000, Land().homes, u32(k)) }
  play(edit game, Land(), 1_000)
  accounts = favored.map(cell => game.purses.accounts.read(cell))
  (won, lost) = (accounts.sum(it => it.tosses_won), accounts.sum(it => it.tosses_lost))

  // The lead is within four standard deviations of none.
  expect won + lost > 50_000 and (won - lost) * (won - lost) < 16 * (won + lost)

  // That's about half of them, against fewer than one in a hundred of the rest.
  expect 35 <= favored.count(cell => game.purses.shells[cell] > 1_000) <= 65
  expect game.purses.shells.count(shells => shells > 1_000) < 1_000
}
