import ./accounts { Account }

// The first three cells are in Coral, and hold 175, 30 and 100 shells.
fn hamlet() -> (Purses, List<District>) {
  var purses = Purses(), homes = List.filled(population, District.pearl)
  purses.settle(Bet { winner: 0, loser: 1, stake: 70 })
  purses.settle(Bet { winner: 0, loser: 3, stake: 5 })
  for cell in 0..3 { homes[cell] = :coral }
  (purses, homes)
}

test "a bet moves its stake from the loser to the winner" {
  (purses, _) = hamlet()
  expect purses.shells[..5] == [175, 30, 100, 95, 100]
}

test "a pot that divides evenly gives everyone the same share" {
  var (purses, homes) = hamlet()

  // The dues are 17, 3 and 10.
  purses.share_pot(homes, :coral, 10, 0)
  expect purses.shells[..5] == [168, 37, 100, 95, 100]
}

test "in a pot of 1%, a member with 99 shells pays nothing, and one with 250 pays 2" {
  var purses = Purses(), homes = List.filled(population, District.pearl)
  purses.settle(Bet { winner: 2, loser: 0, stake: 1 })
  for loser in 3..6 { purses.settle(Bet { winner: 1, loser, stake: 50 }) }
  for cell in 0..2 { homes[cell] = :coral }
  expect purses.shells[..2] == [99, 250]

  // Each gets one of the pot's two shells.
  purses.share_pot(homes, :coral, 1, 0)
  expect purses.shells[..2] == [100, 249]
}

test "the odd shells of an uneven pot go to each member equally often" {
  (purses, homes) = hamlet()
  outcomes = List.filled_by(3, draw => {
    var shared = copy purses
    shared.share_pot(homes, :coral, 100, u32(draw))
    (shared.shells[0], shared.shells[1], shared.shells[2])
  })

  expect outcomes == [(101, 102, 102), (102, 101, 102), (102, 102, 101)]
}

test "a district where nobody lives has no pot" {
  var (purses, homes) = hamlet()
  purses.share_pot(homes, :jade, 50, 7)
  expect purses == hamlet().0
}

test "a bet is a win for one and a loss for the other, and is in nobody else's account" {
  (purses, _) = hamlet()
  expect List.filled_by(4, cell => purses.accounts.read(cell)) == [
    Account { tosses_won: 2, shells_won: 75 },
    Account { tosses_lost: 1, shells_lost: 70 },
    Account {},
    Account { tosses_lost: 1, shells_lost: 5 },
  ]
}

test "accounts stay exact when millions of shells change hands again and again" {
  var purses = Purses()
  for cell in 2..population {
    purses.settle(Bet { winner: cell % 2, loser: cell, stake: 100 })
  }

  expect purses.shells[..2] == [5_000_000, 5_000_000]

  // That's a bet in each round of a day at the fast pace.
  for _ in 0..10_368_000 {
    purses.settle(Bet { winner: 0, loser: 1, stake: 2_000_001 })
    purses.settle(Bet { winner: 1, loser: 0, stake: 2_000_001 })
  }

  expect purses.accounts.read(0) == Account {
    tosses_won: 49_999 + 10_368_000,
    tosses_lost: 10_368_000,
    shells_won: 4_999_900 + 20_736_010_368_000,
    shells_lost: 20_736_010_368_000,
  }
}
