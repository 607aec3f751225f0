// Everyone's shells and accounts. Other modules can only change them by the methods here, so the
// rules in this file hold whatever those modules do.
must only panic explicitly

import ./accounts { Accounts }
import ./districts { District }
import ./gifts { GiftSize }
import ./grid { Cell, population }
import ./lot { Lot, wins_lot }
import ./shells { Shells, starting_shells, total_shells }

pub type Percent = Int where 1 <= it <= 100

// A bet whose coin has been tossed.
pub data Bet { winner: Cell, loser: Cell, stake: Shells }

pub type Purses { pub readonly shells: List<Shells>, pub readonly accounts: Accounts }
  where shells.size == population
  // No shell is ever made or lost.
  claim @shells.sum() == total_shells
  // Every account balances.
  claim every cell in 0..population { @shells[cell] == @accounts.balance(cell) }
  // There are as many wins on record as losses.
  claim @accounts.tosses_won.total() == @accounts.tosses_lost.total()

pub fn Purses.new() -> Purses {
  claim every shells in result.shells { shells == starting_shells }
  claim every cell in 0..population { result.accounts.is_empty(cell) }

  Purses { shells: List.filled(population, starting_shells), accounts: Accounts {} }
}

// Everyone's shells once the loser of a bet has paid its winner. The `+%` only spares a proof from
// asking about overflow, since `settle` shows that the winner gains exactly the stake.
pub spec fn after_bet(shells: [Shells], bet: Bet) -> [Shells] {
  require shells.size == population
  require bet.stake <= shells[bet.loser]
  claim result.size == population

  paid = shells.with_item_at(bet.loser, shells[bet.loser] - bet.stake)
  paid.with_item_at(bet.winner, paid[bet.winner] +% bet.stake)
}

// Every caller has to prove that both sides could have paid, so nobody can stake more than the
// poorer partner owns.
pub fn Purses.settle(edit self, bet: Bet) {
  proved require bet.winner != bet.loser
  proved require bet.stake <= min(@shells[bet.winner], @shells[bet.loser])
  claim @shells == after_bet(old @shells, bet)
  claim @shells[bet.winner] == old @shells[bet.winner] + bet.stake
  claim @shells[bet.loser] == old @shells[bet.loser] - bet.stake
  claim every cell in 0..population {
    cell == bet.winner or cell == bet.loser or @shells[cell] == (old @shells)[cell]
  }

  // It's a win for the one and a loss for the other, and is in nobody else's account.
  spec before = old @accounts
  claim every cell in 0..population {
    @accounts.tosses_won.at(cell) == before.tosses_won.at(cell) + Int(cell == bet.winner)
      and @accounts.tosses_lost.at(cell) == before.tosses_lost.at(cell) + Int(cell == bet.loser)
      and @accounts.shells_won.at(cell)
        == before.shells_won.at(cell) + (if cell == bet.winner { bet.stake } else { 0 })
      and @accounts.shells_lost.at(cell)
        == before.shells_lost.at(cell) + (if cell == bet.loser { bet.stake } else { 0 })
  }

  claim identical(@accounts, before.with_bets_of(@accounts))

  @shells[bet.loser] -= bet.stake
  @shells[bet.winner] += bet.stake
  @accounts.tosses_lost.add(bet.loser, 1)
  @accounts.shells_lost.add(bet.loser, bet.stake)
  @accounts.tosses_won.add(bet.winner, 1)
  @accounts.shells_won.add(bet.winner, bet.stake)
}

// What the rest of the receiver's district has between them.
pub spec fn held_by_givers(shells: [Shells], homes: [District], receiver: Cell) -> Int {
  require shells.size == homes.size == population

  range_list(0, population).sum(cell => if cell != receiver and homes[cell] == homes[receiver] {
    Int(shells[cell])
  } else {
    0
  })
}

// Whether this gift is the only difference between the two.
pub spec fn is_gift(
  before: Purses,
  after: Purses,
  receiver: Cell,
  gift: GiftSize,
  homes: [District],
) -> Bool {
  require homes.size == population

  // It's in no other part of an account. Given the shells and what's received, the balance leaves
  // no choice of what's recorded as given.
  is_recorded = identical(after.accounts, before.accounts.with_gifts_of(after.accounts))
    and every cell in 0..population {
      after.accounts.gifts_received.at(cell)
        == before.accounts.gifts_received.at(cell) + (if cell == receiver { gift } else { 0 })
    }

  is_recorded and every cell in 0..population {
    paid = before.shells[cell] - after.shells[cell]
    if cell == receiver {
      after.shells[cell] == before.shells[cell] + gift
    } else if homes[cell] != homes[receiver] {
      paid == 0
    } else {
      // Nobody pays more than one shell over a giver who has something left.
      paid >= 0
        and (after.shells[cell] == 0 or every other in 0..population {
          before.shells[other] - after.shells[other] <= paid + 1
        })
    }
  }
}

// The rest of the receiver's district chips in. Returns false if they have too little between them.
pub fn Purses.give(
  edit self,
  receiver: Cell,
  gift: GiftSize,
  homes: [District],
  draw: u32,
) -> Bool {
  require homes.size == population
  claim result == (held_by_givers(old @shells, homes, receiver) >= gift)
  claim if result {
    is_gift(old self, self, receiver, gift, homes)
  } else {
    identical(self, old self)
  }

  means = List.filled_by(
    population,
    cell => if cell != receiver and homes[cell] == homes[receiver] { @shells[cell] } else { 0 },
  )

  parts = gifts.split(gift, means, draw) else return false
  for cell, part in parts {
    invariant @shells.sum() + parts[..cell].sum() == total_shells

    @shells[cell] -= part
    @accounts.gifts_given.add(cell, part)
  }

  @shells[receiver] += gift
  @accounts.gifts_received.add(receiver, gift)
  true
}

// What someone pays into a pot. It's rounded down, so nobody pays more than the custom asks.
pub fn dues_of(shells: Shells, rate: Percent) -> Shells {
  claim result * 100 <= shells * rate < (result + 1) * 100
  claim result <= shells

  Shells(Int(shells) * rate / 100)
}

// The dues that a district's members among the first `count` cells would pay.
spec fn dues_before(
  count: Int,
  shells: [Shells],
  homes: [District],
  district: District,
  rate: Percent,
) -> Int {
  require 0 <= count <= shells.size == homes.size
  claim 0 <= result <= shells[..count].sum()
  decreases count

  if count == 0 { return 0 }
  dues = if homes[count - 1] == district { dues_of(shells[count - 1], rate) } else { 0 }
  dues_before(count - 1, shells, homes, district, rate) + dues
}

// What a member of the district has once its pot has been shared.
pub spec fn after_pot(
  cell: Cell,
  shells: [Shells],
  homes: [District],
  rate: Percent,
  draw: u32,
) -> Int {
  require shells.size == homes.size == population

  district = homes[cell]
  pot = dues_before(population, shells, homes, district, rate)
  members = max(homes.count(home => home == district), 1)
  rank = homes[..cell].count(home => home == district)
  odd_shell = if wins_lot(draw, rank, pot % members, members) { 1 } else { 0 }
  shells[cell] - dues_of(shells[cell], rate) + pot / members + odd_shell
}

// Everyone whose home is `district` pays their dues into a pot, which is then shared out among
// them. The shells that don't divide evenly go by the lot of this `draw`.
pub fn Purses.share_pot(
  edit self,
  homes: [District],
  district: District,
  rate: Percent,
  draw: u32,
) {
  require homes.size == population
  spec before = old @shells
  spec fair_share = dues_before(population, before, homes, district, rate)
    / max(homes.count(home => home == district), 1)
  claim every cell in 0..population {
    if homes[cell] == district {
      fair_share <= @shells[cell] - (before[cell] - dues_of(before[cell], rate)) <= fair_share + 1
    } else {
      @shells[cell] == before[cell]
    }
  }

  claim every cell in 0..population {
    if homes[cell] == district { @shells[cell] == after_pot(cell, before, homes, rate, draw) }
  }

  // Only dues and shares are recorded. Given the dues, the balance leaves no choice of shares.
  claim identical(@accounts, (old @accounts).with_pots_of(@accounts))
  claim every cell in 0..population {
    @accounts.dues.at(cell)
      == (old @accounts).dues.at(cell)
        + (if homes[cell] == district { dues_of(before[cell], rate) } else { 0 })
  }

  (pot, members) = @count_pot(homes, district, rate)
  if members == 0 { return }
  share = pot / members
  var lot = Lot(draw, pot % members, members)
  for cell in 0..population {
    invariant lot.served == homes[..cell].count(home => home == district)
    invariant @shells.sum() + dues_before(cell, before, homes, district, rate)
      == total_shells + lot.served * share + lot.dealt

    // The members who've been passed have had their share, and nobody else has been touched.
    invariant every other in 0..population {
      if other < cell and homes[other] == district {
        share <= @shells[other] - (before[other] - dues_of(before[other], rate)) <= share + 1
      } else {
        @shells[other] == before[other]
      }
    }

    invariant every other in 0..population {
      @shells[other] == @accounts.balance(other)
        and @accounts.dues.at(other)
          == (old @accounts).dues.at(other)
            + (if other < cell and homes[other] == district {
              dues_of(before[other], rate)
            } else {
              0
            })
    }

    if homes[cell] != district { continue }
    odd_shell = lot.deal()
    paid = dues_of(@shells[cell], rate)
    @shells[cell] = Shells(Int(@shells[cell] - paid) + share + odd_shell)
    @accounts.dues.add(cell, paid)
    @accounts.shares.add(cell, Shells(share + odd_shell))
  }
}

// The shells that a district's pot would hold, and the number of its members.
fn Purses.count_pot(self, homes: [District], district: District, rate: Percent) -> (Int, Int) {
  proved require homes.size == population
  claim result.0 == dues_before(population, @shells, homes, district, rate)
  claim result.1 == homes.count(home => home == district)

  var pot = 0, members = 0
  for cell in 0..population {
    if homes[cell] != district { continue }
    pot += dues_of(@shells[cell], rate)
    members += 1
  }

  (pot, members)
}
