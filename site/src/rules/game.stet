// The game, a round at a time. Everyone with shells calls on a neighbor, and then the pots that are
// due are shared out.
must only panic explicitly

import random
import ./accounts { Accounts }
import ./bests { Best, Bests }
import ./bets
import ./districts { District }
import ./gifts { GiftSize }
import ./grid { Cell, population }
import ./land { Land }
import ./luck { Luck, Lots, draw_lots }
import ./purses { Bet, Purses }
import ./shells { Shells }
import ./tallies { Tallies, Tally, no_tosses }

pub type Game {
  pub readonly purses: Purses,
  pub readonly bests: Bests = Bests(),
  pub readonly tallies: Tallies = no_tosses,
  pub readonly rounds: Size = 0,
  rng: random.Rng,
}

pub fn Game.new(seed: Int) -> Game {
  claim result.rounds == 0 and every shells in result.purses.shells { shells == 100 }
  claim every cell in 0..population {
    result.purses.accounts.is_empty(cell)
      and result.bests.at(cell) == Best { shells: 100, round: 0 }
  }

  claim every tally in result.tallies { tally == Tally {} }

  Game { purses: Purses(), rng: random.new(seed) }
}

// `watch` is told of each bet as it's settled.
pub fn Game.play_round(edit self, land: Land, watch: fn(Bet)) {
  claim @rounds == old @rounds + 1

  // A round is its bets and then its pots, by the chance that it draws. Nothing else moves a shell.
  claim last Luck.draw returned coins
    and last draw_lots returned lots
    and every cell in 0..population {
      @purses.shells[cell] == after_pots(
        cell,
        after_turns(population, old @purses.shells, land, coins),
        land,
        @rounds,
        lots,
      )
    }

  // Each toss is recorded once for its winner, once for its loser, and in its caller's district.
  claim last Luck.draw returned coins
    and are_recorded(
      tosses_made(population, old @purses.shells, land, coins),
      old @purses.accounts,
      @purses.accounts,
    )
    and are_tallied(
      tosses_made(population, old @purses.shells, land, coins),
      old @tallies,
      @tallies,
    )

  // Only bets and pots are recorded, and so never a gift.
  claim identical(
    @purses.accounts,
    (old @purses.accounts).with_bets_of(@purses.accounts).with_pots_of(@purses.accounts),
  )

  // Everyone's dues are recorded. Their shares are what's left, since every account balances.
  claim last Luck.draw returned coins and every cell in 0..population {
    @purses.accounts.dues.at(cell)
      == (old @purses.accounts).dues.at(cell)
        + dues_owed(cell, after_turns(population, old @purses.shells, land, coins), land, @rounds)
  }

  // A best fortune is one at the end of a round, and only a greater one takes its place.
  claim every cell in 0..population {
    @bests.at(cell)
      == if @purses.shells[cell] > (old @bests).at(cell).shells {
        Best { shells: @purses.shells[cell], round: @rounds }
      } else {
        (old @bests).at(cell)
      }
  }

  @rounds += 1
  place_bets(edit @purses, edit @tallies, land, Luck.draw(edit @rng), watch)
  share_pots(edit @purses, land, @rounds, draw_lots(edit @rng))
  @bests.note(@purses.shells, @rounds)
}

// A gift belongs to the end of the last round. Its `draw` comes from the caller, since one from the
// game's own seed would change every later toss, in every district. Returns false if it's refused.
pub fn Game.give(edit self, receiver: Cell, gift: GiftSize, homes: [District], draw: u32) -> Bool {
  require homes.size == population
  claim result == (purses.held_by_givers(old @purses.shells, homes, receiver) >= gift)
  claim if result {
    purses.is_gift(old @purses, @purses, receiver, gift, homes)
  } else {
    identical(self, old self)
  }

  // It plays no round, and changes no count of tosses and none of the chance that's to come.
  claim identical(self, Game { ..old self, purses: @purses, bests: @bests })

  // Only the receiver's best fortune can change, and only to a greater one.
  claim every cell in 0..population {
    @bests.at(cell)
      == if result and cell == receiver and @purses.shells[cell] > (old @bests).at(cell).shells {
        Best { shells: @purses.shells[cell], round: @rounds }
      } else {
        (old @bests).at(cell)
      }
  }

  // Nothing changes for anyone who lives elsewhere.
  claim every cell in 0..population {
    if homes[cell] != homes[receiver] {
      @purses.shells[cell] == (old @purses.shells)[cell]
        and @purses.accounts.gifts_given.at(cell) == (old @purses.accounts).gifts_given.at(cell)
    }
  }

  if not @purses.give(receiver, gift, homes, draw) { return false }
  @bests.note_one(receiver, @purses.shells[receiver], @rounds)
  true
}

// What someone has once their district has shared its pot, if one is due after this round.
spec fn after_pots(cell: Cell, shells: [Shells], land: Land, round: Size, lots: Lots) -> Int {
  require shells.size == population

  home = Int(land.homes[cell])
  rate = land.customs[home].dues_after(round) else return shells[cell]
  purses.after_pot(cell, shells, land.homes, rate, lots[home])
}

spec fn dues_owed(cell: Cell, shells: [Shells], land: Land, round: Size) -> Int {
  require shells.size == population

  rate = land.customs[Int(land.homes[cell])].dues_after(round) else return 0
  purses.dues_of(shells[cell], rate)
}

fn share_pots(edit purses: Purses, land: Land, round: Size, lots: Lots) {
  claim every cell in 0..population {
    purses.shells[cell] == after_pots(cell, old purses.shells, land, round, lots)
  }

  spec before = old purses.accounts
  claim identical(purses.accounts, before.with_pots_of(purses.accounts))
  claim every cell in 0..population {
    purses.accounts.dues.at(cell)
      == before.dues.at(cell) + dues_owed(cell, old purses.shells, land, round)
  }

  for done, district in District.all {
    invariant every cell in 0..population {
      purses.accounts.dues.at(cell)
        == before.dues.at(cell)
          + (if Int(land.homes[cell]) < done {
            dues_owed(cell, old purses.shells, land, round)
          } else {
            0
          })
    }

    invariant every cell in 0..population {
      purses.shells[cell]
        == if Int(land.homes[cell]) < done {
          after_pots(cell, old purses.shells, land, round, lots)
        } else {
          (old purses.shells)[cell]
        }
    }

    rate = land.custom_of(district).dues_after(round) else continue
    purses.share_pot(land.homes, district, rate, lots[Int(district)])
  }
}

// Everyone's shells once this many callers have had their turns. Each bet that's due is paid as it
// fell, before the next caller sets off.
spec fn after_turns(callers: Int, first: [Shells], land: Land, luck: Luck) -> [Shells] {
  require 0 <= callers <= first.size == population
  claim result.size == population
  decreases callers

  if callers == 0 { return first }
  shells = after_turns(callers - 1, first, land, luck)
  bet = bets.bet_due(callers - 1, shells, land, luck) else return shells
  purses.after_bet(shells, bet)
}

// A bet, with its caller's district, and what the two had just before it.
spec data Toss { bet: Bet, home: District, winner_had: Shells, loser_had: Shells }

// The tosses that this many callers make.
spec fn tosses_made(callers: Int, first: [Shells], land: Land, luck: Luck) -> [Toss] {
  require 0 <= callers <= first.size == population
  decreases callers

  if callers == 0 { return [] }
  earlier = tosses_made(callers - 1, first, land, luck)
  shells = after_turns(callers - 1, first, land, luck)
  bet = bets.bet_due(callers - 1, shells, land, luck) else return earlier
  earlier + [
    Toss {
      bet,
      home: land.homes[callers - 1],
      winner_had: shells[bet.winner],
      loser_had: shells[bet.loser],
    },
  ]
}

spec fn are_recorded(tosses: [Toss], before: Accounts, after: Accounts) -> Bool {
  every cell in 0..population {
    after.tosses_won.at(cell)
        == before.tosses_won.at(cell) + tosses.count(toss => toss.bet.winner == cell)
      and after.tosses_lost.at(cell)
        == before.tosses_lost.at(cell) + tosses.count(toss => toss.bet.loser == cell)
      and after.shells_won.at(cell)
        == before.shells_won.at(cell)
          + tosses.sum(toss => if toss.bet.winner == cell { Int(toss.bet.stake) } else { 0 })
      and after.shells_lost.at(cell)
        == before.shells_lost.at(cell)
          + tosses.sum(toss => if toss.bet.loser == cell { Int(toss.bet.stake) } else { 0 })
  }
}

spec fn are_tallied(tosses: [Toss], before: Tallies, after: Tallies) -> Bool {
  every home: District {
    after[Int(home)].tosses
        == before[Int(home)].tosses
          + tosses.count(toss => toss.home == home and toss.winner_had != toss.loser_had)
      and after[Int(home)].won_by_poorer
        == before[Int(home)].won_by_poorer
          + tosses.count(toss => toss.home == home and toss.winner_had < toss.loser_had)
  }
}

fn place_bets(edit purses: Purses, edit tallies: Tallies, land: Land, luck: Luck, watch: fn(Bet)) {
  claim purses.shells == after_turns(population, old purses.shells, land, luck)
  claim are_recorded(
    tosses_made(population, old purses.shells, land, luck),
    old purses.accounts,
    purses.accounts,
  )
  claim are_tallied(tosses_made(population, old purses.shells, land, luck), old tallies, tallies)
  claim identical(purses.accounts, (old purses.accounts).with_bets_of(purses.accounts))

  // Nobody who's broke gets a shell by betting.
  claim every cell in 0..population {
    if (old purses.shells)[cell] == 0 { purses.shells[cell] == 0 }
  }

  // Betting never carries a shell into or out of a place that's walled in.
  claim every inside: List<Bool> {
    if land.walls.encloses(inside) {
      held(purses.shells, inside) == held(old purses.shells, inside)
    }
  }

  for caller in 0..population {
    // Every caller before this one has had their turn.
    invariant purses.shells == after_turns(caller, old purses.shells, land, luck)
    invariant are_recorded(
      tosses_made(caller, old purses.shells, land, luck),
      old purses.accounts,
      purses.accounts,
    )
    invariant are_tallied(tosses_made(caller, old purses.shells, land, luck), old tallies, tallies)

    bet = bets.arrange(caller, purses, land, luck) else continue
    tallies[Int(land.homes[caller])].add(purses.shells[bet.winner], purses.shells[bet.loser])
    spec before = purses.shells
    purses.settle(bet)
    prove every inside: List<Bool> {
      if land.walls.encloses(inside) { held(purses.shells, inside) == held(before, inside) }
    } by {
      if land.walls.encloses(inside) {
        bet_changes_held(before, purses.shells, bet, inside, population)
      }
    }

    watch(bet)
  }
}

// The shells that are held in the cells that are marked `inside`.
spec fn held(shells: [Shells], inside: [Bool]) -> Int {
  require shells.size == inside.size == population

  held_before(population, shells, inside)
}

spec fn held_before(count: Int, shells: [Shells], inside: [Bool]) -> Int {
  require 0 <= count <= shells.size == inside.size
  decreases count

  if count == 0 { return 0 }
  held_before(count - 1, shells, inside) + (if inside[count - 1] { shells[count - 1] } else { 0 })
}

proof fn bet_changes_held(before: [Shells], after: [Shells], bet: Bet, inside: [Bool], count: Int) {
  require 0 <= count <= population and before.size == after.size == inside.size == population
  require after[bet.winner] == before[bet.winner] + bet.stake
  require after[bet.loser] == before[bet.loser] - bet.stake
  require every cell in 0..population {
    cell == bet.winner or cell == bet.loser or after[cell] == before[cell]
  }

  spec won = if bet.winner < count and inside[bet.winner] { bet.stake } else { 0 }
  spec lost = if bet.loser < count and inside[bet.loser] { bet.stake } else { 0 }
  claim held_before(count, after, inside) == held_before(count, before, inside) + won - lost

  decreases count

  if count > 0 { bet_changes_held(before, after, bet, inside, count - 1) }
}
