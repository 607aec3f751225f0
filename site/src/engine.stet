// The game as it's kept in Wasm, which plays a round several times as fast as JavaScript does. The
// page holds a handle to it, and gets copies of what it needs to show.
import ./rules/accounts { Account }
import ./rules/bests { Best }
import ./rules/census { Census }
import ./rules/districts { District }
import ./rules/game { Game }
import ./rules/gifts { GiftSize }
import ./rules/grid { Area, Cell }
import ./rules/land { Land }
import ./rules/purses { Bet }
import ./rules/shells { Shells, starting_shells }
import ./rules/tallies { Tallies, no_tosses }

pub unique type Engine { game: Game, land: Land }

export fn Engine.new(seed: Int, take land: Land) -> Engine {
  claim result.land == old land
  claim result.game.rounds == 0 and every shells in result.game.purses.shells { shells == 100 }

  Engine { game: Game(seed), land }
}

export fn Engine.set_land(edit self, take land: Land) {
  claim @land == old land and identical(@game, old @game)

  @land = land
}

// What someone had at the end of a round.
pub data Fortune { cell: Cell, round: Size, shells: Shells }

// Everyone's shells after a round, and those of its bets that were lost in the watched area.
// `censuses` has one for each round on the way that ended in a jubilee, and for the round before
// it, since the chart would otherwise miss both ends of the fall. `fortunes` has those of the
// followed, at every round on the way.
pub data Outcome {
  round: Size,
  shells: List<Shells>,
  bets: List<Bet>,
  censuses: List<Census> = [],
  fortunes: List<Fortune> = [],
}

export fn Engine.play(edit self, rounds: Size, watched: Area?, followed: [Cell] = []) -> Outcome {
  claim result.round == @game.rounds == old @game.rounds + rounds
  claim result.shells == @game.purses.shells
  claim before Game.play_round(_, land, _) { identical(land, old @land) }
  claim identical(@land, old @land)

  // Neither the top nor the bottom of a jubilee's fall is passed over, wherever the run begins.
  claim every round in old @game.rounds + 1..=@game.rounds {
    if @land.has_jubilee_after(round) {
      (any census in result.censuses { census.round == round - 1 })
        and any census in result.censuses { census.round == round }
    }
  }

  var bets = List<Bet>(), censuses = List<Census>(), fortunes = List<Fortune>()
  for _ in 0..rounds {
    if @land.has_jubilee_after(@game.rounds + 1) { censuses.push(@take_census()) }
    bets.clear()
    @game.play_round(@land, bet => if watched is some(area) and area.has(bet.loser) {
      bets.push(bet)
    })

    if @land.has_jubilee_after(@game.rounds) { censuses.push(@take_census()) }
    for cell in followed {
      fortunes.push(Fortune { cell, round: @game.rounds, shells: @game.purses.shells[cell] })
    }
  }

  Outcome { round: @game.rounds, shells: @game.purses.shells, bets, censuses, fortunes }
}

// `homes` is where everyone lived when it was asked for, which may have changed by the time it
// reaches the engine.
pub data Gift { receiver: Cell, size: GiftSize, homes: List<District>, draw: u32 }
  where homes.size == grid.population

// Returns everyone's shells after the gift, or none if it's refused.
export fn Engine.give(edit self, gift: Gift) -> List<Shells>? {
  claim identical(@land, old @land) and @game.rounds == old @game.rounds
  claim if result is some(shells) {
    shells == @game.purses.shells
      and purses.is_gift(old @game.purses, @game.purses, gift.receiver, gift.size, gift.homes)
  } else {
    identical(@game, old @game)
      and purses.held_by_givers(@game.purses.shells, gift.homes, gift.receiver) < gift.size
  }

  if not @game.give(gift.receiver, gift.size, gift.homes, gift.draw) { return none }
  @game.purses.shells
}

export fn Engine.take_census(self) -> Census {
  Census.of(@game.purses.shells, @land.homes, @game.rounds)
}

// One person's shells and account.
pub data Statement { cell: Cell, shells: Shells, account: Account, best: Best }

// What the game's records said at the end of one round.
pub data Audit { round: Size, tallies: Tallies, statements: List<Statement> }

export fn Engine.audit(self, followed: [Cell]) -> Audit {
  claim result.round == @game.rounds and result.tallies == @game.tallies
  claim result.statements.size == followed.size and every k, statement in result.statements {
    statement.cell == followed[k]
      and statement.shells == @game.purses.shells[followed[k]]
      and statement.account == @game.purses.accounts.read(followed[k])
      and statement.best == @game.bests.at(followed[k])
  }

  // Whatever is handed to a card balances.
  claim every statement in result.statements {
    statement.shells
      == 100
        + statement.account.shells_won
        - statement.account.shells_lost
        + statement.account.shares
        - statement.account.dues
        + statement.account.gifts_received
        - statement.account.gifts_given
  }

  statements = followed.map(cell => Statement {
    cell,
    shells: @game.purses.shells[cell],
    account: @game.purses.accounts.read(cell),
    best: @game.bests.at(cell),
  })

  Audit { round: @game.rounds, tallies: @game.tallies, statements }
}

// The audit of any game at round 0, which the page can show before the engine has begun it.
pub fn Audit.opening(followed: [Cell]) -> Audit {
  statements = followed.map(cell => Statement {
    cell,
    shells: starting_shells,
    account: Account {},
    best: Best { shells: starting_shells, round: 0 },
  })

  Audit { round: 0, tallies: no_tosses, statements }
}

pub fn Audit.statement_of(self, cell: Cell) -> Statement? {
  @statements.first_where(statement => statement.cell == cell)
}

pub fn Audit.fortunes(self) -> List<Fortune> {
  @statements.map(statement => Fortune {
    cell: statement.cell,
    round: @round,
    shells: statement.shells,
  })
}
