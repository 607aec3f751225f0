// What has come into and gone out of each purse since round 0.
must only panic explicitly

import ./counters { Counters }
import ./grid { Cell }

// One person's account. `shares` includes their odd shells.
pub data Account {
  tosses_won: WideInt = 0,
  tosses_lost: WideInt = 0,
  shells_won: WideInt = 0,
  shells_lost: WideInt = 0,
  dues: WideInt = 0,
  shares: WideInt = 0,
  gifts_received: WideInt = 0,
  gifts_given: WideInt = 0,
}

// Everyone's.
pub data Accounts {
  tosses_won: Counters = Counters(),
  tosses_lost: Counters = Counters(),
  shells_won: Counters = Counters(),
  shells_lost: Counters = Counters(),
  dues: Counters = Counters(),
  shares: Counters = Counters(),
  gifts_received: Counters = Counters(),
  gifts_given: Counters = Counters(),
}

pub fn Accounts.read(self, cell: Cell) -> Account {
  claim result.tosses_won == @tosses_won.at(cell) and result.tosses_lost == @tosses_lost.at(cell)
  claim result.shells_won == @shells_won.at(cell) and result.shells_lost == @shells_lost.at(cell)
  claim result.dues == @dues.at(cell) and result.shares == @shares.at(cell)
  claim result.gifts_received == @gifts_received.at(cell)
  claim result.gifts_given == @gifts_given.at(cell)

  Account {
    tosses_won: @tosses_won.read(cell),
    tosses_lost: @tosses_lost.read(cell),
    shells_won: @shells_won.read(cell),
    shells_lost: @shells_lost.read(cell),
    dues: @dues.read(cell),
    shares: @shares.read(cell),
    gifts_received: @gifts_received.read(cell),
    gifts_given: @gifts_given.read(cell),
  }
}

// The shells that someone's account says they have.
pub spec fn Accounts.balance(self, cell: Cell) -> Int {
  100
    + @shells_won.at(cell)
    - @shells_lost.at(cell)
    + @shares.at(cell)
    - @dues.at(cell)
    + @gifts_received.at(cell)
    - @gifts_given.at(cell)
}

pub spec fn Accounts.is_empty(self, cell: Cell) -> Bool {
  @tosses_won.at(cell) == 0
    and @tosses_lost.at(cell) == 0
    and @shells_won.at(cell) == 0
    and @shells_lost.at(cell) == 0
    and @dues.at(cell) == 0
    and @shares.at(cell) == 0
    and @gifts_received.at(cell) == 0
    and @gifts_given.at(cell) == 0
}

// The next three are these accounts, with one kind of entry as it is in `later`. A claim uses them
// to say that nothing else has changed.
pub spec fn Accounts.with_bets_of(self, later: Accounts) -> Accounts {
  Accounts {
    ..self,
    tosses_won: later.tosses_won,
    tosses_lost: later.tosses_lost,
    shells_won: later.shells_won,
    shells_lost: later.shells_lost,
  }
}

pub spec fn Accounts.with_pots_of(self, later: Accounts) -> Accounts {
  Accounts { ..self, dues: later.dues, shares: later.shares }
}

pub spec fn Accounts.with_gifts_of(self, later: Accounts) -> Accounts {
  Accounts { ..self, gifts_received: later.gifts_received, gifts_given: later.gifts_given }
}
