// What has come into and gone out of each purse since round 0.
must only panic explicitly

import ./counters { Counters }
import ./grid { Cell }

// One person's account. `shares` includes their odd shells.
pub data Account {
  tosses_won: i128 = 0,
  tosses_lost: i128 = 0,
  shells_won: i128 = 0,
  shells_lost: i128 = 0,
  dues: i128 = 0,
  shares: i128 = 0,
}

// Everyone's.
pub data Accounts {
  tosses_won: Counters = Counters(),
  tosses_lost: Counters = Counters(),
  shells_won: Counters = Counters(),
  shells_lost: Counters = Counters(),
  dues: Counters = Counters(),
  shares: Counters = Counters(),
}

pub fn Accounts.at(self, cell: Cell) -> Account {
  Account {
    tosses_won: @tosses_won.at(cell),
    tosses_lost: @tosses_lost.at(cell),
    shells_won: @shells_won.at(cell),
    shells_lost: @shells_lost.at(cell),
    dues: @dues.at(cell),
    shares: @shares.at(cell),
  }
}
