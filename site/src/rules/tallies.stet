// How often the poorer partner has won, by the district where the caller lived.
must only panic explicitly

import ./districts { district_count }
import ./shells { Shells }

// It only counts tosses between partners who were unequal.
pub data Tally { tosses: Size = 0, won_by_poorer: Size = 0 } where won_by_poorer <= tosses

pub type Tallies = [Tally; district_count]

pub const no_tosses: Tallies = [Tally {}; district_count]

// These are what the two had just before the toss.
pub fn Tally.add(edit self, winner_had: Shells, loser_had: Shells) {
  if winner_had == loser_had { return }
  @tosses += 1

  // A branch here would be guessed wrong at every other toss.
  @won_by_poorer += Int(winner_had < loser_had)
}
