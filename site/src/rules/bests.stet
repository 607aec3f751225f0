// The most that each person has had at the end of a round.
must only panic explicitly

import ./grid { Cell, population }
import ./shells { Shells, starting_shells }

// `round` is the first at whose end they had that many.
pub data Best { shells: Shells, round: Size }

// The rounds are kept apart, since every round reads all of the shells and few of those.
pub type Bests { shells: List<Shells>, rounds: List<Size> }
  where shells.size == population and rounds.size == population

pub fn Bests.new() -> Bests {
  claim every cell in 0..population { result.at(cell) == Best { shells: 100, round: 0 } }

  Bests { shells: List.filled(population, starting_shells), rounds: List.filled(population, 0) }
}

pub fn Bests.at(self, cell: Cell) -> Best { Best { shells: @shells[cell], round: @rounds[cell] } }

pub fn Bests.note(edit self, shells: [Shells], round: Size) {
  proved require shells.size == population
  claim every cell in 0..population {
    @at(cell)
      == if shells[cell] > (old self).at(cell).shells {
        Best { shells: shells[cell], round }
      } else {
        (old self).at(cell)
      }
  }

  for cell in 0..population { @note_one(cell, shells[cell], round) }
}

pub fn Bests.note_one(edit self, cell: Cell, shells: Shells, round: Size) {
  if shells > @shells[cell] { (@shells[cell], @rounds[cell]) = (shells, round) }
}

test "a best fortune keeps the first round at which it was had, and round 0 counts" {
  var bests = Bests(), shells = List.filled(population, Shells(100))
  for k, (first, second) in [(120, 100), (130, 0), (90, 40), (130, 100)] {
    (shells[0], shells[1]) = (Shells(first), Shells(second))
    bests.note(shells, k + 1)
  }

  expect bests.at(0) == Best { shells: 130, round: 2 }
  expect bests.at(1) == Best { shells: 100, round: 0 }
}
