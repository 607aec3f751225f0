// A running total for each person, with room for any game.
must only panic explicitly

import ./grid { Cell, population }

// A great fortune can stake 2^32 shells within minutes, but adding to such wide numbers at every
// bet makes a round up to twice as slow. So a total is in two parts, and `recent` is only moved
// into `earlier` when it's full.
pub type Counters { recent: List<u32>, earlier: List<i128> }
  where recent.size == population and earlier.size == population

pub fn Counters.new() -> Counters {
  claim every cell in 0..population { result.at(cell) == 0 }
  claim result.total() == 0

  Counters { recent: List.filled(population, 0), earlier: List.filled(population, 0) }
}

pub spec fn Counters.at(self, cell: Cell) -> Int { @earlier[cell] + @recent[cell] }

// An i128 can't be passed out of Wasm. Even 10,000,000 shells in each round would take a century at
// the fast pace to outgrow an Int.
pub fn Counters.read(self, cell: Cell) -> Int {
  claim result == @at(cell)

  Int.of(@earlier[cell] + @recent[cell]) else panic("a total is too large to show")
}

pub spec fn Counters.total(self) -> Int { @earlier.sum() + @recent.sum() }

pub fn Counters.add(edit self, cell: Cell, amount: u32) {
  claim every other in 0..population {
    @at(other) == (old self).at(other) + (if other == cell { amount } else { 0 })
  }

  claim @total() == (old self).total() + amount

  if @recent[cell] > u32.max_value() - amount { @earlier[cell] += replace(edit @recent[cell], 0) }
  @recent[cell] += amount
}

test "a total is the plain sum of what was added, however large" (amounts: List<u32>) {
  var counters = Counters()
  for amount in amounts + [u32.max_value(), 1] { counters.add(7, amount) }
  expect counters.read(7) == amounts.sum(amount => Int(amount)) + (1 << 32)
  expect counters.read(6) == 0 and counters.read(8) == 0
}
