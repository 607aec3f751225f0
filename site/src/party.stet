// The people whom the class follows. The game knows nothing of them.
import ./engine { Fortune }
import ./rules/grid { Cell }
import ./rules/purses { starting_shells }
import ./trail { Trail }

pub table Letter | label: Str {
  a              | "A"
  b              | "B"
  c              | "C"
  d              | "D"
  e              | "E"
  f              | "F"
}

pub const most_followed = 6

pub data Person { key letter: Letter, cell: Cell }

data Place { cell: Cell, trail: Trail }

// There's a place for each letter, so nobody's letter changes when someone else is dropped.
pub type Party { places: List<Place?> } where places.size == most_followed
  // Nobody is followed twice.
  claim every one: Letter {
    every other: Letter {
      one == other or @cell_of(one) is none or @cell_of(one) != @cell_of(other)
    }
  }

pub fn Party.new() -> Party { Party { places: List.filled(most_followed, none) } }

pub fn Party.cell_of(self, letter: Letter) -> Cell? { @places[Int(letter)]?.cell }

// They're in the order of their letters.
pub fn Party.people(self) -> List<Person> {
  Letter.all.filter_map(letter => Person { letter, cell: try @cell_of(letter) })
}

pub fn Party.cells(self) -> List<Cell> { @places.filter_map(place => place?.cell) }

pub fn Party.trail_of(self, letter: Letter) -> read Trail? { @places[Int(letter)]?.trail }

// Follows someone from this fortune on. Returns their letter, or none if they'd be a seventh.
pub fn Party.pick(edit self, now: Fortune) -> Letter? {
  if @letter_of(now.cell) is some(known) { return known }
  letter = try @letter_of(none)
  @places[Int(letter)] = Place { cell: now.cell, trail: Trail(now.round, now.shells) }
  letter
}

// Given none, it finds the first letter that's free.
fn Party.letter_of(self, cell: Cell?) -> Letter? {
  Letter.all.first_where(letter => @cell_of(letter) == cell)
}

pub fn Party.drop(edit self, letter: Letter) { @places[Int(letter)] = none }

pub fn Party.note(edit self, fortune: Fortune) {
  for edit place in @places {
    if edit place is some(taken) and taken.cell == fortune.cell {
      taken.trail.add(fortune.round, fortune.shells)
    }
  }
}

// The same people are followed through a new game.
pub fn Party.start_over(edit self) {
  for edit place in @places {
    if edit place is some(taken) { taken.trail = Trail(0, starting_shells) }
  }
}

// Draws again until it's someone who isn't followed, so that a fair draw favors none of those.
pub fn Party.stranger(self, draw: fn() -> Cell) -> Cell {
  loop {
    cell = draw()
    if @letter_of(cell) is none { return cell }
  }
}
