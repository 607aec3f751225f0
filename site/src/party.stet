// The people whom the class follows. The game knows nothing of them.
import ./rules/grid { Cell }

pub table Letter | label: Str {
  a              | "A"
  b              | "B"
  c              | "C"
  d              | "D"
  e              | "E"
  f              | "F"
}

pub const most_followed = 6

pub data Person { key letter: Letter, cell: Cell }

// There's a place for each letter, so nobody's letter changes when someone else is dropped.
pub type Party { places: List<Person?> } where places.size == most_followed
  // Nobody is followed twice.
  claim every one: Letter {
    every other: Letter {
      one == other or @cell_of(one) is none or @cell_of(one) != @cell_of(other)
    }
  }

pub fn Party.new() -> Party { Party { places: List.filled(most_followed, none) } }

pub fn Party.cell_of(self, letter: Letter) -> Cell? { @places[Int(letter)]?.cell }

// They're in the order of their letters.
pub fn Party.people(self) -> List<Person> { @places.filter_map(place => place) }

pub fn Party.cells(self) -> List<Cell> { @places.filter_map(place => place?.cell) }

// Returns the person's letter, or none if they'd be a seventh.
pub fn Party.pick(edit self, cell: Cell) -> Letter? {
  if @letter_of(cell) is some(known) { return known }
  letter = try @letter_of(none)
  @places[Int(letter)] = Person { letter, cell }
  letter
}

// Given none, it finds the first letter that's free.
fn Party.letter_of(self, cell: Cell?) -> Letter? {
  Letter.all.first_where(letter => @cell_of(letter) == cell)
}

pub fn Party.drop(edit self, letter: Letter) { @places[Int(letter)] = none }

// Draws again until it's someone who isn't followed, so that a fair draw favors none of those.
pub fn Party.stranger(self, draw: fn() -> Cell) -> Cell {
  loop {
    cell = draw()
    if @letter_of(cell) is none { return cell }
  }
}
