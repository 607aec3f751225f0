// The people whom the class follows. The game knows nothing of them.
import ./engine { Fortune }
import ./rules/grid { Cell }
import ./rules/shells { starting_shells }
import ./timeline { Timeline }

pub table Letter | label: Str {
  a              | "A"
  b              | "B"
  c              | "C"
  d              | "D"
  e              | "E"
  f              | "F"
}

pub const most_followed = 6

pub data Person { key letter: Letter, cell: Cell }

// `fortunes` begins at the round when following did.
data Place { cell: Cell, fortunes: Timeline }

// There's a place for each letter, so nobody's letter changes when someone else is dropped.
pub type Party { places: List<Place?> } where places.size == most_followed
  // Nobody is followed twice.
  claim every one: Letter {
    every other: Letter {
      one == other or @cell_of(one) is none or @cell_of(one) != @cell_of(other)
    }
  }

pub fn Party.new() -> Party { Party { places: List.filled(most_followed, none) } }

pub fn Party.cell_of(self, letter: Letter) -> Cell? { @places[Int(letter)]?.cell }

// They're in the order of their letters.
pub fn Party.people(self) -> List<Person> {
  Letter.all.filter_map(letter => Person { letter, cell: try @cell_of(letter) })
}

pub fn Party.cells(self) -> List<Cell> { @places.filter_map(place => place?.cell) }

pub fn Party.fortunes_of(self, letter: Letter) -> read Timeline? { @places[Int(letter)]?.fortunes }

// Follows someone from this fortune on. Returns their letter, or none if they'd be a seventh.
pub fn Party.pick(edit self, now: Fortune) -> Letter? {
  spec was_followed = any letter: Letter { (old self).cell_of(letter) == now.cell }
  spec was_full = every letter: Letter { (old self).cell_of(letter) is not none }
  claim (result is none) == (was_full and not was_followed)
  claim if was_full or was_followed { identical(self, old self) }
  claim if result is some(letter) { @cell_of(letter) == now.cell }

  // Nobody is pushed out, and nobody else comes in.
  claim every letter: Letter {
    @cell_of(letter) == (old self).cell_of(letter)
      or (result == letter and (old self).cell_of(letter) is none)
  }

  // A newcomer's line begins with this fortune.
  claim if not was_followed and result is some(letter) and @places[Int(letter)] is some(place) {
    identical(place.fortunes.counts(), [(now.round, some(F64(now.shells)))])
  }

  if @letter_of(now.cell) is some(known) { return known }
  letter = try @letter_of(none)
  @places[Int(letter)] = Place { cell: now.cell, fortunes: Timeline(now.round, F64(now.shells)) }
  letter
}

// Given none, it finds the first letter that's free.
fn Party.letter_of(self, cell: Cell?) -> Letter? {
  Letter.all.first_where(letter => @cell_of(letter) == cell)
}

pub fn Party.drop(edit self, letter: Letter) {
  claim every other: Letter {
    @cell_of(other) == if other == letter { none } else { (old self).cell_of(other) }
  }

  @places[Int(letter)] = none
}

// The fortune may be of someone who isn't followed, or from before following began.
pub fn Party.note(edit self, fortune: Fortune) {
  claim every letter: Letter { @cell_of(letter) == (old self).cell_of(letter) }
  claim every k, place in @places {
    if place is some(after) and (old @places)[k] is some(before) {
      if after.cell == fortune.cell {
        timeline.is_added(before.fortunes, after.fortunes, fortune.round, F64(fortune.shells))
      } else {
        identical(after, before)
      }
    }
  }

  for edit place in @places {
    if edit place is some(taken) and taken.cell == fortune.cell {
      taken.fortunes.add(fortune.round, F64(fortune.shells))
    }
  }
}

// The same people are followed through a new game.
pub fn Party.start_over(edit self) {
  claim every letter: Letter { @cell_of(letter) == (old self).cell_of(letter) }

  for edit place in @places {
    if edit place is some(taken) { taken.fortunes = Timeline(0, F64(starting_shells)) }
  }
}

// Draws again until it's someone who isn't followed, so that a fair draw favors none of those.
pub fn Party.stranger(self, draw: fn() -> Cell) -> Cell {
  claim every letter: Letter { @cell_of(letter) != result }

  loop {
    cell = draw()
    if @letter_of(cell) is none { return cell }
  }
}
