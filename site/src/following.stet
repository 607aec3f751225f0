// Whom the class follows, and whose card is showing. None of it is saved, and Undo doesn't see it.
import widgets/toasts
import ./engine { Fortune }
import ./rules/grid { Cell }
import ./party { Letter, Party }
import ./viewport
import ./world

// The two sides of the report.
pub table Side | label: Str {
  districts    | "Districts"
  people       | "People and tosses"
}

pub var party = Party()
pub var side = Side.districts

var chosen = Letter.a

// If the chosen person has been dropped, the first of the others takes their place.
pub live shown =
  @party.people().first_where(person => person.letter == @chosen) else @party.people().first()

pub fn turn_to(other: Side) { @side = other }

pub fn show(letter: Letter) { (@chosen, @side) = (letter, :people) }

pub fn follow(cell: Cell) {
  now = Fortune { cell, round: world.latest.round, shells: world.latest.shells[cell] }
  letter = @party.pick(now) else return toasts.show(
    "You can follow six people at most. Drop one to make room.",
    kind: :warning,
  )

  show(letter)

  // On a phone the card is below the land.
  Window.scroll_into_view("cards")
}

// The card takes the place of the figure that was pressed, so it takes the focus too.
pub fn follow_richest(cell: Cell) {
  follow(cell)
  if @side == :people { Window.focus("cards") }
}

pub fn follow_picked() { follow(viewport.picked_cell() else return) }

pub fn follow_anyone() { follow(@party.stranger(() => Random.below(grid.population))) }

pub fn drop(letter: Letter) { @party.drop(letter) }

pub fn note(fortunes: [Fortune]) {
  for fortune in fortunes { @party.note(fortune) }
}

pub fn start_over() { @party.start_over() }
