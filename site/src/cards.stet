// The cards of the people who are followed, which show one at a time.
import widgets/tabs
import ./following
import ./rules/gifts
import ./party { Person }
import ./playing
import ./wording
import ./world
import ./rules/grid

pub view Cards() {
  <section id="cards" class="cards" tabindex="-1" aria-label="The people who are followed">
    if following.shown is some(shown) {
      <tabs.Tabs
        id="letters"
        aria-label="Whose card to show"
        items={following.party.people().map(person => person.letter)}
        selected={shown.letter}
        on.select={following.show(value)}
      >
        view label(letter) {
          <span class="letter letter-{letter.name}">{letter.label}</span>
        }
      </tabs.Tabs>
      <tabs.Panel id="letters" class="letter-{shown.letter.name}">
        <Card person={shown}/>
      </tabs.Panel>
    } else {
      <p class="nobody muted">
        "Nobody is followed yet. Use the Follow tool on the land, or press a district's Richest figure or Follow anyone."
      </p>
    }
  </section>
}

view Card(person: Person) {
  home = world.land.homes[person.cell]

  <header>
    <h2>
      "{person.letter.label} lives in " <strong class="district-{home.name}">{home.label}</strong>
      <small class="muted">
        " row {grid.row_of(person.cell) + 1}, column {grid.column_of(person.cell) + 1}"
      </small>
    </h2>
    <button class="small" on.click={following.drop(person.letter)}>
      "Drop {person.letter.label}"
    </button>
  </header>
  if world.audit.statement_of(person.cell) is some(statement) {
    <p class="fortune">
      <strong>{Int(statement.shells).with_noun("shell", "shells")}</strong>
      " at round {world.audit.round.with_commas()}, from 100 at the start"
    </p>
    for k, sentence in wording.story_of(statement.account, statement.best) key k {
      <p>{sentence}</p>
    }
  } else {
    <p class="counting muted">"Counting…"</p>
  }
  <GiftButtons person={person}/>
}

view GiftButtons(person: Person) {
  <div class="row gifts" role="group" aria-label="Give a gift">
    <strong>"Give a gift"</strong>
    for size in gifts.sizes {
      shells = Int(size).with_commas()
      <button
        class="small"
        aria-label="Give {person.letter.label} {shells} shells"
        on.click={playing.give(person.cell, size)}
      >
        {shells}
      </button>
    }
    <span class="muted">"shells"</span>
  </div>
}
