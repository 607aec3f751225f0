// What the page says, in its header, its tables and its cards.
import test_tabs { BrowserTab, becomes_true, css, wait }

// A whole number as the page writes it, such as "1,200".
fn as_number(word: Str) -> Int? { word.replace(",", "").to_int() }

pub fn number_in(text: Str) -> Int { as_number(text) else panic("{text} isn't a number") }

// The whole numbers among some words.
pub fn numbers_in(text: Str) -> List<Int> {
  text.split(' ').list().filter_map(word => as_number(word.strip_suffix(".") else word))
}

pub fn round_shown(tab: BrowserTab) -> Int { number_in(tab.texts(css(".tally strong"))[0]) }

// What the readout says that the neighbor under the pointer has.
pub fn shells_pointed_at(tab: BrowserTab) -> Int {
  number_in(tab.texts(css(".readout strong"))[0].cut(' ').0)
}

// The districts that anyone lives in, once there has been time to count them.
pub fn districts(tab: BrowserTab) -> List<Text> {
  wait(1s)
  tab.texts(css(".standings .name strong"))
}

// A column of the table that's showing, which is that of the districts or that of the tosses.
pub fn column(tab: BrowserTab, heading: Str) -> List<Text> {
  index = tab.texts(css("aside th")).find(heading) else panic("no column is headed {heading}")
  tab.texts(css("aside tbody td:nth-child({index + 1})"))
}

// One figure of that table, as in `figure(tab, "Jade", "Gini")`.
pub fn figure(tab: BrowserTab, row: Str, heading: Str) -> Text {
  index = column(tab, "District").find_where(name => name.starts_with(row))
    else panic("there's no row for {row}")
  column(tab, heading)[index]
}

// What the table says that each of these districts holds, such as "900 shells among 9 neighbors".
pub fn holdings(tab: BrowserTab, districts: [Text]) -> List<Text> {
  districts.map(
    name => tab.attribute(css(".standings .district-{name}"), "data-tip") else panic("no tip")
  )
}

pub fn letters(tab: BrowserTab) -> List<Text> { tab.texts(css(".cards [role=tab]")) }

// The lines of a card: its heading, and then those of the account.
pub data CardText { home: Text, account: AccountText }

pub data AccountText {
  fortune: Text,
  tosses: Text,
  bets: Text,
  pots: Text,
  gifts: Text,
  best: Text,
}

// The card that's showing, once its figures have come.
pub fn card(tab: BrowserTab) -> CardText {
  expect becomes_true(2s, () => not tab.has_text(css(".cards"), "Counting"))
  [home, fortune, tosses, bets, pots, gifts, best] =
    tab.texts(css(".cards h2, .cards [role=tabpanel] p")) else panic("that isn't a card")
  CardText { home, account: AccountText { fortune, tosses, bets, pots, gifts, best } }
}

pub const new_account = AccountText {
  fortune: "100 shells at round 0, from 100 at the start",
  tosses: "Won 0 tosses and lost 0. Share won: —",
  bets: "Won 0 shells in bets and lost 0.",
  pots: "Paid 0 in dues and received 0 in shares.",
  gifts: "Received 0 in gifts and gave 0.",
  best: "Best fortune: 100 shells, first at round 0.",
}

// What the card that's showing says, which has to balance.
pub data Figures { shells: Int, round: Int, won: Int, lost: Int, shares: Int }

pub fn balanced_figures(tab: BrowserTab) -> Figures {
  [
    shells,
    round,
    100,
    won,
    lost,
    winnings,
    losses,
    dues,
    shares,
    received,
    given,
    best,
    best_round,
  ] = numbers_in(tab.texts(css(".cards [role=tabpanel] p")).join(" "))
    else panic("that isn't a card")
  expect 100 + winnings - losses + shares - dues + received - given == shells
  expect best >= max(shells, 100) and best_round <= round
  Figures { shells, round, won, lost, shares }
}
