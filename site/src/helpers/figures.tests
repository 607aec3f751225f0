// What the page says, in its header, its tables and its cards.
import test_tabs { BrowserTab, becomes_true, css, wait }

// A whole number as the page writes it, such as "1,200".
fn as_number(word: Str) -> Int? { word.replace(",", "").to_int() }

pub fn number_in(text: Str) -> Int { as_number(text) else panic("{text} isn't a number") }

// The whole numbers among some words.
pub fn numbers_in(text: Str) -> List<Int> {
  text.split(' ').list().filter_map(word => as_number(word.strip_suffix(".") else word))
}

pub fn round_shown(tab: BrowserTab) -> Int { number_in(tab.texts(css(".tally strong"))[0]) }

// What the readout says that the neighbor under the pointer has.
pub fn shells_pointed_at(tab: BrowserTab) -> Int {
  number_in(tab.texts(css(".readout strong"))[0].cut(' ').0)
}

// The districts that anyone lives in, once there has been time to count them.
pub fn districts(tab: BrowserTab) -> List<Text> {
  wait(1s)
  tab.texts(css(".standings .name strong"))
}

// A column of the table of districts, counting from 1.
pub fn column(tab: BrowserTab, number: Int) -> List<Text> {
  tab.texts(css(".standings tbody td:nth-child({number})"))
}

// A column of "Were the tosses fair?", whose last row is the whole land's.
pub fn fairness(tab: BrowserTab, number: Int) -> List<Text> {
  tab.texts(css(".fairness tbody td:nth-child({number})"))
}

// What the table says that each of these districts holds, such as "900 shells among 9 neighbors".
pub fn holdings(tab: BrowserTab, districts: [Text]) -> List<Text> {
  districts.map(
    name => tab.attribute(css(".standings .district-{name}"), "data-tip") else panic("no tip")
  )
}

pub fn letters(tab: BrowserTab) -> List<Text> { tab.texts(css(".cards [role=tab]")) }

// The lines of the card that's showing, once its figures have come.
pub fn card(tab: BrowserTab) -> List<Text> {
  expect becomes_true(2s, () => not tab.has_text(css(".cards"), "Counting"))
  tab.texts(css(".cards h2, .cards [role=tabpanel] p"))
}

pub const new_account: List<Text> = [
  "100 shells at round 0, from 100 at the start",
  "Won 0 tosses and lost 0. Share won: —",
  "Won 0 shells in bets and lost 0.",
  "Paid 0 in dues and received 0 in shares.",
  "Received 0 in gifts and gave 0.",
  "Best fortune: 100 shells, first at round 0.",
]

// What the card that's showing says, which has to balance.
pub data Figures { shells: Int, round: Int, won: Int, lost: Int, shares: Int }

pub fn balanced_figures(tab: BrowserTab) -> Figures {
  [
    shells,
    round,
    100,
    won,
    lost,
    winnings,
    losses,
    dues,
    shares,
    received,
    given,
    best,
    best_round,
  ] = numbers_in(tab.texts(css(".cards [role=tabpanel] p")).join(" "))
    else panic("that isn't a card")
  expect 100 + winnings - losses + shares - dues + received - given == shells
  expect best >= max(shells, 100) and best_round <= round
  Figures { shells, round, won, lost, shares }
}
