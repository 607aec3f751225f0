// The words and figures that the page shows.
import ./rules/accounts { Account }
import ./rules/bests { Best }
import ./rules/customs { Custom, rounds_in_season, usual_percent }
import ./engine { Gift }

// A custom in a few words.
pub fn name_of(custom: Custom) -> Text {
  match custom.kind {
    :proportional => "Stakes of {custom.amount}%"
    :fixed => "Stakes of {custom.amount.with_noun("shell", "shells")}"
    :all_in => "All in"
    :pot => "Pot of {custom.amount}%"
    :jubilee => "Jubilee"
  }
}

// A custom in full, to follow "In Jade, ".
pub fn rule_of(custom: Custom) -> Text {
  match custom.kind {
    :proportional => "partners stake {custom.amount}% of what the poorer one has."
    :fixed => "partners stake {custom.amount.with_noun("shell", "shells")}, or all that the poorer one has left."
    :all_in => "partners stake all that the poorer one has."
    :pot => "they stake {usual_percent}%, and after each round pay {custom.amount}% into a shared pot. Dues are rounded down to whole shells."
    :jubilee => "they stake {usual_percent}%, and share everything out every {(custom.amount * rounds_in_season).with_commas()} rounds."
  }
}

// A share is only called 0% or 100% if it's exactly that.
pub fn percent(share: F64) -> Text {
  if 0.0 < share < 0.001 { return "<0.1%" }
  if 0.999 < share < 1.0 { return ">99.9%" }
  is_extreme = 0.0 < share < 0.01 or 0.99 < share < 1.0
  "{(share * 100.0).to_fixed(if is_extreme { 1 } else { 0 })}%"
}

expect [0.0, 0.0004, 0.004, 0.256, 0.996, 0.9996, 1.0].map(percent)
  == ["0%", "<0.1%", "0.4%", "26%", "99.6%", ">99.9%", "100%"]

// An index of 1.00 would say that one person has everything.
pub fn gini(index: F64) -> Text {
  if index > 0.99 { ">0.99" } else { index.to_fixed(2) }
}

expect [0.0, 0.456, 0.997].map(gini) == ["0.00", "0.46", ">0.99"]

// The share of some tosses that were won, to one decimal.
pub fn share_won(won: Int, tosses: Int) -> Text {
  if tosses == 0 { return "—" }
  tenths = (won * 2000 + tosses) / (tosses * 2)
  "{tenths / 10}.{tenths % 10}%"
}

expect [share_won(0, 0), share_won(0, 3), share_won(12, 21), share_won(1, 16), share_won(1, 1)]
  == ["—", "0.0%", "57.1%", "6.3%", "100.0%"]

// An account in plain words, a sentence to a line.
pub fn story_of(account: Account, best: Best) -> List<Text> {
  Account {
    tosses_won,
    tosses_lost,
    shells_won,
    shells_lost,
    dues,
    shares,
    gifts_received,
    gifts_given,
  } = account

  share = share_won(tosses_won, tosses_won + tosses_lost)
  [
    "Won {tosses_won.with_noun("toss", "tosses")} and lost {tosses_lost.with_commas()}. Share won: {share}",
    "Won {shells_won.with_noun("shell", "shells")} in bets and lost {shells_lost.with_commas()}.",
    "Paid {dues.with_commas()} in dues and received {shares.with_commas()} in shares.",
    "Received {gifts_received.with_commas()} in gifts and gave {gifts_given.with_commas()}.",
    "Best fortune: {Int(best.shells).with_noun("shell", "shells")}, first at round {best.round.with_commas()}.",
  ]
}

pub fn refusal_of(gift: Gift) -> Text {
  district = gift.homes[gift.receiver]
  if gift.homes.count(home => home == district) == 1 {
    "No gift was made, since nobody else lives in {district.label}."
  } else {
    "No gift was made, since the rest of {district.label} has fewer than {Int(gift.size).with_commas()} shells."
  }
}
