import ./rules/customs { Kind }

test "each custom is named and explained by its own amount" {
  customs = Kind.all.map(kind => Custom { kind, amount: 70 })
  expect customs.map(name_of)
    == ["Stakes of 70%", "Stakes of 70 shells", "All in", "Pot of 70%", "Jubilee"]
  expect customs.map(rule_of) == [
    "partners stake 70% of what the poorer one has.",
    "partners stake 70 shells, or all that the poorer one has left.",
    "partners stake all that the poorer one has.",
    "they stake 20%, and after each round pay 70% into a shared pot. Dues are rounded down to whole shells.",
    "they stake 20%, and share everything out every 1,400 rounds.",
  ]
}

test "an account's story gives each figure in its place, and exactly" {
  account = Account {
    tosses_won: 1,
    tosses_lost: 2,
    shells_won: 9_007_199_254_740_993,
    shells_lost: 4,
    dues: 5_000,
    shares: 6,
    gifts_received: 11_000,
    gifts_given: 1_200,
  }

  expect story_of(account, Best { shells: 7_000, round: 8_000 }) == [
    "Won 1 toss and lost 2. Share won: 33.3%",
    "Won 9,007,199,254,740,993 shells in bets and lost 4.",
    "Paid 5,000 in dues and received 6 in shares.",
    "Received 11,000 in gifts and gave 1,200.",
    "Best fortune: 7,000 shells, first at round 8,000.",
  ]
}
