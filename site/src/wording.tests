import ./rules/customs { Kind }

test "each custom is named and explained by its own amount" {
  customs = Kind.all.map(kind => Custom { kind, amount: 70 })
  expect customs.map(name_of)
    == ["Stakes of 70%", "Stakes of 70 shells", "All in", "Pot of 70%", "Jubilee"]
  expect customs.map(rule_of) == [
    "partners stake 70% of what the poorer one has.",
    "partners stake 70 shells, or all that the poorer one has left.",
    "partners stake all that the poorer one has.",
    "they stake 20%, and after each round pay 70% into a shared pot. Dues are rounded down to whole shells.",
    "they stake 20%, and share everything out every 1,400 rounds.",
  ]
}
