test "each custom names its own stake" {
  expect Kind.all.map(kind => Custom.of(kind).stake(200)) == [40, 5, 200, 40, 40]
}

test "a custom's amount sets its fixed or proportional stake, and no other" {
  stakes = [1, 7, 50, 100].map(amount => Kind.all.map(kind => Custom { kind, amount }.stake(250)))
  expect stakes
    == [[3, 1, 250, 50, 50], [18, 7, 250, 50, 50], [125, 50, 250, 50, 50], [250, 100, 250, 50, 50]]
}

test "the greatest fortunes keep the same customs" {
  expect Kind.all.map(kind => Custom.of(kind).stake(5_000_000))
    == [1_000_000, 5, 5_000_000, 1_000_000, 1_000_000]
}

test "someone with almost nothing stakes what they can" {
  expect Kind.all.map(kind => Custom.of(kind).stake(3)) == [1, 3, 3, 1, 1]
}

test "across a border, the more careful custom sets the stake" {
  expect agreed_stake(Custom.of(:all_in), 900, Custom.of(:proportional), 50) == 10
  expect agreed_stake(Custom.of(:fixed), 900, Custom.of(:proportional), 50) == 5
  expect agreed_stake(Custom.of(:fixed), 900, Custom.of(:proportional), 10) == 2
}

test "a pot is shared after every round, and a jubilee only when it falls due" {
  expect Custom.of(:pot).dues_after(7) == 3
  expect [599, 600, 601, 1200].map(round => Custom.of(:jubilee).dues_after(round) else 0)
    == [0, 100, 0, 100]
  expect Custom.of(:proportional).dues_after(600) is none
}
