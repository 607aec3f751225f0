fn standing(shells: [Shells]) -> Standing {
  standings(shells, List.filled(shells.size, District.jade))[0]
}

test "each district is counted apart, and an empty one isn't listed" {
  census = standings([30, 7, 0, 10, 0], [:iris, :pearl, :iris, :iris, :iris])
  expect census.map(
    found => (found.district, found.people, found.shells, found.broke, found.richest)
  ) == [(:pearl, 1, 7, 0, 7), (:iris, 4, 40, 2, 30)]
  expect [0, 50, 75, 100].map(percent => census[1].curve[percent]) == [0.0, 0.0, 0.25, 1.0]
  expect census[1].gini == 0.625
  expect census[1].share_of_richest_percent().to_fixed(3) == "0.030"
}

test "equal fortunes lie on the diagonal, even if they're all nothing" {
  equal = standing(List.filled(7, each(0, 100)))
  expect equal.gini == 0.0
  expect equal.curve == List.filled_by(101, k => F64(k) / 100.0)
}

test "one person may hold every shell in the land" {
  var shells = List.filled(100_000, Shells(0))
  shells[5] = 10_000_000
  expect standing(shells).gini.to_fixed(5) == "0.99999"
  expect standing(shells).share_of_richest_percent() == 1.0
}

test "the Gini index is half the mean gap between two people, over the mean fortune" (
  others: List<u16>,
) {
  shells = others.map(fortune => Shells(fortune)) + [1]
  gaps = shells.sum(a => shells.sum(b => (Int(a) - b).abs()))
  expected = F64(gaps) / F64(2 * shells.size * shells.sum(fortune => Int(fortune)))
  expect (standing(shells).gini - expected).abs() < 1e-9
}

test "a curve only rises, and never passes above the diagonal" (others: List<u16>) {
  curve = standing(others.map(fortune => Shells(fortune)) + [1]).curve
  for k in 1..=100 { expect curve[k - 1] <= curve[k] <= F64(k) / 100.0 }
}

test "the census agrees with a plain count, however the districts are mixed" (
  people: List<(District, u8, Bool)>,
) {
  homes = people.map(((home, _, _)) => home)
  shells = people.map(((_, few, is_rich)) => Shells(few) * (if is_rich { 1_000 } else { 1 }))
  found = Census.of(shells, homes, 9)
  expect found.round == 9
  expect found.standings.map(row => row.district) == District.all.filter(home => homes.has(home))
  for row in found.standings {
    var fortunes = List<Int>()
    for cell, home in homes {
      if home == row.district { fortunes.push(shells[cell]) }
    }

    expect (row.people, row.shells, row.broke, Int(row.richest))
      == (fortunes.size, fortunes.sum(), fortunes.count(held => held == 0), fortunes.max() else 0)
    expect List
        .filled_by(homes.size, cell => (homes[cell], shells[cell]))
        .find((row.district, row.richest))
      == row.richest_cell
    if row.shells == 0 { continue }

    // With a hundred copies of everyone, each percent is a whole number of people.
    crowd = fortunes.flat_map(held => List.filled(100, held)).sorted()
    for percent in 0..=100 {
      share = F64(crowd[..percent * fortunes.size].sum()) / F64(crowd.sum())
      expect (row.curve[percent] - share).abs() < 1e-9
    }
  }
}

test "of several who are richest in a district, the first is named, even if they're all broke" {
  census = standings([9, 0, 5, 7, 7, 0], [:pearl, :jade, :iris, :iris, :iris, :jade])
  expect census.map(found => Int(found.richest_cell)) == [0, 1, 3]
}
