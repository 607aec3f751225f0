import test_tabs { css, wait }
import ./helpers/controls { play_rounds }
import ./helpers/figures { column, number_in }
import ./helpers/opening { open_paused }
import ./helpers/pointers { drag_through }
import ./rules/tallies { Tally, no_tosses }

with test_tabs

test "each district's row has its own tally, and the whole land's is their sum" {
  var counted = no_tosses
  counted[Int(District.coral)] = Tally { tosses: 10, won_by_poorer: 1 }
  counted[Int(District.azure)] = Tally { tosses: 5_000_000_000, won_by_poorer: 30 }
  expect rows_of(counted).filter(row => row.tosses > 0) == [
    TallyRow { place: :district(:coral), tosses: 10, won_by_poorer: 1 },
    TallyRow { place: :district(:azure), tosses: 5_000_000_000, won_by_poorer: 30 },
    TallyRow { place: :whole_land, tosses: 5_000_000_010, won_by_poorer: 31 },
  ]
}

test "the tallies start as dashes, outlast a district that's painted away, and are cleared by a start" {
  set_time_limit(2m)
  tab = open_paused()
  tab.click("People and tosses")
  expect column(tab, "District")
    == ["Pearl", "Coral", "Jade", "Iris", "Amber", "Azure", "Whole land"]
  expect column(tab, "Unequal tosses") == List.filled(7, "0")
    and column(tab, "The poorer won") == List.filled(7, "—")

  play_rounds(tab, 5)
  (counts, shares) =
    (column(tab, "Unequal tosses").map(text => number_in(text)), column(tab, "The poorer won"))
  expect counts[..5].all(count => count > 5_000) and counts[6] == counts[..6].sum()
  expect 300_000 < counts[6] < 500_000 and "49.5%" <= shares[6] <= "50.5%" and shares[5] == "—"

  // Coral becomes Jade.
  tab.click("Fill")
  drag_through(tab, [(312.0, 78.0)])
  wait(1s)
  expect column(tab, "Unequal tosses").map(text => number_in(text)) == counts
    and column(tab, "The poorer won") == shares
  play_rounds(tab, 2)
  later = column(tab, "Unequal tosses").map(text => number_in(text))
  expect later[1] == counts[1] and later[2] > counts[2] and later[6] == later[..6].sum()

  tab.click("Start equal")
  expect column(tab, "Unequal tosses") == List.filled(7, "0")
    and column(tab, "The poorer won") == List.filled(7, "—")
}

test "the Lorenz curves are one press away, and the Gini chart keeps its view meanwhile" {
  set_time_limit(2m)
  tab = open_paused()
  tab.click("Recent")
  tab.click("People and tosses")
  expect tab.count(css(".lorenz")) == 0
  tab.click("Districts")
  expect tab.is_visible(css(".lorenz")) and tab.attribute("Recent", "aria-selected") == "true"
}
