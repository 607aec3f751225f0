import test_tabs { BrowserTab, css, wait }
import ./helpers/controls { give }
import ./helpers/figures { figure, holdings }
import ./helpers/lands { azure_row }
import ./helpers/opening { open_land }
import ./helpers/pointers { click_member }

with test_tabs

test "a district's row gives its own shares" {
  [standing] = census.Census.of([0, 0, 0, 40, 360], List.filled(5, District.jade), 0).standings
    else panic("there's one district")
  row = row_of(standing, "")
  expect (row.people, row.shells, row.richest) == (5, 400, 360)
  expect [row.gini, row.broke, row.top].map(share => share.to_fixed(3))
    == ["0.760", "0.600", "0.045"]
}

fn figures_of_azure(tab: BrowserTab) -> List<Text> {
  ["Gini", "Broke", "Top 1%", "Richest"].map(heading => figure(tab, "Azure", heading))
}

test "a tiny district's figures follow their formulas, when one has everything and when all are broke" {
  set_time_limit(3m)
  tab = open_land(azure_row(12))
  click_member(tab, "Follow", 0)
  for _ in 0..11 { give(tab, "A", "100") }
  expect tab.count(css(".toast")) == 0
  give(tab, "A", "100")
  refusal = "No gift was made, since the rest of Azure has fewer than 100 shells."
  expect tab.has_text(css(".toast"), refusal)
  tab.click("Districts")
  expect figures_of_azure(tab) == ["0.92", "92%", "12%", "1,200"]

  tab.click("Pearl")
  tab.type("Brush", "4")
  click_member(tab, "Paint", 0)
  wait(1s)
  expect holdings(tab, ["azure"]) == ["0 shells among 11 neighbors"]
  expect figures_of_azure(tab) == ["0.00", "100%", "1%", "0"]
}
