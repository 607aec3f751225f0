// What the chart of the Gini index shows. Its plot is 300 wide and 80 high.
import test_tabs { BrowserTab, css }
import ./figures { number_in }

// The rounds at the two ends of the chart.
pub fn gini_rounds(tab: BrowserTab) -> List<Int> {
  tab.texts(css(".history text[y='95']")).map(text => number_in(text.replace("Round ", "")))
}

// A district's line, as the page writes it.
pub fn gini_path(tab: BrowserTab, district: Str) -> Text {
  tab.attribute(css(".history .district-{district}"), "d") else panic("{district} has no line")
}

// A point of a line: how far across it's drawn, and the round and the index that it stands for.
pub data GiniPoint { x: F64, round: Int, gini: F64 }

// The points of a district's line, which mustn't have a gap.
pub fn gini_points(tab: BrowserTab, district: Str) -> List<GiniPoint> {
  [first, last] = gini_rounds(tab) else panic("the chart has two ends")
  path = gini_path(tab, district)
  if path == "" { return [] }
  (path.strip_prefix("M") else panic("{path} isn't a line")).split('L').list().map(point => {
    [some(x), some(y)] =
      point.split(',').list().map(part => part.to_float()) else panic("{point} isn't a point")
    round = first + (x / 300.0 * F64(last - first)).round().to_int_clamped()
    GiniPoint { x, round, gini: 1.0 - y / 80.0 }
  })
}
