import test_tabs { css }
import ./helpers/controls { play_rounds }
import ./helpers/figures { figure, number_in, shells_pointed_at }
import ./helpers/opening { open_paused }
import ./helpers/places { point_of }
import ./helpers/pointers { point_at }

with test_tabs

test "each district's name lies on it, and pointing says what a neighbor has" {
  set_time_limit(2m)
  tab = open_paused()
  expect tab.texts(css(".caption strong")) == ["Pearl", "Coral", "Jade", "Iris", "Amber"]
  (canvas, name) =
    (tab.bounding_box(css("canvas")), tab.bounding_box(css(".caption.district-jade")))
  (x, y) = point_of(tab, 82.0, 72.0)
  expect (name.x + name.width / 2.0 - canvas.x - x).abs() < 50.0
  expect (name.y + name.height / 2.0 - canvas.y - y).abs() < 50.0

  expect tab.texts(css(".key span")) == ["Broke", "Has some shells", "A great fortune"]
  point_at(tab, 312.0, 78.0)
  expect tab.texts(css(".readout")) == ["This neighbor in Coral has 100 shells"]
}

test "once bets have been made, pointing picks out a winner and says what they have now" {
  set_time_limit(2m)
  tab = open_paused()
  play_rounds(tab, 3)
  point_at(tab, 312.0, 78.0)
  expect 100 < shells_pointed_at(tab) <= number_in(figure(tab, "Coral", "Richest"))
}

test "the key says to zoom in only until the bets can be seen" {
  set_time_limit(2m)
  tab = open_paused()
  expect tab.texts(css(".key em")) == ["Zoom in to see the bets"]
  while tab.is_enabled("Zoom in") { tab.click("Zoom in") }
  expect tab.count(css(".key span")) == 3 and not tab.has_text(css(".key"), "Zoom")
  tab.click("Show all")
  expect tab.texts(css(".key em")) == ["Zoom in to see the bets"]
}

test "the districts' names make way for a close look, and for a stroke" {
  set_time_limit(2m)
  tab = open_paused()
  names = css(".caption")
  expect tab.count(names) == 5
  for (control, count) in [("Zoom in", 5), ("Zoom in", 0), ("Show all", 5)] {
    tab.click(control)
    expect tab.count(names) == count
  }

  point_at(tab, 82.0, 72.0)
  tab.pointer_down()
  expect tab.count(names) == 0
  tab.pointer_up()
  expect tab.count(names) == 5
}
