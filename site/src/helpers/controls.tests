// Steps that press the page's buttons.
import test_tabs { BrowserTab, becomes_true, css, wait }
import ./figures { round_shown }

pub fn pause_at_start(tab: BrowserTab) {
  tab.click("Pause")
  tab.click("Start equal")
}

pub fn play_rounds(tab: BrowserTab, count: Int) {
  goal = round_shown(tab) + count
  for _ in 0..count { tab.click("Play one round") }
  expect becomes_true(20s, () => round_shown(tab) == goal)
}

pub fn follow_richest(tab: BrowserTab, district: Str) {
  tab.click("Districts")
  tab.click(css(".standings tr:has(.district-{district}) button"))
}

pub fn show_card(tab: BrowserTab, letter: Str) { tab.click(css(".cards [role=tab]", text: letter)) }

pub fn give(tab: BrowserTab, letter: Str, shells: Str) {
  show_card(tab, letter)
  tab.click("Give {letter} {shells} shells")
  wait(500ms)
}

// Presses Tab until the land has the focus.
pub fn tab_to_land(tab: BrowserTab) {
  tab.focus("How it works")
  tab.press("tab")
  expect tab.is_focused(css("canvas"))
}
