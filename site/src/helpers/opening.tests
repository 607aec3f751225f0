// The ways to open the page.
import json
import test_tabs { BrowserTab, open_blank_tab, wait }
import ./controls { pause_at_start }
import ../rules/land { Land }
import ../rules/sketch { Sketch }

// A page with no GPU, which is quicker for tests that only read it. It's paused at round 0.
pub fn open_paused() -> BrowserTab {
  tab = open_blank_tab()
  tab.set_frame_rate(4)
  tab.visit("/")
  pause_at_start(tab)
  tab
}

// The same, on a touch screen.
pub fn open_touch_screen(
  width: Int,
  height: Int,
  browser: Str = "tab",
  is_paused: Bool = true,
) -> BrowserTab {
  tab = open_blank_tab(browser: browser)
  tab.add_touch_screen()
  tab.resize(width, height)
  tab.set_frame_rate(4)
  tab.visit("/")
  if is_paused { pause_at_start(tab) }
  tab
}

// The GPU is drawn in software, so frames are few and coarse, and are only drawn when a test looks.
pub fn open_world() -> BrowserTab {
  tab = open_blank_tab()
  tab.add_gpu()
  tab.resize(1200, 700, pixel_ratio: 0.5)
  tab.set_frame_rate(4)
  tab.set_gpu_drawing(false)
  tab.visit("/")
  tab
}

pub fn open_land(land: Land) -> BrowserTab {
  tab = open_paused()
  visit_land(tab, land)
  tab
}

// Opens the page on this land, as if the class had drawn it earlier. It's paused at round 0.
pub fn visit_land(tab: BrowserTab, land: Land) {
  shelf = "\{\"lands\":[[\"open_field\",{json.encode(Sketch.of(land))}]],\"lesson\":\"open_field\"}"
  tab.store(:local, "shelf", shelf, is_heard: false)
  tab.reload()
  pause_at_start(tab)

  // The engine takes three frames to begin a game.
  wait(1s)
}
