// What's in view on small screens. These run in Chromium.
import test_tabs { BrowserTab, css, open_blank_tab, wait }
import ./audio { Audio }
import ./playing { Listener, wait_ticks }

with test_tabs, Audio = Listener {}

const screens: List<(Int, Int)> = [(360, 640), (390, 800), (844, 390), (1366, 620)]

// The paper would otherwise still be spinning in when it's measured.
fn opened(address: Str, screen: (Int, Int), is_touch: Bool = false) -> BrowserTab {
  tab = open_blank_tab()
  if is_touch { tab.add_touch_screen() }
  tab.set_reduced_motion(true)
  tab.resize(screen.0, screen.1)
  tab.visit(address)
  tab.set_frame_rate(4)
  tab
}

// The header is among these, so that scrolling the page doesn't help.
fn expect_in_view(tab: BrowserTab, screen: (Int, Int)) {
  for part in ["main > header", ".route-map", "#baton", ".controls"] {
    box = tab.bounding_box(css(part))
    expect box.y >= 0.0 and box.y + box.height <= F64(screen.1) + 0.01
    expect box.x >= 0.0 and box.x + box.width <= F64(screen.0) + 0.01
  }

  expect not tab.overflows_horizontally(css("html"))
  if tab.count(css(".paper")) == 0 { return }
  paper = tab.bounding_box(css(".paper"))
  expect not paper.overlaps(tab.bounding_box(css(".route-map")))
  for box in tab.bounding_boxes(css(".paper h2, .score .medals")) {
    expect paper.y <= box.y and box.y + box.height <= paper.y + paper.height
  }
}

// Plays Peace Summit No. 5 to its end, with this many switches, of which the last is to the right
// anthem.
fn play_summit(tab: BrowserTab, switches: Int) {
  tab.click("Take the baton")
  wait_ticks(18, tempo: 126)
  for left in reverse 0..switches {
    tab.click(css(".lane:nth-of-type({6 - left % 2})"))
    wait_ticks(14, tempo: 126)
  }

  wait_ticks(324 - 14 * switches, tempo: 126)
  expect tab.count(css(".newspaper li")) == switches + 1
}

test "a summit's big button and map are in view under the briefing, and under the paper" {
  set_time_limit(3m)
  screen = screens[each(0..4)]
  tab = opened("/?occasion=summit&no=5", screen)
  expect_in_view(tab, screen)
  play_summit(tab, 5)
  expect_in_view(tab, screen)
}
