// Opens the page at a screen's size, and measures it. A test that uses these runs in Chromium.
import test_tabs { BrowserTab, css, open_blank_tab, role }

pub const screens: List<(Int, Int)> = [(360, 640), (390, 800), (844, 390), (1366, 620)]

// The paper would otherwise still be spinning in when it's measured.
pub fn opened(address: Str, screen: (Int, Int), is_touch: Bool = false) -> BrowserTab {
  tab = open_blank_tab()
  if is_touch { tab.add_touch_screen() }
  tab.set_reduced_motion(true)
  tab.resize(screen.0, screen.1)
  tab.visit(address)
  tab.set_frame_rate(4)
  tab
}

pub fn expect_all_in_view(tab: BrowserTab) {
  for screen in screens {
    tab.resize(screen.0, screen.1)
    expect_in_view(tab, screen)
  }
}

// The header is among these, so that scrolling the page doesn't help.
pub fn expect_in_view(tab: BrowserTab, screen: (Int, Int)) {
  for part in ["main > header", ".route-map", "#baton", ".controls"] {
    box = tab.bounding_box(css(part))
    expect box.y >= 0.0 and box.y + box.height <= F64(screen.1) + 0.01
    expect box.x >= 0.0 and box.x + box.width <= F64(screen.0) + 0.01
  }

  expect not tab.overflows_horizontally(css("html"))
  expect_uncovered(tab, screen)
  if tab.count(css(".paper")) == 0 { return }
  paper = tab.bounding_box(css(".paper"))
  expect not paper.overlaps(tab.bounding_box(css(".route-map")))
  for box in tab.bounding_boxes(css(".paper h2, .score .medals, .progress, .figures")) {
    expect paper.y <= box.y and box.y + box.height <= paper.y + paper.height
  }
}

fn expect_uncovered(tab: BrowserTab, screen: (Int, Int)) {
  expect tab.bounding_box(css("html")).height <= F64(screen.1) + 0.01

  // Pointing fails if anything else is in the way.
  button = tab.bounding_box(css("#baton"))
  for share in [0.1, 0.5, 0.9] {
    tab.point_at(css("#baton"), share * button.width, share * button.height)
  }

  if tab.count(role(:alert)) == 0 { return }
  parts = tab.bounding_boxes(css("header > button, .strip, .stand, .route-map, .controls"))
  for notice in tab.bounding_boxes(css("[role=alert], [role=alert] *")) {
    expect notice.y >= 0.0 and notice.y + notice.height <= F64(screen.1)
    expect notice.x >= 0.0 and notice.x + notice.width <= F64(screen.0)
    expect not parts.any(part => part.overlaps(notice))
  }

  expect not tab.overflows_horizontally(role(:alert))
}
