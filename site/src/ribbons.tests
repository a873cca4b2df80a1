// What the ribbons show.
import test_tabs { css, open_tab }
import ./audio { Audio }
import ./kit/listener { Listener }
import ./kit/playing { started, wait_ticks }
import ./kit/reading { text_of }

with test_tabs, Audio = Listener {}

test "the first screen names both countries, and draws each tune on its own ribbon" {
  tab = open_tab("/")
  expect text_of(tab, ".briefing h2 span") == "Flamingola.|Fjordinary!"
  expect text_of(tab, ".lane strong, .lane small")
    == "Flamingola|Turnipstan|Fjordinary|★ The right one"
  for i, opening in ["M0.4 9H3.6M4.4 10H7.6", "M0.4 13H3.6M4.4 13H7.6", "M0.4 11H2.6M3.4 10H3.6"] {
    drawn = tab.attribute(css(".ribbon:nth-child({i + 1}) .notes"), "d") else ""
    expect drawn.starts_with(opening)
  }
}

test "the bridge is on the line for just as long as a switch is smooth" {
  set_time_limit(2m)
  tab = started()
  expect tab.attribute(css(".bridge + .shared path"), "d")
    == "M48.4 7H50.6M51.4 6H51.6M52.4 7H55.6M56.4 9H63.6"
  var is_on_line = List<Bool>()
  for ticks in [51, 1, 11, 1] {
    wait_ticks(ticks)
    (bridge, bead) = (tab.bounding_box(css(".bridge")), tab.bounding_box(css(".bead")))
    is_on_line.push(bridge.x <= bead.x + bead.width / 2.0 < bridge.x + bridge.width)
  }

  expect is_on_line == [false, true, true, false]
  expect tab.bounding_box(css(".pointer")).overlaps(tab.bounding_box("Ribbon of Turnipstan"))
}

// The second switch is judged by all 18 notes so far, but Turnipstan has only the last four.
test "after a switch straight back, the playback marks only notes that are on the ribbons" {
  tab = started()
  wait_ticks(54)
  tab.press("space")
  wait_ticks(7)
  tab.click("Ribbon of Flamingola")
  wait_ticks(68)
  expect text_of(tab, "li small") == "from the top|bar 4, 3 matched|bar 5, 18 matched"
  expect text_of(tab, ".shared b") == "1|2|3|1|2|3|18|18"
  expect tab.count(css(".shared path[d='M56.4 9H63.6']")) == 2
}
