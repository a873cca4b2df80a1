// Midnight Arrival, whose bridges aren't marked in play.
import test_tabs { css, open_tab, wait }
import ./audio { Audio }
import ./kit/listener { Listener }
import ./kit/playing { take_baton, wait_ticks }
import ./kit/reading { paper_medals, text_of }

with test_tabs, Audio = Listener {}

test "at midnight nothing is marked, but a smooth switch is still smooth" {
  tab = open_tab("/?occasion=midnight&no=1")
  take_baton(tab, tempo: 92)
  expect tab.count(css(".bridge, .shared, .map-bridge")) == 0
  wait_ticks(30, tempo: 92)
  tab.press("space")
  expect text_of(tab, ".caption").starts_with("Nobody noticed.")
}

// The map's bridges open at ticks 32, 56, 100, 124 and 196, of 256.
test "at midnight the map has its bridges in the briefing, and none until the ceremony ends" {
  set_time_limit(2m)
  tab = open_tab("/?occasion=midnight&no=5")
  expect text_of(tab, ".advice").starts_with("Learn the map before the lamps go out.")
  expect tab.count(css(".map-bridge")) == 5 and tab.count(css(".bridge, .shared")) == 0
  for place in ["12.50%", "21.88%", "39.06%", "48.44%", "76.56%"] {
    expect tab.count(css(".map-bridge rect[x='{place}']")) == 1
  }

  marks = css(".bridge, .shared, .map-bridge")
  tab.click("Take the baton")
  expect tab.count(marks) == 0
  tab.click("Pause")
  expect tab.count(marks) == 0
  tab.set_frame_rate(4)
  tab.click("Start again")
  wait(80ms)  // This is half a tick.
  var now = -16
  for (tick, name) in [(56, "Hedgemony"), (124, "West Dawdle"), (196, "Flamingola")] {
    wait_ticks(tick - now, tempo: 92)
    tab.click("Ribbon of {name}")
    expect tab.count(marks) == 0
    now = tick
  }

  wait_ticks(255 - now, tempo: 92)
  expect tab.count(marks) == 0
  wait_ticks(2, tempo: 92)
  expect paper_medals(tab) == 3 and tab.count(css(".map-bridge")) == 5
}

test "the list says that only midnight has no markings in play" {
  tab = open_tab("/")
  tab.click("Engagements")
  expect tab.texts(css(".diary small", showing: "markings"))
    == ["4 anthems, 92 beats a minute, no markings in play"]
}
