import clock { FakeClock }
import test_tabs { css, open_blank_tab, wait }
import time
import ./audio { Audio }
import ./kit/listener { Listener }
import ./kit/playing { play_to_paper }
import ./kit/reading { text_of }

fn tour_on(written: Str) -> Int { tour_at(time.parse(written) else panic("not a time")) }

test tour_on {
  "2027-01-01T00:00:00Z"     => 1
  "2027-01-08T23:59:59.999Z" => 8
  "2027-01-09T00:00:00Z"     => 9
  "2029-09-25T23:59:00Z"     => 999
  "2029-09-26T00:00:00Z"     => 1
  "2026-12-31T23:59:59Z"     => 999
  "1969-12-31T12:00:00Z"     => 160
}

// This clock starts at 23:59 UTC on 8 January 2027.
test "today's tour changes at midnight UTC, and one that's under way keeps its number"
    with test_tabs, Audio = Listener {}, Clock = FakeClock { ms: 1_799_452_740_000 } {
  tab = open_blank_tab()
  tab.set_time_zone(each("Asia/Tokyo", "America/Los_Angeles"))
  tab.visit("/")
  tab.click("Engagements")
  expect text_of(tab, ".tours strong") == "Today’s tour: Tour No. 8"
  tab.click(css(".tours button"))
  expect tab.address() == "/?tour=8" and tab.is_focused("Take the baton")
  tab.click("Take the baton")
  tab.click("Engagements")
  expect text_of(tab, ".tours strong") == "Today’s tour: Tour No. 8"
  expect text_of(tab, "dialog [aria-current] small") == "At stop 1 of 6, paused, with a total of 0"
  wait(1m)
  expect text_of(tab, ".tours strong") == "Today’s tour: Tour No. 9|Your tour: Tour No. 8"
  for label in ["Close", "Play on"] { tab.click(label) }
  play_to_paper(tab, :courtesy)
  tab.click("Special edition")
  expect text_of(tab, ".figures").starts_with("Tour No. 8 ") and tab.address() == "/?tour=8"
}
