// Where the big button leads from a single ceremony's paper.
import test_tabs { css, open_tab, wait }
import ./audio { Audio }
import ./kit/itinerary { smooth }
import ./kit/listener { Listener }
import ./kit/playing { at_count_in, play_ceremony, play_through, play_to, press_at, started }
import ./kit/reading { best_medals, buttons, embarrassment, now_playing, text_of }

with test_tabs, Audio = Listener {}

test "a medal leads on to the next occasion, with a clean slate" {
  tab = started()
  play_through(tab, [54, 90])
  tab.click("Next: Trade Mission")
  expect tab.count(css(".lane")) == 4 and embarrassment(tab) == "0"
  expect tab.is_focused("Take the baton") and Audio.heard.is_empty()
}

// The tests' clock starts on 1 March 2027.
test "a win at a single Midnight Arrival leads to today's tour, and a loss doesn't" {
  tab = open_tab("/?occasion=midnight&no=1")
  if each(true, false) {
    play_ceremony(tab, :midnight, smooth[5])
    expect buttons(tab) == "Today’s tour: No. 60|Try again|New anthems"
    tab.click(css("#baton"))
    expect text_of(tab, ".progress") == "Tour No. 60, stop 1 of 6. Total so far: 0"
    expect tab.address() == "/?tour=60" and Audio.heard.is_empty()
  } else {
    play_ceremony(tab, :midnight, [])
    expect buttons(tab) == "Try again|New anthems"
  }
}

test "a tap that comes late, as a ceremony ends, does what the new button says" {
  set_time_limit(2m)
  tab = at_count_in()
  press_at(tab, :courtesy, smooth[0])
  play_to(tab, :courtesy, 127)
  tab.tap(css("#baton"))
  expect tab.is_visible("Pause") and now_playing(tab) == "Fjordinary"
  wait(700ms)
  expect tab.count(css(".newspaper")) == 1
  tab.tap(css("#baton"))
  expect text_of(tab, ".dateline").contains("Trade Mission") and best_medals(tab) == "3 0 0 0 0 0"
}
