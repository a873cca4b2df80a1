// Where the big button leads from a single ceremony's paper.
import test_tabs { css, open_tab }
import ./audio { Audio }
import ./kit/itinerary { smooth }
import ./kit/listener { Listener }
import ./kit/playing { play_ceremony, play_through, started }
import ./kit/reading { buttons, embarrassment, text_of }

with test_tabs, Audio = Listener {}

test "a medal leads on to the next occasion, with a clean slate" {
  tab = started()
  play_through(tab, [54, 90])
  tab.click("Next: Trade Mission")
  expect tab.count(css(".lane")) == 4 and embarrassment(tab) == "0"
  expect tab.is_focused("Take the baton") and Audio.heard.is_empty()
}

// The tests' clock starts on 1 March 2027.
test "a win at a single Midnight Arrival leads to today's tour, and a loss doesn't" {
  tab = open_tab("/?occasion=midnight&no=1")
  if each(true, false) {
    play_ceremony(tab, :midnight, smooth[5])
    expect buttons(tab) == "Today’s tour: No. 60|Try again|New anthems"
    tab.click(css("#baton"))
    expect text_of(tab, ".progress") == "Tour No. 60, stop 1 of 6. Total so far: 0"
    expect tab.address() == "/?tour=60" and Audio.heard.is_empty()
  } else {
    play_ceremony(tab, :midnight, [])
    expect buttons(tab) == "Try again|New anthems"
  }
}
