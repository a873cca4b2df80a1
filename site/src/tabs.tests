// One tour in several tabs.
import test_tabs { css, open_tab, wait }
import ./audio { Audio }
import ./kit/itinerary { scraping_through }
import ./kit/listener { Listener }
import ./kit/playing { play_ceremony, play_to, play_to_paper, press_at }
import ./kit/reading { buttons, embarrassment, now_playing, position, text_of }

with test_tabs, Audio = Listener {}

test "a second tab follows the first, and gives no second go" {
  (first, second) = (open_tab("/?tour=1"), open_tab("/?tour=1"))
  first.click("Take the baton")
  press_at(first, :courtesy, [("Turnipstan", 48)])
  expect buttons(second) == "Play on" and now_playing(second) == "Turnipstan"
  expect embarrassment(second) == "40" and position(second, :courtesy) == 48.0
  press_at(first, :courtesy, [("Fjordinary", 80)])
  play_to_paper(first, :courtesy)
  expect text_of(second, ".total") == "Embarrassment here: 40 Tour total: 40"
  expect buttons(second) == "Next: Trade Mission"
  for key in ["space", "enter", "escape", "up"] { second.press(key) }
  for label in ["Hear the medley", "Hear a smooth route", "Back to the paper"] {
    second.click(label)
  }

  (if each(true, false) { first } else { second }).click("Next: Trade Mission")
  for tab in [first, second] {
    expect text_of(tab, ".progress") == "Tour No. 1, stop 2 of 6. Total so far: 40"
  }
}

test "playing on in a second tab takes the baton from the first" {
  (first, second) = (open_tab("/?tour=1"), open_tab("/?tour=1"))
  first.click("Take the baton")
  press_at(first, :courtesy, [("Turnipstan", 51)])
  second.click("Play on")
  expect buttons(first) == "Play on"
  press_at(second, :courtesy, [("Fjordinary", 74)])
  first.click("Play on")
  expect buttons(second) == "Play on"
  play_to_paper(first, :courtesy)
  for tab in [first, second] {
    expect text_of(tab, ".total") == "Embarrassment here: 30 Tour total: 30"
  }
}

// Returns the text that's kept once the first stop has been won with 15, in another browser.
fn first_stop_won() -> Text? {
  elsewhere = open_tab("/?tour=1", browser: "another")
  play_ceremony(elsewhere, :courtesy, scraping_through[0])
  elsewhere.click("Stop the medley")
  elsewhere.stored(:unsent, "tour")
}

test "a tab that never heard of the other's play catches up at its next step" {
  kept = first_stop_won()
  tab = open_tab("/?tour=1")
  step = each("baton", "play on", "switch", "tick")
  if step != "baton" {
    tab.click("Take the baton")
    play_to(tab, :courtesy, 10)
  }

  if step == "play on" { tab.click("Pause") }
  tab.store(:unsent, "tour", kept, is_heard: false)
  match step {
    "tick" => wait(300ms)
    "switch" => tab.press("space")
    else => tab.click(css("#baton"))
  }

  expect text_of(tab, ".total") == "Embarrassment here: 15 Tour total: 15"
  expect tab.stored(:unsent, "tour") == kept
}

test "a double click or a held key on the paper's button doesn't skip the next briefing" {
  set_time_limit(2m)
  tab = open_tab("/?tour=1")
  play_ceremony(tab, :courtesy, scraping_through[0])
  if each(true, false) {
    tab.double_click(css("#baton"))
  } else {
    tab.focus(css("#baton"))
    tab.key_down("enter")
    tab.key_repeat("enter")
    tab.key_up("enter")
  }

  expect buttons(tab) == "Take the baton"
}
