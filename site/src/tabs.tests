// The kept tour, among other tabs, other tours and single ceremonies.
import test_tabs { css, open_tab, wait }
import ./audio { Audio }
import ./kit/itinerary { scraping_through, smooth }
import ./kit/listener { Listener }
import ./kit/playing { play_ceremony, play_to, play_to_paper, press_at }
import ./kit/reading { buttons, embarrassment, now_playing, position, text_of }

with test_tabs, Audio = Listener {}

test "a second tab follows the first, and gives no second go" {
  (first, second) = (open_tab("/?tour=1"), open_tab("/?tour=1"))
  first.click("Take the baton")
  press_at(first, :courtesy, [("Turnipstan", 48)])
  expect buttons(second) == "Play on" and now_playing(second) == "Turnipstan"
  expect embarrassment(second) == "40" and position(second, :courtesy) == 48.0
  press_at(first, :courtesy, [("Fjordinary", 80)])
  play_to_paper(first, :courtesy)
  expect text_of(second, ".total") == "Embarrassment here: 40 Tour total: 40"
  expect buttons(second) == "Next: Trade Mission"
  for key in ["space", "enter", "escape", "up"] { second.press(key) }
  for label in ["Hear the medley", "Hear a smooth route", "Back to the paper"] {
    second.click(label)
  }

  (if each(true, false) { first } else { second }).click("Next: Trade Mission")
  for tab in [first, second] {
    expect text_of(tab, ".progress") == "Tour No. 1, stop 2 of 6. Total so far: 40"
  }
}

test "playing on in a second tab takes the baton from the first" {
  (first, second) = (open_tab("/?tour=1"), open_tab("/?tour=1"))
  first.click("Take the baton")
  press_at(first, :courtesy, [("Turnipstan", 51)])
  second.click("Play on")
  expect buttons(first) == "Play on"
  press_at(second, :courtesy, [("Fjordinary", 74)])
  first.click("Play on")
  expect buttons(second) == "Play on"
  play_to_paper(first, :courtesy)
  for tab in [first, second] {
    expect text_of(tab, ".total") == "Embarrassment here: 30 Tour total: 30"
  }
}

// Returns the text that's kept once the first stop has been won with 15, in another browser.
fn first_stop_won() -> Text? {
  elsewhere = open_tab("/?tour=1", browser: "another")
  play_ceremony(elsewhere, :courtesy, scraping_through[0])
  elsewhere.click("Stop the medley")
  elsewhere.stored(:unsent, "tour")
}

test "a tab that never heard of the other's play catches up at its next step" {
  kept = first_stop_won()
  tab = open_tab("/?tour=1")
  step = each("baton", "play on", "switch", "tick")
  if step != "baton" {
    tab.click("Take the baton")
    play_to(tab, :courtesy, 10)
  }

  if step == "play on" { tab.click("Pause") }
  tab.store(:unsent, "tour", kept, is_heard: false)
  match step {
    "tick" => wait(300ms)
    "switch" => tab.press("space")
    else => tab.click(css("#baton"))
  }

  expect text_of(tab, ".total") == "Embarrassment here: 15 Tour total: 15"
  expect tab.stored(:unsent, "tour") == kept
}

test "a single ceremony leaves the tour alone, and so does saying no to another tour" {
  set_time_limit(2m)
  tab = open_tab("/?tour=1")
  play_ceremony(tab, :courtesy, scraping_through[0])
  kept = tab.stored(:unsent, "tour")
  tab.visit("/?occasion=trade&no=1")
  expect embarrassment(tab) == "0"
  play_ceremony(tab, :trade, smooth[1])
  expect text_of(tab, ".total") == "Embarrassment in all: 0"
  tab.visit("/?tour=8")
  tab.click("Take the baton")
  expect text_of(tab, "dialog h2") == "Give up Tour No. 1?"
  if each(true, false) { tab.click("No, keep it") } else { tab.press("escape") }
  expect buttons(tab) == "Take the baton" and tab.stored(:unsent, "tour") == kept
  tab.click("Engagements")
  expect text_of(tab, ".tours button:last-child strong, .tours button:last-child small")
    == "Your tour: Tour No. 1|At stop 2 of 6, unplayed, with a total of 15"
  tab.click(css(".tours button:last-child"))
  expect tab.address() == "/?tour=1"
  tab.click("Next: Trade Mission")
  expect text_of(tab, ".progress") == "Tour No. 1, stop 2 of 6. Total so far: 15"
}

test "saying yes replaces the tour, in every tab" {
  (first, second) = (open_tab("/?tour=1"), open_tab("/?tour=8"))
  first.click("Take the baton")
  press_at(first, :courtesy, [("Turnipstan", 2)])
  second.click("Take the baton")
  second.click("Yes, give it up")
  expect text_of(first, ".progress") == "Tour No. 1, stop 1 of 6. Total so far: 0"
  play_to(second, :courtesy, 2)
  opening = now_playing(second)
  second.press("space")
  expect now_playing(second) != opening
  first.click("Take the baton")
  expect text_of(first, "dialog h2") == "Give up Tour No. 8?"
}

test "a yes doesn't give up a tour that was begun while the question was open" {
  (first, second, third) = (open_tab("/?tour=1"), open_tab("/?tour=2"), open_tab("/?tour=3"))
  for tab in [first, second, third] { tab.click("Take the baton") }
  for tab in [second, third] { tab.click("Yes, give it up") }
  expect second.is_visible("Pause") and buttons(third) == "Take the baton"
}

test "choosing another engagement in mid-performance is a pause" {
  tab = open_tab("/?tour=1")
  tab.click("Take the baton")
  press_at(tab, :courtesy, [("Turnipstan", 2)])
  play_to(tab, :courtesy, 20)
  tab.click("Engagements")
  tab.click(css(".diary button:first-child"))
  expect embarrassment(tab) == "0" and tab.is_visible("New anthems")
  play_ceremony(tab, :courtesy, [])
  tab.click("Engagements")
  tab.click(css(".tours button", showing: "At stop 1 of 6, paused, with a total of 70"))
  expect tab.is_focused("Play on")
  expect position(tab, :courtesy).round() == 20.0 and embarrassment(tab) == "70"
}

test "a double click or a held key on the paper's button doesn't skip the next briefing" {
  set_time_limit(2m)
  tab = open_tab("/?tour=1")
  play_ceremony(tab, :courtesy, scraping_through[0])
  if each(true, false) {
    tab.double_click(css("#baton"))
  } else {
    tab.focus(css("#baton"))
    tab.key_down("enter")
    tab.key_repeat("enter")
    tab.key_up("enter")
  }

  expect buttons(tab) == "Take the baton"
}
