// Going back two bars on the page. Most of these play the first ceremony.
import test_tabs { BrowserTab, css, open_tab, wait }
import ./audio { Audio }
import ./kit/listener { Listener, seconds_now }
import ./kit/playing { at_count_in, choose, play_to, play_to_paper, press_at }
import ./kit/reading {
  best_medals, buttons, embarrassment, expect_paused, now_playing, paper_medals, text_of, tick_of,
}

with test_tabs, Audio = Listener {}

// The ribbons show the count-in too. Reading them moves a test to Chromium, which is slower.
fn tick_on_ribbons(tab: BrowserTab) -> Int {
  style = tab.attribute(css(".roll"), "style") else panic("no ribbons")
  percent = style.cut(':').1?.cut('%').0.trim().to_float() else panic("no place in {style}")
  (0.01 - percent * 1.28).floor().to_int() else panic("not a tick")
}

test "going back gives another go at a missed bridge, after the usual run-up" {
  tab = at_count_in()
  play_to(tab, :courtesy, 70)
  tab.press("backspace")
  wait(2s)
  expect_paused(tab, 38, "Flamingola", 0)
  tab.click("Play on")
  expect tick_of(tab) == 30
  press_at(tab, :courtesy, [("Turnipstan", 37)])
  expect now_playing(tab) == "Flamingola" and text_of(tab, ".switch small") == "Not now"
  play_to(tab, :courtesy, 38)
  expect text_of(tab, ".switch small") == "Would cost 70 embarrassment"
  press_at(tab, :courtesy, [("Turnipstan", 54), ("Fjordinary", 80)])
  play_to_paper(tab, :courtesy)
  expect paper_medals(tab) == 3 and best_medals(tab) == "3 0 0 0 0 0"
}

test "a switch that's taken back leaves the ribbons, the map, the music and the paper" {
  set_time_limit(2m)
  tab = at_count_in()
  press_at(tab, :courtesy, [("Turnipstan", 48)])
  play_to(tab, :courtesy, 60)
  tab.click("Pause")
  expect_paused(tab, 60, "Turnipstan", 40)
  expect Audio.aloud.any(one => one.played.instrument == :groan) and tab.count(css(".leap")) == 1
  tab.click("Back two bars")
  went_back = seconds_now()
  expect_paused(tab, 28, "Flamingola", 0)
  expect tab.count(css(".leap")) == 0
  expect tab.attribute(css(".bridge + .shared path"), "d")
    == "M48.4 7H50.6M51.4 6H51.6M52.4 7H55.6M56.4 9H63.6"
  tab.click("Play on")
  press_at(tab, :courtesy, [("Turnipstan", 54), ("Fjordinary", 80)])
  play_to_paper(tab, :courtesy)
  expect text_of(tab, ".newspaper li b, .newspaper li em") == "Flamingola|Turnipstan|✓|Fjordinary|✓"
  expect paper_medals(tab) == 3

  // This takes in the playback.
  tab.set_frame_rate(4)
  wait(30s)
  expect Audio.aloud.all(one => one.played.instrument != :groan or one.until <= went_back)
}

test "a switch that stands keeps its embarrassment" {
  tab = at_count_in()
  press_at(tab, :courtesy, [("Turnipstan", 51), ("Fjordinary", 74)])
  play_to(tab, :courtesy, 90)
  expect embarrassment(tab) == "30"
  tab.press("backspace")
  expect_paused(tab, 58, "Turnipstan", 15)
  tab.click("Play on")
  press_at(tab, :courtesy, [("Fjordinary", 80)])
  play_to_paper(tab, :courtesy)
  expect paper_medals(tab) == 2 and text_of(tab, ".total") == "Embarrassment in all: 15"
}

test "a switch stands if the tune changed just then, and the band still needs its beat" {
  tab = at_count_in()
  press_at(tab, :courtesy, [("Turnipstan", 51)])
  play_to(tab, :courtesy, 84)
  tab.press("backspace")
  expect_paused(tab, 52, "Turnipstan", 15)
  tab.click("Play on")
  for (tick, land) in [(52, "Turnipstan"), (55, "Turnipstan"), (56, "Fjordinary")] {
    press_at(tab, :courtesy, [("Fjordinary", tick)])
    expect now_playing(tab) == land
  }
}

test "a switch that had only been ordered by then is taken back" {
  tab = at_count_in()
  press_at(tab, :courtesy, [("Turnipstan", 51)])
  play_to(tab, :courtesy, 83)
  tab.press("backspace")
  expect_paused(tab, 51, "Flamingola", 0)
}

test "each press goes back two more bars, as far as the start of the count-in" {
  set_time_limit(2m)
  tab = at_count_in()
  press_at(tab, :courtesy, [("Turnipstan", 2)])
  play_to(tab, :courtesy, 100)
  for tick in [68, 36, 4] {
    tab.press("backspace")
    expect_paused(tab, tick, "Turnipstan", 70)
    expect tick_on_ribbons(tab) == tick
  }

  tab.press("backspace")
  expect_paused(tab, 0, "Flamingola", 0)
  expect tick_on_ribbons(tab) == -16
  before = tab.screen()
  tab.press("backspace")
  expect tick_on_ribbons(tab) == -16 and tab.screen() == before
  tab.click("Play on")
  expect tick_on_ribbons(tab) == -16
}

test "in a run-up, paused or not, the band counts from the tick that it leads to" {
  tab = at_count_in()
  play_to(tab, :courtesy, 100)
  tab.press("backspace")
  tab.click("Play on")
  play_to(tab, :courtesy, 62)
  if each(false, true) { tab.press("escape") }
  tab.press("backspace")
  expect_paused(tab, 36, "Flamingola", 0)
}

test "a last-moment switch can be taken back, and has won no medal" {
  tab = at_count_in()
  press_at(tab, :courtesy, [("Fjordinary", 111)])
  expect embarrassment(tab) == "70"
  tab.press("backspace")
  wait(5s)
  expect_paused(tab, 79, "Flamingola", 0)
  expect best_medals(tab) == "0 0 0 0 0 0"
}

test "there's no going back once the final chord has begun, even in a run-up from before it" {
  tab = at_count_in()
  press_at(tab, :courtesy, [("Fjordinary", 111)])
  play_to(tab, :courtesy, 112)
  for tick in [112, 104] {
    tab.press("backspace")
    expect tick_of(tab) == tick
    tab.click("Pause")
    tab.press("backspace")
    expect tick_of(tab) == tick and buttons(tab) == "Play on|Start again"
    tab.click("Play on")
  }

  play_to_paper(tab, :courtesy)
  expect paper_medals(tab) == 1
}

test "Midnight Arrival stays unmarked, even back at the count-in" {
  tab = open_tab("/?occasion=midnight&no=1")
  marks = css(".map-bridge, .bridge, .shared")
  expect tab.count(marks) > 0
  tab.click("Take the baton")
  press_at(tab, :midnight, [("East Pardon", 30), ("Fjordinary", 101)])
  play_to(tab, :midnight, 120)
  tab.press("backspace")
  expect tick_of(tab, :midnight) == 88 and now_playing(tab) == "East Pardon"
  expect tab.count(marks) == 0
  for _ in 0..4 { tab.press("backspace") }
  expect tick_of(tab, :midnight) == 0 and tab.count(marks) == 0
}

test "the longest ceremony, with a switch whenever it can take one, unwinds to the start" {
  set_time_limit(4m)
  tab = open_tab("/?occasion=summit&no=1")
  tab.click("Take the baton")
  for tick in 0..304 {
    play_to(tab, :summit, tick)
    tab.click(
      if now_playing(tab) == "Umbrage" { "Ribbon of Turnipstan" } else { "Ribbon of Umbrage" }
    )
  }

  var switches = tab.count(css(".leap"))
  expect switches > 30
  for presses in 1..=10 {
    tab.press("backspace")
    expect tick_of(tab, :summit) == max(303 - 32 * presses, 0)
      and tab.count(css(".leap")) < switches
    switches = tab.count(css(".leap"))
  }

  expect switches == 0 and now_playing(tab) == "Blancmange" and embarrassment(tab) == "0"
}

test "the pointer goes back to swinging by itself" {
  tab = at_count_in()
  play_to(tab, :courtesy, 40)
  tab.press("down")
  expect text_of(tab, ".switch span") == "Switch to Fjordinary"
  tab.press("backspace")
  tab.click("Play on")
  expect text_of(tab, ".switch span") == "Switch to Turnipstan"
}

test "a key that's held counts once" {
  tab = at_count_in()
  play_to(tab, :courtesy, 100)
  key = each("backspace", "enter", "space")
  if key != "backspace" {
    tab.click("Pause")
    tab.focus("Back two bars")
  }

  tab.key_down(key)
  for _ in 0..3 { tab.key_repeat(key) }
  tab.key_up(key)
  expect_paused(tab, 68, "Flamingola", 0)
}

test "Backspace does nothing in a briefing or a playback" {
  tab = open_tab("/?occasion=courtesy&no=1")
  expect tab.has_text(css(".keys"), "Backspace goes back two bars.")
  expect_unmoved(tab)
  tab.click("Take the baton")
  press_at(tab, :courtesy, [("Fjordinary", 30)])
  play_to_paper(tab, :courtesy)
  for label in ["Stop the medley", "Hear a smooth route"] {
    play_to(tab, :courtesy, 40)
    expect_unmoved(tab)
    tab.click(label)
    expect_unmoved(tab)
    if label == "Stop the medley" { tab.click("Hear the medley") }
  }

  play_to(tab, :courtesy, 60)
  expect_unmoved(tab)
}

fn expect_unmoved(tab: BrowserTab) {
  before = (tick_of(tab), tab.screen())
  tab.press("backspace")
  expect (tick_of(tab), tab.screen()) == before and not tab.is_visible("Back two bars")
}

test "Backspace does nothing while a dialog is open, wherever the focus is" {
  set_time_limit(2m)
  tab = at_count_in()
  play_to(tab, :courtesy, 40)
  tab.click("Engagements")
  for _ in 0..10 {
    tab.press("backspace")
    tab.press("tab")
  }

  tab.click("Close")
  expect_paused(tab, 40, "Flamingola", 0)
  tab.press("backspace")
  expect tick_on_ribbons(tab) == 8
}

test "a tour's stop can't go back, and its briefing doesn't say that it can" {
  tab = open_tab("/?tour=1")
  expect tab.has_text(css(".keys"), "Space") and not tab.has_text(css(".keys"), "Backspace")
  tab.click("Take the baton")
  press_at(tab, :courtesy, [("Turnipstan", 48)])
  play_to(tab, :courtesy, 70)
  kept = tab.stored(:unsent, "tour")
  expect_unmoved(tab)
  tab.click("Pause")
  expect_unmoved(tab)
  expect embarrassment(tab) == "40" and tab.stored(:unsent, "tour") == kept
}

test "a single ceremony can go back while a tour is kept, and the tour still can't" {
  tab = open_tab("/?tour=1")
  tab.click("Take the baton")
  press_at(tab, :courtesy, [("Turnipstan", 48)])
  play_to(tab, :courtesy, 70)
  choose(tab, css(".diary button", showing: "Courtesy Call"))
  opening = now_playing(tab)
  tab.click("Take the baton")
  play_to(tab, :courtesy, 40)
  tab.press("backspace")
  expect_paused(tab, 8, opening, 0)
  choose(tab, css(".tours button", showing: "Your tour"))
  tab.press("backspace")
  expect tick_of(tab) == 70 and now_playing(tab) == "Turnipstan" and embarrassment(tab) == "40"
  expect buttons(tab) == "Play on"
}
