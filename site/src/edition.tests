import random
import test_tabs { BrowserTab, css, open_tab, role, wait }
import ./audio { Audio }
import ./kit/itinerary { scraping_through, smooth, too_rough, wrong_anthem }
import ./kit/listener { Listener }
import ./kit/playing { keep, play_ceremony, play_to, press_at }
import ./kit/reading {
  best_medals, buttons, embarrassment, medals_by_row, now_playing, position, text_of,
}
import ./occasion { Occasion }

with test_tabs, Audio = Listener {}

test "a tour that's completed with 95 has a special edition, which outlasts a reload" {
  set_time_limit(4m)
  tab = open_tab("/?tour=1")
  var gauges = List<Text>()
  for i, presses in scraping_through {
    gauges.push(embarrassment(tab))
    play_ceremony(tab, Occasion.all[i], presses)
    expect tab.count(css(".controls button")) == 1
    tab.click(css("#baton"))
  }

  expect gauges == ["0", "15", "55", "95", "95", "95"]
  for _ in 0..2 {
    expect text_of(tab, "#headline") == "Band completes Grand Tour, a little pink"
    expect text_of(tab, ".figures") == "Tour No. 1 Stops won: 6 of 6 Total: 95"
    expect text_of(tab, ".visit b")
      == "Fjordinary|Borschtia|Blancmange|Marzipania|West Dawdle|Vaguaria"
    expect text_of(tab, "li em").replace("Embarrassment ", "") == "15|40|40|0|0|0"
    expect medals_by_row(tab, ".edition li") == "2 1 1 3 3 3" and best_medals(tab) == "2 1 1 3 3 3"
    expect embarrassment(tab) == "95" and buttons(tab) == "Tour again"
    tab.reload()
  }
}

test "the special edition suits the ending, and lists just the stops that were played" {
  (stops, title, won, total, medals) = each(
    (smooth, "Grand Tour completed, and nobody noticed a thing", 6, 0, "3 3 3 3 3 3"),
    (too_rough, "Band sent home, too embarrassed to go on", 1, 100, "2 1"),
    (wrong_anthem, "Wrong anthem sends the band home", 1, 0, "3 0"),
    (wrong_anthem[1..].list(), "Wrong anthem sends the band home", 0, 0, "0"),
  )
  tab = open_tab("/?tour=1")
  keep(tab, stops)
  tab.click("Put the paper aside")
  tab.click("Special edition")
  expect text_of(tab, "#headline") == title and medals_by_row(tab, ".edition li") == medals
  expect text_of(tab, ".figures") == "Tour No. 1 Stops won: {won} of 6 Total: {total}"
}

test "a medley from the special edition is just as it was played, and changes nothing" {
  set_time_limit(2m)
  tab = open_tab("/?tour=1")
  play_ceremony(tab, :courtesy, too_rough[0])
  performed = Audio.earlier
  tab.click("Next: Trade Mission")
  play_ceremony(tab, :trade, too_rough[1])
  tab.click("Special edition")
  tab.reload()
  kept = tab.stored(:unsent, "tour")
  tab.click("Hear the Trade Mission medley")
  expect embarrassment(tab) == "30"
  tab.click("Hear the Courtesy Call medley")
  play_to(tab, :courtesy, 60)
  expect now_playing(tab) == "Turnipstan" and embarrassment(tab) == "15"
  if each(true, false) {
    tab.click("Stop the Courtesy Call medley")
    expect Audio.heard.is_empty()
  } else {
    tab.set_frame_rate(4)
    wait(15s)
    expect Audio.heard.size == performed.size and performed.all(played => Audio.heard.has(played))
  }

  expect embarrassment(tab) == "100" and now_playing(tab) == "Borschtia"
  expect tab.stored(:unsent, "tour") == kept
}

test "Tour again starts the same tour afresh, in every tab, once the player agrees" {
  (tab, other) = (open_tab("/?tour=1"), open_tab("/?tour=1"))
  keep(tab, too_rough)
  tab.click("Special edition")
  other.click("Hear the Courtesy Call medley")
  tab.click("Tour again")
  expect tab.has_text(role(:dialog), "This special edition and its medleys will be lost.")
  tab.click("Yes, start again")
  expect tab.is_focused("Take the baton")
  tab.reload()
  for one in [tab, other] {
    expect text_of(one, ".progress") == "Tour No. 1, stop 1 of 6. Total so far: 0"
  }

  tab.click("Engagements")
  expect text_of(tab, ".best") == "Best tour: No. 1, with 1 stop won and a total of 100"
  tab.click("Close")
  tab.click("Take the baton")
  expect tab.is_visible("Pause")
}

test "a tour that has ended is replaced without asking" {
  tab = open_tab("/?tour=8")
  keep(tab, too_rough)
  tab.click("Take the baton")
  expect tab.is_visible("Pause")
}

test "a double click on Special edition doesn't start the tour again" {
  set_time_limit(2m)
  tab = open_tab("/?tour=1")
  keep(tab, too_rough)
  tab.double_click("Special edition")
  expect buttons(tab) == "Tour again"
}

fn expect_first_stop_lost(tab: BrowserTab) {
  expect text_of(tab, ".figures") == "Tour No. 1 Stops won: 0 of 6 Total: 0"
}

test "a second tap, or Space or Enter after Engagements, doesn't erase the special edition" {
  set_time_limit(2m)
  tab = open_tab("/?tour=1")
  play_ceremony(tab, :courtesy, [])
  tab.tap("Special edition")
  wait(600ms)
  slip = each("tap", "space", "enter")
  if slip == "tap" {
    tab.tap(css("#baton"))
  } else {
    for label in ["Engagements", "Close"] { tab.click(label) }
    for _ in 0..5 {
      tab.press(slip)
      wait(600ms)
    }
  }

  tab.press("escape")
  expect_first_stop_lost(tab)
  tab.reload()
  expect_first_stop_lost(tab)
}

// Opens the special edition of a band that made no switch, and asks to tour again.
fn asked() -> BrowserTab {
  tab = open_tab("/?tour=1")
  keep(tab, [[]])
  for label in ["Special edition", "Tour again"] { tab.click(label) }
  tab
}

test "declining to tour again changes nothing, and the medley plays on" {
  tab = open_tab("/?tour=1")
  keep(tab, too_rough)
  for label in ["Special edition", "Hear the Courtesy Call medley"] { tab.click(label) }
  (screen, kept) = (tab.screen(), tab.stored(:unsent, "tour"))
  tab.click("Tour again")
  if each(true, false) { tab.click("No, keep it") } else { tab.press("escape") }
  expect tab.screen() == screen and tab.stored(:unsent, "tour") == kept
  expect tab.is_visible("Stop the Courtesy Call medley") and tab.is_focused("Tour again")
}

test "no run of Space and Enter agrees to tour again, however fast, and even if they're held" {
  var rng = random.new(each(1..=6))
  tab = asked()
  for _ in 0..12 {
    key = if rng.chance(0.5) { "space" } else { "enter" }
    tab.key_down(key)
    for _ in 0..rng.below(3) { tab.key_repeat(key) }
    tab.key_up(key)
    wait(Duration.from_ms(rng.below(900)))
    expect tab.count(css(".edition")) == 1
  }
}

test "the question goes when another tab tours again, and that tab's play stands" {
  (first, second) = (asked(), open_tab("/?tour=1"))
  expect first.is_visible("Yes, start again")
  for label in ["Tour again", "Yes, start again", "Take the baton"] { second.click(label) }
  press_at(second, :courtesy, [("Turnipstan", 2)])
  play_to(second, :courtesy, 20)
  second.click("Pause")
  expect first.count(role(:dialog)) == 0
  for tab in [first, second] {
    expect buttons(tab) == "Play on" and embarrassment(tab) == "70"
    expect position(tab, :courtesy).round() == 20.0
  }
}

test "a yes erases nothing, in a tab that never heard that the kept tour had changed" {
  elsewhere = open_tab("/?tour=1", browser: "another")
  (stops, button) = each((too_rough, "Tour again"), (smooth[..1].list(), "Take the baton"))
  keep(elsewhere, stops)
  elsewhere.click(css("#baton"))
  kept = elsewhere.stored(:unsent, "tour")
  tab = asked()
  tab.store(:unsent, "tour", kept, is_heard: false)
  tab.click("Yes, start again")
  expect tab.stored(:unsent, "tour") == kept and buttons(tab) == button
  expect text_of(tab, ".paper") == text_of(elsewhere, ".paper")
}
