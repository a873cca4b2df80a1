// The special edition that ends a tour, and its medleys.
import test_tabs { css, open_tab, wait }
import ./audio { Audio }
import ./kit/itinerary { scraping_through, smooth, too_rough, wrong_anthem }
import ./kit/listener { Listener }
import ./kit/playing { keep, play_ceremony, play_to }
import ./kit/reading { best_medals, buttons, embarrassment, medals_by_row, now_playing, text_of }
import ./occasion { Occasion }

with test_tabs, Audio = Listener {}

test "a tour that's completed with 95 has a special edition, which outlasts a reload" {
  set_time_limit(4m)
  tab = open_tab("/?tour=1")
  var gauges = List<Text>()
  for i, presses in scraping_through {
    gauges.push(embarrassment(tab))
    play_ceremony(tab, Occasion.all[i], presses)
    expect tab.count(css(".controls button")) == 1
    tab.click(css("#baton"))
  }

  expect gauges == ["0", "15", "55", "95", "95", "95"]
  for _ in 0..2 {
    expect text_of(tab, "#headline") == "Band completes Grand Tour, a little pink"
    expect text_of(tab, ".figures") == "Tour No. 1 Stops won: 6 of 6 Total: 95"
    expect text_of(tab, ".visit b")
      == "Fjordinary|Borschtia|Blancmange|Marzipania|West Dawdle|Vaguaria"
    expect text_of(tab, "li em").replace("Embarrassment ", "") == "15|40|40|0|0|0"
    expect medals_by_row(tab, ".edition li") == "2 1 1 3 3 3" and best_medals(tab) == "2 1 1 3 3 3"
    expect embarrassment(tab) == "95" and buttons(tab) == "Tour again"
    tab.reload()
  }
}

test "the special edition suits the ending, and lists just the stops that were played" {
  (stops, title, won, total, medals) = each(
    (smooth, "Grand Tour completed, and nobody noticed a thing", 6, 0, "3 3 3 3 3 3"),
    (too_rough, "Band sent home, too embarrassed to go on", 1, 100, "2 1"),
    (wrong_anthem, "Wrong anthem sends the band home", 1, 0, "3 0"),
    (wrong_anthem[1..].list(), "Wrong anthem sends the band home", 0, 0, "0"),
  )
  tab = open_tab("/?tour=1")
  keep(tab, stops)
  tab.click("Put the paper aside")
  tab.click("Special edition")
  expect text_of(tab, "#headline") == title and medals_by_row(tab, ".edition li") == medals
  expect text_of(tab, ".figures") == "Tour No. 1 Stops won: {won} of 6 Total: {total}"
}

test "a medley from the special edition is just as it was played, and changes nothing" {
  set_time_limit(2m)
  tab = open_tab("/?tour=1")
  play_ceremony(tab, :courtesy, too_rough[0])
  performed = Audio.earlier
  tab.click("Next: Trade Mission")
  play_ceremony(tab, :trade, too_rough[1])
  tab.click("Special edition")
  tab.reload()
  kept = tab.stored(:unsent, "tour")
  tab.click("Hear the Trade Mission medley")
  expect embarrassment(tab) == "30"
  tab.click("Hear the Courtesy Call medley")
  play_to(tab, :courtesy, 60)
  expect now_playing(tab) == "Turnipstan" and embarrassment(tab) == "15"
  if each(true, false) {
    tab.click("Stop the Courtesy Call medley")
    expect Audio.heard.is_empty()
  } else {
    tab.set_frame_rate(4)
    wait(15s)
    expect Audio.heard.size == performed.size and performed.all(played => Audio.heard.has(played))
  }

  expect embarrassment(tab) == "100" and now_playing(tab) == "Borschtia"
  expect tab.stored(:unsent, "tour") == kept
}
