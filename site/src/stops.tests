// Playing a tour's stops on the page, and coming back to them.
import test_tabs { open_tab, wait }
import ./audio { Audio }
import ./kit/itinerary { scraping_through, too_rough, wrong_anthem }
import ./kit/listener { Listener }
import ./kit/playing { play_ceremony, play_stops, play_to, play_to_paper, press_at, reload_in_play }
import ./kit/reading {
  best_medals, buttons, embarrassment, mood, now_playing, paper_medals, text_of,
}

with test_tabs, Audio = Listener {}

// The first bridge ends at tick 64.
test "reloading again and again brings no missed bridge back" {
  tab = open_tab("/?tour=1")
  tab.click("Take the baton")
  play_to(tab, :courtesy, 64)
  for _ in 0..3 {
    reload_in_play(tab)
    tab.click("Play on")
    wait(1s)
    tab.click("Ribbon of Turnipstan")
    expect now_playing(tab) == "Flamingola"
  }

  press_at(tab, :courtesy, [("Turnipstan", 64)])
  expect embarrassment(tab) == "70"
}

test "closing the page keeps a switch that was only just ordered" {
  tab = open_tab("/?tour=1")
  tab.click("Take the baton")
  press_at(tab, :courtesy, [("Fjordinary", 111)])
  tab.hide()
  tab.close()
  again = open_tab("/?tour=1")
  expect now_playing(again) == "Fjordinary" and embarrassment(again) == "70"
  expect best_medals(again) == "0 0 0 0 0 0"
  again.click("Play on")
  play_to(again, :courtesy, 112)
  expect best_medals(again) == "1 0 0 0 0 0"

  // That paused the band in its final chord, and the run-up goes back to before it.
  expect buttons(again) == "Play on"
  again.click("Play on")
  again.click("Ribbon of Turnipstan")
  play_to_paper(again, :courtesy)
  again.click("Stop the medley")
  expect embarrassment(again) == "70" and buttons(again) == "Next: Trade Mission"
}

test "the playback and a smooth route don't change the tour" {
  tab = open_tab("/?tour=1")
  play_ceremony(tab, :courtesy, too_rough[0])
  kept = tab.stored(:unsent, "tour")
  expect kept is not none
  for label in ["Mute", "Stop the medley", "Hear the medley", "Hear a smooth route"] {
    tab.click(label)
  }

  tab.set_frame_rate(4)
  wait(30s)
  expect tab.stored(:unsent, "tour") == kept
  expect embarrassment(tab) == "30" and best_medals(tab) == "2 0 0 0 0 0"
}

test "a damaged tour is passed over, and the medals are kept" {
  tab = open_tab("/?tour=1")
  tab.store(:local, "career", `{"medals":{"courtesy":3,"summit":1}}`)
  tab.store(:unsent, "tour", `{"kept":{"number":1,"stage":"clo`)
  tab.reload()
  play_ceremony(tab, :courtesy, scraping_through[0])
  expect best_medals(tab) == "3 0 0 0 1 0"
}

test "the gauge, the briefing and the paper carry the total from stop to stop" {
  tab = open_tab("/?tour=1")
  expect text_of(tab, ".progress") == "Tour No. 1, stop 1 of 6. Total so far: 0"
  play_ceremony(tab, :courtesy, scraping_through[0])
  expect text_of(tab, ".total") == "Embarrassment here: 15 Tour total: 15"
  tab.click("Next: Trade Mission")
  expect text_of(tab, ".progress") == "Tour No. 1, stop 2 of 6. Total so far: 15"
  tab.click("Take the baton")
  expect embarrassment(tab) == "15"
  press_at(tab, :trade, scraping_through[1])
  expect embarrassment(tab) == "55"
  play_to_paper(tab, :trade)
  expect text_of(tab, "#headline") == "Band finds anthem of Borschtia, eventually"
  expect text_of(tab, ".total") == "Embarrassment here: 40 Tour total: 55"
  expect paper_medals(tab) == 1 and buttons(tab) == "Next: State Visit"
}

test "at a total of 100 the band plays to the end, and is sent home with its medals" {
  tab = open_tab("/?tour=1")
  play_ceremony(tab, :courtesy, too_rough[0])
  tab.click("Next: Trade Mission")
  tab.click("Take the baton")
  press_at(tab, :trade, too_rough[1])
  play_to(tab, :trade, 170)
  expect embarrassment(tab) == "100" and tab.is_visible("Pause")
  play_to(tab, :trade, 180)
  expect mood(tab) == "aghast"
  play_to_paper(tab, :trade)
  expect text_of(tab, "#headline") == "Band sent home as embarrassment reaches 100"
  expect text_of(tab, ".total") == "Embarrassment here: 70 Tour total: 100"
  expect paper_medals(tab) == 1
  expect best_medals(tab) == "2 1 0 0 0 0"
}

test "the wrong anthem sends the band home, with no embarrassment at all" {
  tab = open_tab("/?tour=1")
  play_stops(tab, wrong_anthem)
  expect text_of(tab, "#headline")
    == "Band sent home for welcoming Borschtia with the anthem of Vaguaria"
  expect text_of(tab, ".total") == "Embarrassment here: 0 Tour total: 0"
  expect best_medals(tab) == "3 0 0 0 0 0"
}

test "a band that's sent home for both reasons is told of both" {
  tab = open_tab("/?tour=1")
  play_ceremony(tab, :courtesy, [("Turnipstan", 2), ("Flamingola", 20)])
  expect text_of(tab, "#headline, .story")
    == "Band sent home for welcoming Fjordinary with the anthem of Flamingola|"
      + "A total of 100 is a diplomatic incident, and the tour’s has reached 140."
}
