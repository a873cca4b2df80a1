import test_tabs { BrowserTab, open_tab }
import ./audio { Audio }
import ./kit/itinerary { scraping_through, smooth, too_rough, toured, wrong_anthem }
import ./kit/listener { Listener }
import ./kit/playing { keep, play_ceremony, play_stops, play_to, play_to_paper }
import ./kit/reading { best_medals, engagements_text }

test "more stops won is better, then less embarrassment, and a tie keeps the earlier tour" {
  (stops_won, total, is_displaced) =
    each((0, 0, true), (1, 101, true), (1, 100, false), (1, 99, false), (2, 500, false))
  held = Standing { number: 7, stops_won, total }
  var record = Record { best: held }
  record.consider(toured(too_rough))
  expect record.best
    == if is_displaced { Standing { number: 1, stops_won: 1, total: 100 } } else { held }
}

fn tour_again(tab: BrowserTab) {
  for label in ["Special edition", "Tour again", "Yes, start again"] { tab.click(label) }
}

test "Engagements shows the best tour that has ended" with test_tabs, Audio = Listener {} {
  set_time_limit(5m)
  tab = open_tab("/?tour=1")
  expect engagements_text(tab, ".best") == ""
  for (stops, best) in [
    (too_rough, "1 stop won and a total of 100"),
    (wrong_anthem, "1 stop won and a total of 0"),
    (too_rough, "1 stop won and a total of 0"),
    (scraping_through, "6 stops won and a total of 95"),
  ] {
    play_stops(tab, stops)
    expect engagements_text(tab, ".best") == "Best tour: No. 1, with {best}"
    tour_again(tab)
  }

  tab.store(:unsent, "tour", "damaged")
  tab.visit("/")
  expect engagements_text(tab, ".best") == "Best tour: No. 1, with 6 stops won and a total of 95"
}

test "a tour counts as its last final chord begins, and not before"
    with test_tabs, Audio = Listener {} {
  tab = open_tab("/?tour=1")
  keep(tab, scraping_through[..1])
  for label in ["Next: Trade Mission", "Take the baton"] { tab.click(label) }
  play_to(tab, :trade, 175)
  expect engagements_text(tab, ".best") == ""
  tab.click("Play on")
  play_to(tab, :trade, 176)
  expect engagements_text(tab, ".best") == "Best tour: No. 1, with 1 stop won and a total of 15"
}

test "a tour that's given up doesn't count, though its medals are kept"
    with test_tabs, Audio = Listener {} {
  set_time_limit(2m)
  tab = open_tab("/?tour=1")
  play_ceremony(tab, :courtesy, smooth[0])
  tab.click("Next: Trade Mission")
  tab.visit("/?tour=8")
  for label in ["Take the baton", "Yes, give it up"] { tab.click(label) }
  expect engagements_text(tab, ".best") == ""
  tab.click("Play on")
  play_to_paper(tab, :courtesy)
  expect engagements_text(tab, ".best") == "Best tour: No. 8, with 0 stops won and a total of 0"
  expect best_medals(tab) == "3 0 0 0 0 0"
}
