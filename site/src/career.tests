// Keeping the best medals, through later games, other tabs and crashes.
import random
import test_tabs { BrowserTab, css, open_blank_tab, open_tab, wait }
import ./audio { Audio }
import ./kit/itinerary { Presses, scraping_through, smooth, too_rough }
import ./kit/listener { Listener }
import ./kit/playing { choose, keep, play_ceremony, play_through, started, wait_ticks }
import ./kit/reading { best_medals, engagements_text, paper_medals, text_of }

with test_tabs, Audio = Listener {}

test "the best result is kept, and the next visit moves on" {
  set_time_limit(2m)
  tab = started()
  play_through(tab, [51, 80])
  tab.click("Try again")
  wait_ticks(150)
  expect text_of(tab, "#headline") == "Fjordinary welcomed with anthem of Flamingola"
  tab.click("Hear a smooth route")
  wait_ticks(150)
  tab.visit("/")
  expect best_medals(tab) == "2 0 0 0 0 0"
  expect text_of(tab, ".dateline").contains("Trade Mission")
}

test "a player who moves on during the final chord keeps the medals" {
  tab = started()
  for ticks in [54, 26] {
    wait_ticks(ticks)
    tab.press("space")
  }

  wait_ticks(32)
  expect tab.count(css(".confetti")) > 0
  choose(tab, css(".diary button:nth-child(2)"))
  expect best_medals(tab) == "3 0 0 0 0 0"
}

test "a ceremony that's given up before the final chord wins nothing" {
  tab = started()
  tab.click("Ribbon of Fjordinary")
  wait_ticks(111)
  expect best_medals(tab) == "0 0 0 0 0 0"
}

test "two tabs that play at once keep each other's medals" {
  set_time_limit(2m)
  (ours, theirs) = (open_tab("/"), open_tab("/?occasion=trade&no=1"))
  for tab in [ours, theirs] {
    tab.set_frame_rate(4)
    tab.click("Take the baton")
  }

  // One rough switch straight to the right anthem is worth a medal.
  wait(4s)
  for tab in [ours, theirs] { tab.click(css(".lane", showing: "★")) }
  wait(35s)
  for tab in [ours, theirs] { expect best_medals(tab) == "1 1 0 0 0 0" }
}

test "medals that were saved by an earlier visit are read, and a damaged record is passed over" {
  (record, listed) = each(
    (`{"medals":{"courtesy":3,"trade":1}}`, "3 1 0 0 0 0"),
    (`{"medals":{"courtesy":4}}`, "0 0 0 0 0 0"),
    (`{"medals":{"cour`, "0 0 0 0 0 0"),
  )
  tab = open_tab("/")
  if each(true, false) {
    tab.store(:unsent, "medals", record)
  } else {
    tab.store(:local, "career", record)
  }

  tab.reload()
  expect best_medals(tab) == listed
}

// A killed browser is only sure to keep the area :unsent. test/crashes.py kills a real one.
fn crash(tab: BrowserTab) {
  for area in [test_tabs.TabStorageArea.local, :session, :device, :tab] {
    for key in tab.stored_keys(area) { tab.store(area, key, none, is_heard: false) }
  }

  tab.reload()
}

// These games of Courtesy Call No. 1 win from no medals to three.
const games: List<Presses> = [[], [("Fjordinary", 111)], scraping_through[0], smooth[0]]

// Each of these tours comes with the medals of its stops.
const tours: List<(List<Presses>, List<Int>)> = [
  (scraping_through[..1], [2]),
  (too_rough, [2, 1]),
  (scraping_through[..4], [2, 1, 1, 3]),
  (smooth[..2], [3, 3]),
]

test "best medals never go down, and a crash takes nothing, however they were won" {
  set_time_limit(2m)
  var rng = random.new(each(1..=6))
  tab = open_blank_tab()

  // The player starts with medals from a version of the page that kept them in :local.
  var best = [rng.below(3), 0, 0, 0, rng.below(4), 0]
  tab.store(:local, "career", "\{\"medals\":\{\"courtesy\":{best[0]},\"summit\":{best[4]}\}\}")
  tab.visit("/")
  for _ in 0..5 {
    match rng.below(4) {
      0 => {
        won = rng.below(games.size)
        tab.visit("/?occasion=courtesy&no=1")
        play_ceremony(tab, :courtesy, games[won])
        tab.click("Stop the medley")
        best[0] = max(best[0], won)
      }
      1 => {
        (stops, medals) = tours[rng.below(tours.size)]
        tab.visit("/?tour=1")
        keep(tab, stops)
        tab.click(css("#baton"))
        for i, won in medals { best[i] = max(best[i], won) }
      }
      else => {
        before = engagements_text(tab, ".tours button, .best")
        crash(tab)
        expect engagements_text(tab, ".tours button, .best") == before
      }
    }

    expect best_medals(tab) == best.map(won => "{won}").join(" ")
  }
}

test "medals from an earlier version of the page carry over, and a worse game leaves them" {
  tab = open_blank_tab()
  tab.store(:local, "career", `{"medals":{"courtesy":2}}`)
  tab.visit("/")
  expect text_of(tab, ".dateline").contains("Trade Mission") and best_medals(tab) == "2 0 0 0 0 0"
  tab.visit("/?occasion=courtesy&no=1")
  play_ceremony(tab, :courtesy, [("Fjordinary", 111)])
  tab.click("Stop the medley")
  expect paper_medals(tab) == 1 and best_medals(tab) == "2 0 0 0 0 0"
  tab.reload()
  expect best_medals(tab) == "2 0 0 0 0 0"
}

test "medals that are won in a tab with the earlier version are added to the rest" {
  tab = open_tab("/")
  tab.store(:unsent, "medals", `{"medals":{"courtesy":3,"trade":1}}`)
  tab.store(:local, "career", `{"medals":{"courtesy":1,"trade":2}}`)
  crash(tab)
  expect best_medals(tab) == "3 2 0 0 0 0"
}
