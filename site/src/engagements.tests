import test_tabs { css, open_tab, wait }
import ./audio { Audio }
import ./kit/listener { Listener }
import ./kit/playing { play_through, started, take_baton, wait_ticks }
import ./kit/reading { best_medals, embarrassment, paper_medals, text_of }

with test_tabs, Audio = Listener {}

test "the best result is kept, and the next visit moves on" {
  set_time_limit(2m)
  tab = started()
  play_through(tab, [51, 80])
  tab.click("Try again")
  wait_ticks(150)
  expect text_of(tab, "#headline") == "Fjordinary welcomed with anthem of Flamingola"
  tab.click("Hear a smooth route")
  wait_ticks(150)
  tab.visit("/")
  expect best_medals(tab) == "2 0 0 0 0 0"
  expect text_of(tab, ".dateline").contains("Trade Mission")
}

test "a player who moves on during the final chord keeps the medals" {
  tab = started()
  for ticks in [54, 26] {
    wait_ticks(ticks)
    tab.press("space")
  }

  wait_ticks(32)
  expect tab.count(css(".confetti")) > 0
  tab.click("Engagements")
  tab.click(css(".diary button:nth-child(2)"))
  expect best_medals(tab) == "3 0 0 0 0 0"
}

test "a ceremony that's given up before the final chord wins nothing" {
  tab = started()
  tab.click("Ribbon of Fjordinary")
  wait_ticks(111)
  expect best_medals(tab) == "0 0 0 0 0 0"
}

test "two tabs that play at once keep each other's medals" {
  set_time_limit(2m)
  (ours, theirs) = (open_tab("/"), open_tab("/?occasion=trade&no=1"))
  for tab in [ours, theirs] {
    tab.set_frame_rate(4)
    tab.click("Take the baton")
  }

  // One rough switch straight to the right anthem is worth a medal.
  wait(4s)
  for tab in [ours, theirs] { tab.click(css(".lane", showing: "★")) }
  wait(35s)
  for tab in [ours, theirs] { expect best_medals(tab) == "1 1 0 0 0 0" }
}

test "medals that were saved by an earlier visit are read, and a damaged record is passed over" {
  (record, listed) = each(
    (`{"medals":{"courtesy":3,"trade":1}}`, "3 1 0 0 0 0"),
    (`{"medals":{"courtesy":4}}`, "0 0 0 0 0 0"),
    (`{"medals":{"cour`, "0 0 0 0 0 0"),
  )
  tab = open_tab("/")
  if each(true, false) {
    tab.store(:unsent, "medals", record)
  } else {
    tab.store(:local, "career", record)
  }

  tab.reload()
  expect best_medals(tab) == listed
}

test "a medal leads on to the next occasion, with a clean slate" {
  tab = started()
  play_through(tab, [54, 90])
  tab.click("Next: Trade Mission")
  expect tab.count(css(".lane")) == 4 and embarrassment(tab) == "0"
  expect tab.is_focused("Take the baton") and Audio.heard.is_empty()
}

test "the address brings back the same ceremony" {
  tab = open_tab("/?occasion=state&no=1")
  first = text_of(tab, ".lane strong")
  expect first == "Insomnia Minor|Borschtia|Hedgemony|Isle of Ahem|Blancmange"
  tab.click("New anthems")
  second = text_of(tab, ".lane strong")
  tab.reload()
  expect text_of(tab, ".lane strong") == second and second != first
}

test "an address that makes no sense is ignored" {
  tab = open_tab(
    each("/?occasion=picnic&no=2", "/?occasion=state&no=1000", "/?occasion=state&no=x")
  )
  expect text_of(tab, ".dateline").ends_with("Courtesy Call No. 1")
}

test "opening the list pauses the band, and a smaller occasion can be picked from there" {
  tab = open_tab("/?occasion=state&no=1")
  take_baton(tab, tempo: 100)
  tab.click("Ribbon of Blancmange")
  tab.press("up")
  for label in ["Engagements", "Close"] { tab.click(label) }
  expect tab.is_visible("Play on")
  tab.click("Engagements")
  tab.click(css(".diary button:first-child"))
  expect tab.count(css(".lane")) == 3 and tab.is_focused("Take the baton")
}

test "at midnight nothing is marked, but a smooth switch is still smooth" {
  tab = open_tab("/?occasion=midnight&no=1")
  take_baton(tab, tempo: 92)
  expect tab.count(css(".bridge, .shared, .junction")) == 0
  wait_ticks(30, tempo: 92)
  tab.press("space")
  expect text_of(tab, ".caption").starts_with("Nobody noticed.")
}

// The map's bridges open at ticks 32, 56, 100, 124 and 196, of 256.
test "at midnight the map has its bridges in the briefing, and none until the ceremony ends" {
  set_time_limit(2m)
  tab = open_tab("/?occasion=midnight&no=5")
  expect text_of(tab, ".advice").starts_with("Learn the map before the lamps go out.")
  expect tab.count(css(".junction")) == 5 and tab.count(css(".bridge, .shared")) == 0
  for place in ["12.50%", "21.88%", "39.06%", "48.44%", "76.56%"] {
    expect tab.count(css(".junction rect[x='{place}']")) == 1
  }

  marks = css(".bridge, .shared, .junction")
  tab.click("Take the baton")
  expect tab.count(marks) == 0
  tab.click("Pause")
  expect tab.count(marks) == 0
  tab.set_frame_rate(4)
  tab.click("Start again")
  wait(80ms)  // This is half a tick.
  var now = -16
  for (tick, name) in [(56, "Hedgemony"), (124, "West Dawdle"), (196, "Flamingola")] {
    wait_ticks(tick - now, tempo: 92)
    tab.click("Ribbon of {name}")
    expect tab.count(marks) == 0
    now = tick
  }

  wait_ticks(255 - now, tempo: 92)
  expect tab.count(marks) == 0
  wait_ticks(2, tempo: 92)
  expect paper_medals(tab) == 3 and tab.count(css(".junction")) == 5
}

test "the list says that only midnight has no markings in play" {
  tab = open_tab("/")
  tab.click("Engagements")
  expect tab.texts(css(".diary small", showing: "markings"))
    == ["4 anthems, 92 beats a minute, no markings in play"]
}
