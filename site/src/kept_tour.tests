// The browser keeps one tour, which only taking the baton in another replaces.
import test_tabs { css, open_tab }
import ./audio { Audio }
import ./kit/itinerary { scraping_through, smooth, too_rough }
import ./kit/listener { Listener }
import ./kit/playing { choose, keep, play_ceremony, play_to, press_at }
import ./kit/reading { buttons, embarrassment, now_playing, position, text_of }

with test_tabs, Audio = Listener {}

test "a single ceremony leaves the tour alone, and so does saying no to another tour" {
  set_time_limit(2m)
  tab = open_tab("/?tour=1")
  play_ceremony(tab, :courtesy, scraping_through[0])
  kept = tab.stored(:unsent, "tour")
  tab.visit("/?occasion=trade&no=1")
  expect embarrassment(tab) == "0"
  play_ceremony(tab, :trade, smooth[1])
  expect text_of(tab, ".total") == "Embarrassment in all: 0"
  tab.visit("/?tour=8")
  tab.click("Take the baton")
  expect text_of(tab, "dialog h2") == "Give up Tour No. 1?"
  if each(true, false) { tab.click("No, keep it") } else { tab.press("escape") }
  expect buttons(tab) == "Take the baton" and tab.stored(:unsent, "tour") == kept
  tab.click("Engagements")
  expect text_of(tab, ".tours button:last-child strong, .tours button:last-child small")
    == "Your tour: Tour No. 1|At stop 2 of 6, unplayed, with a total of 15"
  tab.click(css(".tours button:last-child"))
  expect tab.address() == "/?tour=1"
  tab.click("Next: Trade Mission")
  expect text_of(tab, ".progress") == "Tour No. 1, stop 2 of 6. Total so far: 15"
}

test "choosing another engagement in mid-performance is a pause" {
  tab = open_tab("/?tour=1")
  tab.click("Take the baton")
  press_at(tab, :courtesy, [("Turnipstan", 2)])
  play_to(tab, :courtesy, 20)
  choose(tab, css(".diary button:first-child"))
  expect embarrassment(tab) == "0" and tab.is_visible("New anthems")
  play_ceremony(tab, :courtesy, [])
  choose(tab, css(".tours button", showing: "At stop 1 of 6, paused, with a total of 70"))
  expect tab.is_focused("Play on")
  expect position(tab, :courtesy).round() == 20.0 and embarrassment(tab) == "70"
}

test "saying yes replaces the tour, in every tab" {
  (first, second) = (open_tab("/?tour=1"), open_tab("/?tour=8"))
  first.click("Take the baton")
  press_at(first, :courtesy, [("Turnipstan", 2)])
  second.click("Take the baton")
  second.click("Yes, give it up")
  expect text_of(first, ".progress") == "Tour No. 1, stop 1 of 6. Total so far: 0"
  play_to(second, :courtesy, 2)
  opening = now_playing(second)
  second.press("space")
  expect now_playing(second) != opening
  first.click("Take the baton")
  expect text_of(first, "dialog h2") == "Give up Tour No. 8?"
}

test "a yes doesn't give up a tour that was begun while the question was open" {
  (first, second, third) = (open_tab("/?tour=1"), open_tab("/?tour=2"), open_tab("/?tour=3"))
  for tab in [first, second, third] { tab.click("Take the baton") }
  for tab in [second, third] { tab.click("Yes, give it up") }
  expect second.is_visible("Pause") and buttons(third) == "Take the baton"
}

test "a tour that has ended is replaced without asking" {
  tab = open_tab("/?tour=8")
  keep(tab, too_rough)
  tab.click("Take the baton")
  expect tab.is_visible("Pause")
}
