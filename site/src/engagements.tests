import test_tabs { css, open_tab }
import ./audio { Audio }
import ./kit/itinerary { scraping_through, too_rough }
import ./kit/listener { Listener }
import ./kit/playing { choose, keep, take_baton }
import ./kit/reading { text_of }

with test_tabs, Audio = Listener {}

test "opening the list pauses the band, and a smaller occasion can be picked from there" {
  tab = open_tab("/?occasion=state&no=1")
  take_baton(tab, tempo: 100)
  tab.click("Ribbon of Blancmange")
  tab.press("up")
  for label in ["Engagements", "Close"] { tab.click(label) }
  expect tab.is_visible("Play on")
  choose(tab, css(".diary button:first-child"))
  expect tab.count(css(".lane")) == 3 and tab.is_focused("Take the baton")
}

test "Engagements says how the kept tour ended" {
  (stops, ending) = each(
    (scraping_through, "Complete, with 6 stops won and a total of 95"),
    (too_rough, "Sent home, with 1 stop won and a total of 100"),
  )
  tab = open_tab("/")
  keep(tab, stops)
  tab.click("Engagements")
  expect text_of(tab, ".tours small")
    == "Six stops, one go at each, and embarrassment carries over|{ending}"
}
