// The notice that the browser couldn't save, and the game that goes on beside it.
import test_tabs { BrowserTab, css, open_tab, role }
import ./audio { Audio }
import ./kit/itinerary { scraping_through }
import ./kit/listener { Listener }
import ./kit/playing { choose, keep, play_ceremony, play_through, play_to, play_to_paper, started }
import ./kit/reading { embarrassment, medals_in, now_playing, paper_medals, text_of }
import ./kit/screens { expect_all_in_view, expect_in_view, opened, screens }

with test_tabs, Audio = Listener {}

const unsaved = "Your changes couldn't be saved on this device."

test "if the medals can't be saved, the player is told, and still gets the paper" {
  tab = started()
  tab.set_storage_full(true)
  play_through(tab, [54, 80])
  expect text_of(tab, "#headline") == "Ambassador of Fjordinary weeps at faultless anthem"
  expect tab.has_text(css("body"), "couldn't be saved")
}

test "if the tour can't be saved, the player is told, and can still play it" {
  tab = open_tab("/?tour=1")
  tab.set_storage_full(true)
  play_ceremony(tab, :courtesy, scraping_through[0])
  expect tab.has_text(css("body"), "couldn't be saved")
  for label in ["Next: Trade Mission", "Take the baton"] { tab.click(label) }
  expect embarrassment(tab) == "15" and tab.is_visible("Pause")
}

test "with saving blocked, the player is told, and the big button still takes a tap" {
  set_time_limit(3m)
  screen = screens[each(0..4)]
  tab = opened(each("/?tour=1", "/?occasion=courtesy&no=1"), screen, is_touch: true)
  tab.set_storage_full(true)
  tab.tap("Take the baton")
  play_to(tab, :courtesy, 55)
  expect tab.has_text(css("body"), unsaved) == (tab.address() == "/?tour=1")
  expect tab.is_focused(css("#baton"))
  tab.tap(css("#baton"))
  expect_in_view(tab, screen)
  expect now_playing(tab) == "Turnipstan"
  play_to(tab, :courtesy, 80)
  tab.press("space")
  play_to_paper(tab, :courtesy)
  expect paper_medals(tab) == 3
  expect tab.has_text(css("body"), unsaved)
  expect_in_view(tab, screen)
  tab.tap("Next: Trade Mission")
  expect text_of(tab, ".dateline").contains("Trade Mission")
}

// The summit leaves the least room, and the band is sent home from it here.
test "a notice covers nothing at any stage, and the ribbons don't jump as it comes" {
  set_time_limit(3m)
  tab = opened("/?tour=1", screens[0], is_touch: each(true, false))
  keep(tab, scraping_through[..4])
  for label in ["Next: Peace Summit", "Take the baton"] { tab.click(label) }
  before = stands(tab)
  tab.set_storage_full(true)
  play_to(tab, :summit, 2)
  expect tab.has_text(role(:alert), unsaved) and tab.is_focused(css("#baton"))
  expect_all_in_view(tab)
  expect stands(tab) == before
  tab.click("Pause")
  expect_all_in_view(tab)
  tab.click("Play on")
  play_to_paper(tab, :summit)
  expect_all_in_view(tab)
  for label in ["Special edition", "Put the paper aside"] {
    tab.click(label)
    expect_all_in_view(tab)
  }

  choose(tab, css(".diary button:nth-child(5)"))
  expect tab.has_text(role(:alert), unsaved)
  expect_all_in_view(tab)
  tab.click("Dismiss")
  expect tab.count(role(:alert)) == 0
}

fn stands(tab: BrowserTab) -> List<test_tabs.BoundingBox> {
  screens.map(screen => {
    tab.resize(screen.0, screen.1)
    tab.bounding_box(css(".stand"))
  })
}

test "a notice that comes while a dialog is open waits for it to close" {
  set_time_limit(3m)
  tab = opened("/", screens[0])
  tab.click("Engagements")
  tab.set_storage_full(true)
  tab.store(:local, "career", `{"medals":{"trade":2}}`)
  expect medals_in(tab, ".diary button:nth-child(2)") == 2
  expect not tab.is_visible(unsaved)
  tab.click("Close")
  expect tab.is_visible(unsaved)
  expect_all_in_view(tab)
}
