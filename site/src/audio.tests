// These use the browser's real audio. Chromium can't call a fake from a page that's unloading, so
// a test that reloads while the band plays belongs here.
import test_tabs { open_tab, wait }
import ./kit/itinerary { too_rough }
import ./kit/playing { keep, play_to, press_at, started, wait_ticks }
import ./kit/reading { buttons, embarrassment, now_playing, paper_medals, position, text_of }

with test_tabs

test "the page can be reloaded while the band plays" {
  set_time_limit(2m)
  tab = started()
  tab.press("space")
  wait_ticks(8)
  tab.reload()
  expect tab.is_visible("Take the baton")
}

test "nothing that a player does makes the page panic" {
  set_time_limit(3m)
  started().run_random_steps(120)
}

test "on a tour a reload is a pause, until the stop is decided" {
  set_time_limit(2m)
  tab = open_tab("/?tour=1")
  tab.click("Take the baton")
  press_at(tab, :courtesy, [("Turnipstan", 2)])
  play_to(tab, :courtesy, 40)
  tab.reload()
  wait(5s)
  expect position(tab, :courtesy) == 40.0 and now_playing(tab) == "Turnipstan"
  expect embarrassment(tab) == "70" and buttons(tab) == "Play on"
  tab.click("Play on")
  press_at(tab, :courtesy, [("Fjordinary", 80)])
  play_to(tab, :courtesy, 115)
  tab.reload()
  expect paper_medals(tab) == 1 and embarrassment(tab) == "70"
  expect buttons(tab) == "Next: Trade Mission"
  tab.click("Next: Trade Mission")
  for _ in 0..2 {
    expect text_of(tab, ".dateline").ends_with("Trade Mission No. 1")
    expect embarrassment(tab) == "70" and buttons(tab) == "Take the baton"
    tab.reload()
  }
}

test "nothing that a player does on a tour makes the page panic" {
  set_time_limit(3m)
  tab = open_tab("/?tour=1")
  if each(true, false) {
    tab.click("Take the baton")
  } else {
    keep(tab, too_rough)
    tab.click("Special edition")
  }

  tab.run_random_steps(80)
}
