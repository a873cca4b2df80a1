// Pausing, playing on and starting again.
import test_tabs { css, wait }
import ./audio { Audio }
import ./kit/listener { Listener }
import ./kit/playing { started, wait_ticks }
import ./kit/reading { embarrassment, now_playing, text_of }

with test_tabs, Audio = Listener {}

test "the band keeps its place through a pause, or while the tab is hidden" {
  tab = started()
  wait_ticks(58)
  if each(true, false) {
    tab.press("escape")
  } else {
    tab.hide()
    tab.show()
  }

  wait(1m)
  tab.click("Play on")
  wait_ticks(9)
  tab.press("space")
  expect now_playing(tab) == "Turnipstan" and embarrassment(tab) == "0"
}

test "a double click on Play on isn't a switch, and a run-up isn't a second chance" {
  tab = started()
  wait_ticks(66)
  for _ in 0..2 {
    tab.click("Pause")
    tab.click("Play on")
    tab.click(css("#baton"))
    expect now_playing(tab) == "Flamingola" and text_of(tab, ".switch small") == "Not now"
  }

  tab.click("Pause")
  tab.click("Start again")
  wait_ticks(20)
  tab.press("space")
  expect now_playing(tab) == "Turnipstan"
}

test "starting again forgets the switches and the aim" {
  tab = started()
  tab.press("space")
  tab.press("down")
  tab.click("Pause")
  tab.click("Start again")
  expect now_playing(tab) == "Flamingola" and embarrassment(tab) == "0"
  expect text_of(tab, ".switch span") == "Switch to Turnipstan"
}
