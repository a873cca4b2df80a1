// When a press switches the band, and what it costs.
import test_tabs { css, open_tab }
import ./audio { Audio }
import ./kit/listener { Listener }
import ./kit/playing { started, wait_ticks }
import ./kit/reading { embarrassment, now_playing, text_of }

with test_tabs, Audio = Listener {}

test "the button says what a switch would cost, note by note" {
  tab = started()
  var seen = List<Text>()
  for ticks in [47, 1, 3, 1, 11, 1] {
    wait_ticks(ticks)
    seen.push(text_of(tab, ".switch small, .matching strong"))
  }

  expect seen == [
    "Would cost 70 embarrassment|0",
    "Would cost 40 embarrassment|1",
    "Would cost 15 embarrassment|2",
    "Now! Nobody will notice|3",
    "Now! Nobody will notice|4",
    "Would cost 70 embarrassment|0",
  ]
}

test "a press goes where the pointer is, and costs what the button said" {
  tab = started()
  wait_ticks(51)
  expect text_of(tab, ".switch span") == "Switch to Turnipstan"
  tab.press("space")
  expect now_playing(tab) == "Turnipstan" and embarrassment(tab) == "15"
  wait_ticks(21)
  tab.click(css(".switch"))
  expect now_playing(tab) == "Fjordinary" and embarrassment(tab) == "55"
}

test "a double click, a slow click or a held key switches only once" {
  tab = started()
  wait_ticks(54)
  match each("double", "slow", "space", "enter") {
    "double" => tab.double_click(css(".switch"))
    "slow" => {
      tab.hover(css(".switch"))
      tab.pointer_down()
      wait_ticks(12)
      tab.pointer_up()
    }
    key => {
      tab.key_down(key)
      wait_ticks(12)
      tab.key_repeat(key)
      tab.key_up(key)
    }
  }

  expect now_playing(tab) == "Turnipstan" and embarrassment(tab) == "0"
}

test "a press during the count-in does nothing" {
  tab = open_tab("/")
  tab.click("Take the baton")
  tab.press("space")
  expect now_playing(tab) == "Flamingola" and text_of(tab, ".switch small") == "Not now"
}

test "a press on the tick before the final chord is in time, and one on the next tick isn't" {
  (tick, says, ends_in) =
    each((111, "Would cost 70 embarrassment", "Fjordinary"), (112, "Not now", "Flamingola"))
  tab = started()
  wait_ticks(tick)
  expect text_of(tab, ".switch small") == says
  tab.press("space")
  expect now_playing(tab) == ends_in
}
