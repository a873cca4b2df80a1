// Where the pointer swings by itself, and how the player moves it.
import test_tabs { css, open_tab, wait }
import ./audio { Audio }
import ./kit/listener { Listener }
import ./kit/playing { frames_a_second, started, take_baton, wait_ticks }
import ./kit/reading { embarrassment, now_playing, text_of }

with test_tabs, Audio = Listener {}

// Plumbria and Umbrage agree from tick 96 to 112. The note before, in the tune that the band is
// leaving, happens to be Umbrage's too.
test "a bridge that begins just after a rough switch is drawn, and the pointer swings to it" {
  tab = open_tab("/?occasion=trade&no=9")
  take_baton(tab, tempo: 92)
  wait_ticks(94, tempo: 92)
  tab.click("Ribbon of Plumbria")
  wait_ticks(10, tempo: 92)
  expect tab.count(css(".bridge.open")) == 1
  tab.press("space")
  expect now_playing(tab) == "Umbrage" and embarrassment(tab) == "70"
}

// After this jump, a bridge to Insomnia Minor ends at tick 192, and one to Flamingola opens at 195.
test "the pointer doesn't linger on a bridge that's gone while another is on the line" {
  tab = open_tab("/?occasion=state&no=150")
  tab.set_frame_rate(frames_a_second)
  tab.click("Take the baton")
  wait_ticks(16 + 176, tempo: 100)
  wait(75ms)  // This is half a tick.
  tab.click("Ribbon of Borschtia")
  wait_ticks(19, tempo: 100)
  expect tab.count(css(".bridge.open")) == 1
  tab.press("space")
  expect now_playing(tab) == "Flamingola" and embarrassment(tab) == "70"
}

test "a stray press doesn't leave the right anthem, but an aimed one does" {
  tab = started()
  tab.click("Ribbon of Fjordinary")
  wait_ticks(16)
  tab.press("space")
  expect now_playing(tab) == "Fjordinary" and tab.count(css(".pointer")) == 0
  tab.press("up")
  tab.press("space")
  expect now_playing(tab) == "Turnipstan" and tab.count(css(".pointer")) == 1
}

test "the arrows move the pointer, and pass over the tune that's being played" {
  tab = started()
  for (key, name) in [("down", "Fjordinary"), ("down", "Turnipstan"), ("up", "Fjordinary")] {
    tab.press(key)
    expect text_of(tab, ".switch span") == "Switch to {name}"
  }
}
