// Which presses of a key the game takes.
import test_tabs
import ./audio { Audio }
import ./kit/listener { Listener }
import ./kit/playing { started }
import ./kit/reading { now_playing }

with test_tabs, Audio = Listener {}

test "Space switches even when another button has the focus" {
  tab = started()
  tab.click("Mute")
  tab.press("space")
  expect now_playing(tab) == "Turnipstan" and tab.attribute("Mute", "aria-pressed") == "true"
}
