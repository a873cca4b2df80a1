// Which presses of a key the game takes.
import test_tabs { open_tab }
import ./audio { Audio }
import ./kit/listener { Listener }
import ./kit/playing { at_count_in, play_to, started }
import ./kit/reading { expect_paused, now_playing, text_of }

with test_tabs, Audio = Listener {}

test "Space switches even when another button has the focus" {
  tab = started()
  tab.click("Mute")
  tab.press("space")
  expect now_playing(tab) == "Turnipstan" and tab.attribute("Mute", "aria-pressed") == "true"
}

test "a key with Ctrl, Alt or Meta is left to the browser, and one with Shift isn't" {
  tab = at_count_in()
  play_to(tab, :courtesy, 54)
  for modifier in ["ctrl", "alt", "meta"] {
    for key in ["backspace", "escape", "down"] {
      tab.press("{modifier}+{key}")
      expect tab.is_visible("Pause") and text_of(tab, ".switch span") == "Switch to Turnipstan"
    }
  }

  tab.press("shift+backspace")
  expect_paused(tab, 22, "Flamingola", 0)
}

// The page leaves this to Stet, and a tour's steps can't be undone.
test "a held Enter clicks a button once, in a briefing, a performance or a pause" {
  tab = open_tab(each("/", "/?tour=1"))
  for label in ["Take the baton", "Pause", "Play on"] {
    for is_muted in ["true", "false"] {
      tab.focus("Mute")
      tab.key_down("enter")
      tab.key_repeat("enter")
      tab.key_up("enter")
      expect tab.attribute("Mute", "aria-pressed") == is_muted
    }

    tab.click(label)
  }
}
