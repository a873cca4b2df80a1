// "Tour again" erases a special edition, so it asks first, and no slip can answer.
import random
import test_tabs { BrowserTab, css, open_tab, role, wait }
import ./audio { Audio }
import ./kit/itinerary { smooth, too_rough }
import ./kit/listener { Listener }
import ./kit/playing { keep, play_ceremony, play_to, press_at }
import ./kit/reading { buttons, embarrassment, position, text_of }
import ./kit/screens { expect_in_view, opened, screens }

with test_tabs, Audio = Listener {}

// Opens the special edition of a band that made no switch, and asks to tour again.
fn asked() -> BrowserTab {
  tab = open_tab("/?tour=1")
  keep(tab, [[]])
  for label in ["Special edition", "Tour again"] { tab.click(label) }
  tab
}

fn expect_first_stop_lost(tab: BrowserTab) {
  expect text_of(tab, ".figures") == "Tour No. 1 Stops won: 0 of 6 Total: 0"
}

test "Tour again starts the same tour afresh, in every tab, once the player agrees" {
  (tab, other) = (open_tab("/?tour=1"), open_tab("/?tour=1"))
  keep(tab, too_rough)
  tab.click("Special edition")
  other.click("Hear the Courtesy Call medley")
  tab.click("Tour again")
  expect tab.has_text(role(:dialog), "This special edition and its medleys will be lost.")
  tab.click("Yes, start again")
  expect tab.is_focused("Take the baton")
  tab.reload()
  for one in [tab, other] {
    expect text_of(one, ".progress") == "Tour No. 1, stop 1 of 6. Total so far: 0"
  }

  tab.click("Engagements")
  expect text_of(tab, ".best") == "Best tour: No. 1, with 1 stop won and a total of 100"
  tab.click("Close")
  tab.click("Take the baton")
  expect tab.is_visible("Pause")
}

test "declining to tour again changes nothing, and the medley plays on" {
  tab = open_tab("/?tour=1")
  keep(tab, too_rough)
  for label in ["Special edition", "Hear the Courtesy Call medley"] { tab.click(label) }
  (screen, kept) = (tab.screen(), tab.stored(:unsent, "tour"))
  tab.click("Tour again")
  if each(true, false) { tab.click("No, keep it") } else { tab.press("escape") }
  expect tab.screen() == screen and tab.stored(:unsent, "tour") == kept
  expect tab.is_visible("Stop the Courtesy Call medley") and tab.is_focused("Tour again")
}

test "a double click on Special edition doesn't start the tour again" {
  set_time_limit(2m)
  tab = open_tab("/?tour=1")
  keep(tab, too_rough)
  tab.double_click("Special edition")
  expect buttons(tab) == "Tour again"
}

test "a second tap, or Space or Enter after Engagements, doesn't erase the special edition" {
  set_time_limit(2m)
  tab = open_tab("/?tour=1")
  play_ceremony(tab, :courtesy, [])
  tab.tap("Special edition")
  wait(600ms)
  slip = each("tap", "space", "enter")
  if slip == "tap" {
    tab.tap(css("#baton"))
  } else {
    for label in ["Engagements", "Close"] { tab.click(label) }
    for _ in 0..5 {
      tab.press(slip)
      wait(600ms)
    }
  }

  tab.press("escape")
  expect_first_stop_lost(tab)
  tab.reload()
  expect_first_stop_lost(tab)
}

test "no run of Space and Enter agrees to tour again, however fast, and even if they're held" {
  var rng = random.new(each(1..=6))
  tab = asked()
  for _ in 0..12 {
    key = if rng.chance(0.5) { "space" } else { "enter" }
    tab.key_down(key)
    for _ in 0..rng.below(3) { tab.key_repeat(key) }
    tab.key_up(key)
    wait(Duration.from_ms(rng.below(900)))
    expect tab.count(css(".edition")) == 1
  }
}

// A run of presses starts on the big button, so it's enough that the yes is nowhere over that. The
// last two screens are a tall one, where the button is halfway down, and one that has to scroll.
test "no run of taps on one spot agrees to Tour again" {
  set_time_limit(3m)
  tab = opened("/?tour=1", screens[0], is_touch: each(true, false))
  keep(tab, [[]])
  tab.click("Special edition")
  wait(600ms)
  tab.click("Tour again")
  for screen in screens + [(1080, 1920), (568, 320)] {
    tab.resize(screen.0, screen.1)
    yes = tab.bounding_box(css("dialog .danger"))
    expect yes.y >= 0.0 and yes.y + yes.height < tab.bounding_box(css("#baton")).y
  }
}

test "five taps on Special edition leave it there, at every size" {
  set_time_limit(3m)
  screen = screens[each(0..4)]
  tab = opened("/?tour=1", screen, is_touch: true)
  keep(tab, [[]])
  button = tab.bounding_box("Special edition")
  for _ in 0..5 {
    // A dialog's backdrop counts as part of it.
    front = if tab.count(role(:dialog)) > 0 { role(:dialog) } else { css("html") }
    box = tab.bounding_box(front)
    (x, y) = (button.x + button.width / 2.0, button.y + button.height / 2.0)
    tab.finger_down(front, x - box.x, y - box.y)
    tab.finger_up()
    wait(600ms)
  }

  expect tab.count(role(:dialog)) == 1
  tab.press("escape")
  for _ in 0..2 {
    expect_first_stop_lost(tab)
    expect_in_view(tab, screen)
    tab.reload()
  }
}

test "the question goes when another tab tours again, and that tab's play stands" {
  (first, second) = (asked(), open_tab("/?tour=1"))
  expect first.is_visible("Yes, start again")
  for label in ["Tour again", "Yes, start again", "Take the baton"] { second.click(label) }
  press_at(second, :courtesy, [("Turnipstan", 2)])
  play_to(second, :courtesy, 20)
  second.click("Pause")
  expect first.count(role(:dialog)) == 0
  for tab in [first, second] {
    expect buttons(tab) == "Play on" and embarrassment(tab) == "70"
    expect position(tab, :courtesy).round() == 20.0
  }
}

test "a yes erases nothing, in a tab that never heard that the kept tour had changed" {
  elsewhere = open_tab("/?tour=1", browser: "another")
  (stops, button) = each((too_rough, "Tour again"), (smooth[..1].list(), "Take the baton"))
  keep(elsewhere, stops)
  elsewhere.click(css("#baton"))
  kept = elsewhere.stored(:unsent, "tour")
  tab = asked()
  tab.store(:unsent, "tour", kept, is_heard: false)
  tab.click("Yes, start again")
  expect tab.stored(:unsent, "tour") == kept and buttons(tab) == button
  expect text_of(tab, ".paper") == text_of(elsewhere, ".paper")
}
