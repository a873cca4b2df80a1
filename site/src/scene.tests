import test_tabs { css }
import ./audio { Audio }
import ./kit/listener { Listener }
import ./kit/playing { at_count_in, play_to, play_to_paper, press_at, started, wait_ticks }
import ./kit/reading { embarrassment, expect_paused, mood, paper_medals, text_of }

with test_tabs, Audio = Listener {}

test "the delegation reacts to a switch, and then composes itself" {
  (tick, caption, look) = each(
    (47, "Everybody gasped. 0 notes matched.", "aghast"),
    (48, "The guests murmured. 1 note matched.", "uneasy"),
    (51, "An eyebrow rose. 2 notes matched.", "puzzled"),
    (52, "Nobody noticed. 3 notes matched.", "pleased"),
  )
  tab = started()
  wait_ticks(tick)
  tab.press("space")
  expect text_of(tab, ".caption") == caption and tab.count(css(".remark")) == 1
  expect mood(tab) == look
  wait_ticks(18)
  expect text_of(tab, ".caption") == "“Deep Are Our Roots”, the anthem of Turnipstan. Wrong."
  expect mood(tab) == "solemn" and tab.count(css(".remark")) == 0
}

test "the delegation's look follows the embarrassment that stands, and then the result" {
  tab = at_count_in()
  press_at(tab, :courtesy, [("Turnipstan", 2), ("Fjordinary", 20)])
  play_to(tab, :courtesy, 50)
  expect embarrassment(tab) == "140" and mood(tab) == "uneasy"
  tab.press("backspace")
  expect_paused(tab, 18, "Turnipstan", 70)
  expect mood(tab) == "solemn"
  tab.click("Play on")
  press_at(tab, :courtesy, [("Fjordinary", 80)])
  play_to(tab, :courtesy, 115)
  expect mood(tab) == "pleased" and tab.count(css(".confetti")) == 0
  play_to_paper(tab, :courtesy)
  expect paper_medals(tab) == 1
}
