import test_tabs { css }
import ./audio { Audio }
import ./kit/listener { Listener }
import ./kit/playing { started, wait_ticks }
import ./kit/reading { text_of }

with test_tabs, Audio = Listener {}

test "the delegation reacts to a switch, and then composes itself" {
  (tick, caption, look) = each(
    (47, "Everybody gasped. 0 notes matched.", "aghast"),
    (48, "The guests murmured. 1 note matched.", "uneasy"),
    (51, "An eyebrow rose. 2 notes matched.", "puzzled"),
    (52, "Nobody noticed. 3 notes matched.", "pleased"),
  )
  tab = started()
  wait_ticks(tick)
  tab.press("space")
  expect text_of(tab, ".caption") == caption and tab.count(css(".remark")) == 1
  expect tab.name_of(css(".scene svg")).ends_with(look)
  wait_ticks(18)
  expect text_of(tab, ".caption") == "“Deep Are Our Roots”, the anthem of Turnipstan. Wrong."
  expect tab.name_of(css(".scene svg")).ends_with("solemn") and tab.count(css(".remark")) == 0
}
