// Where a briefing, a paper or a special edition is scrolled to, as it opens and while it's read.
import random
import test_tabs { BrowserTab, css, wait }
import ./audio { Audio }
import ./kit/itinerary { scraping_through, smooth, too_rough, wrong_anthem }
import ./kit/listener { Listener }
import ./kit/playing { choose, keep, play_ceremony }
import ./kit/reading { paper_medals, text_of }
import ./kit/screens { expect_in_view, opened, screens }

with test_tabs, Audio = Listener {}

fn scroll_to_foot(tab: BrowserTab) {
  tab.scroll_by(css(".paper"), 0.0, 2000.0)
  expect hidden_above(tab) > 0.0
}

// Returns how many whole pixels the paper's first line has been scrolled out of sight, or 0.
fn hidden_above(tab: BrowserTab) -> F64 {
  (paper, first) = (tab.bounding_box(css(".paper")), tab.bounding_box(css(".paper > :first-child")))
  max((paper.y - first.y).round(), 0.0)
}

test "a tour's paper opens at its top, after another that was scrolled" {
  set_time_limit(3m)
  tab = opened("/?tour=1", screens[2])
  for address in ["/?tour=1", "/?occasion=courtesy&no=1"] {
    tab.visit(address)
    play_ceremony(tab, :courtesy, smooth[0])
    if address == "/?tour=1" { tab.click("Stop the medley") }
  }

  scroll_to_foot(tab)
  place = hidden_above(tab)
  tab.tap("Stop the medley")
  expect hidden_above(tab) == place
  choose(tab, css(".tours button", showing: "Your tour"))
  expect text_of(tab, "#headline") == "Ambassador of Fjordinary weeps at faultless anthem"
  expect paper_medals(tab) == 3 and hidden_above(tab) == 0.0
  expect tab.is_focused("Next: Trade Mission")
  expect_in_view(tab, screens[2])
}

// The screen is so short that everything has to be scrolled. Another tab supplies the tours.
test "whatever is opened starts at its top, and whatever is being read keeps its place" {
  set_time_limit(3m)
  var rng = random.new(each(1..=4))
  tab = opened("/?tour=1", (844, 340))
  keep(tab, too_rough)
  for _ in 0..14 {
    scroll_to_foot(tab)
    (place, words) = (hidden_above(tab), text_of(tab, ".paper"))
    var is_opened = true
    match rng.below(8) {
      0 => choose(tab, css(".diary button:nth-child({rng.between(1, 6)})"))
      1 => choose(tab, css(".tours button", showing: "Today"))
      2 | 3 => choose(tab, css(".tours button", showing: "Your tour"))
      4 => {
        keep(tab, [too_rough, wrong_anthem, smooth[..1], scraping_through][rng.below(4)])
        is_opened = text_of(tab, ".paper") != words
      }
      5 if tab.is_visible("New anthems") => tab.click("New anthems")
      5 | 6 if tab.count(css(".report")) > 0 => tab.click(css("#baton"))
      else => {
        choose(tab, "Close")
        tab.click("Mute")
        is_opened = false
      }
    }

    expect hidden_above(tab) == if is_opened { 0.0 } else { place }
  }
}

test "the special edition keeps its place through a medley, and through a no to Tour again" {
  set_time_limit(3m)
  tab = opened("/?tour=1", screens[2])
  keep(tab, scraping_through)
  tab.click("Special edition")
  scroll_to_foot(tab)
  place = hidden_above(tab)
  for label in ["Hear the Peace Summit medley", "Tour again", "No, keep it"] { tab.click(label) }
  wait(45s)
  expect tab.is_visible("Hear the Peace Summit medley") and hidden_above(tab) == place
}
