// What's in view on small screens. These run in Chromium.
import test_tabs { BrowserTab, css }
import ./audio { Audio }
import ./kit/itinerary { scraping_through, smooth }
import ./kit/listener { Listener }
import ./kit/playing { keep, play_to, play_to_paper, press_at, wait_ticks }
import ./kit/reading { paper_medals, position }
import ./kit/screens { expect_all_in_view, expect_in_view, opened, screens }
import ./occasion { Occasion }
import ./programme { Programme }

with test_tabs, Audio = Listener {}

// Plays Peace Summit No. 5 to its end, with this many switches, of which the last is to the right
// anthem.
fn play_summit(tab: BrowserTab, switches: Int) {
  tab.click("Take the baton")
  wait_ticks(18, tempo: 126)
  for left in reverse 0..switches {
    tab.click(css(".lane:nth-of-type({6 - left % 2})"))
    wait_ticks(14, tempo: 126)
  }

  wait_ticks(324 - 14 * switches, tempo: 126)
  expect tab.count(css(".newspaper li")) == switches + 1
}

test "a summit's big button and map are in view at every stage" {
  set_time_limit(3m)
  screen = screens[each(0..4)]
  tab = opened("/?occasion=summit&no=5", screen)
  expect_in_view(tab, screen)
  play_summit(tab, 5)
  expect_in_view(tab, screen)
  for label in ["Hear a smooth route", "Back to the paper", "Try again", "Pause"] {
    tab.click(label)
    expect_in_view(tab, screen)
  }
}

test "they're in view under a paper with twenty switches" {
  set_time_limit(3m)
  tab = opened("/?occasion=summit&no=5", screens[0])
  play_summit(tab, 20)
  expect_all_in_view(tab)
}

// This is the tightest fit: a touch screen has the biggest buttons, a win adds one, and the longest
// headline is for a faultless welcome to the country with the longest name.
test "the big button and the whole map are in view at every stage of every occasion" {
  set_time_limit(3m)
  occasion = Occasion.all[each(0..6)]
  var made = Programme(occasion, 1)
  while made.countries.last()?.name != "Insomnia Minor" {
    made = Programme(occasion, made.number + 1)
  }

  tab = opened("/?occasion={occasion.name}&no={made.number}", screens[0], is_touch: true)
  expect_all_in_view(tab)
  for label in ["Take the baton", "Pause"] {
    tab.click(label)
    expect_all_in_view(tab)
  }

  tab.click("Start again")
  var now = -17
  for bridge in made.ceremony.route {
    wait_ticks(bridge.opens() + 1 - now, tempo: occasion.tempo)
    tab.click("Ribbon of {made.countries[bridge.to].name}")
    now = bridge.opens() + 1
  }

  wait_ticks(made.ceremony.length() + 2 - now, tempo: occasion.tempo)
  expect tab.is_visible("Ambassador of Insomnia Minor weeps at faultless anthem")
  expect_all_in_view(tab)
  for label in [
    "Put the paper aside",
    "Bring the paper back",
    "Hear a smooth route",
    "Back to the paper",
  ] {
    tab.click(label)
    expect_all_in_view(tab)
  }
}

test "a paused summit has its three buttons in view, and going back saves the last bridge" {
  set_time_limit(3m)
  tab = opened("/?occasion=summit&no=1", screens[0], is_touch: each(false, true))
  tab.click("Take the baton")
  press_at(tab, :summit, smooth[4][..4])
  play_to(tab, :summit, 290)
  tab.click("Pause")
  for screen in screens {
    tab.resize(screen.0, screen.1)
    expect_in_view(tab, screen)
    boxes = ["Play on", "Back two bars", "Start again", css(".gauge"), css(".route-map")].map(
      part => tab.bounding_box(part)
    )
    for box in boxes {
      expect box.y >= 0.0 and box.y + box.height <= F64(screen.1)
      expect box.x >= 0.0 and box.x + box.width <= F64(screen.0)
      expect boxes.count(other => other.overlaps(box)) == 1
    }

    // A second row of buttons would make the ribbons jump at each pause.
    expect boxes[1].y == boxes[2].y
  }

  tab.click("Back two bars")
  expect (position(tab, :summit) - 258.0).abs() < 0.02
  tab.click("Play on")
  press_at(tab, :summit, [("West Dawdle", 273)])
  play_to_paper(tab, :summit)
  expect paper_medals(tab) == 3
}

test "with the paper put aside, all six ribbons show on an upright phone" {
  set_time_limit(3m)
  tab = opened("/?occasion=summit&no=5", screens[0])
  play_summit(tab, 5)
  tab.click("Put the paper aside")
  expect tab.count(css(".paper")) == 0
  toggle = tab.bounding_box("Bring the paper back")
  map = tab.bounding_box(css(".route-map"))
  ribbons = tab.bounding_boxes(css(".ribbon"))
  expect ribbons.size == 6
  for ribbon in ribbons {
    expect ribbon.height >= 30.0 and ribbon.y + ribbon.height <= map.y + 0.01
    expect ribbon.y >= toggle.y + toggle.height - 0.01
  }
}

// To save time, each stop is played to its first switch, and another tab supplies the rest.
test "they're in view at every stage of a tour" {
  set_time_limit(3m)
  i = each(0..6)
  tab = opened("/?tour=1", screens[0], is_touch: true)
  if i > 0 {
    keep(tab, scraping_through[..i])
    tab.click(css("#baton"))
  }

  expect_all_in_view(tab)
  tab.click("Take the baton")
  press_at(tab, Occasion.all[i], scraping_through[i][..1])
  expect_all_in_view(tab)
  tab.click("Pause")
  expect_all_in_view(tab)
  keep(tab, scraping_through[..i + 1])
  for label in ["Hear a smooth route", "Back to the paper"] {
    tab.click(label)
    expect_all_in_view(tab)
  }
}

// The summit leaves the least room for a paper, and being sent home has the longest headline.
test "the last paper and the special edition open with their headlines and figures showing" {
  set_time_limit(3m)
  tab = opened("/?tour=1", screens[0], is_touch: true)
  keep(tab, each(scraping_through, scraping_through[..4] + [[("Insomnia Minor", 2)]]))
  expect_all_in_view(tab)
  for label in ["Special edition", "Hear the Peace Summit medley", "Put the paper aside"] {
    tab.click(label)
    if label.starts_with("Hear") { tab.scroll_by(css(".paper"), 0.0, -1000.0) }
    expect_all_in_view(tab)
    expect label.starts_with("Put") or not tab.overflows_horizontally(css(".paper"))
  }
}
