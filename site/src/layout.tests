// What's in view on small screens. These run in Chromium.
import random
import test_tabs { BrowserTab, css, open_blank_tab, role, wait }
import ./audio { Audio }
import ./kit/itinerary { scraping_through, smooth, too_rough, wrong_anthem }
import ./kit/listener { Listener }
import ./kit/playing { keep, play_ceremony, play_to, play_to_paper, press_at, wait_ticks }
import ./kit/reading { medals_in, now_playing, paper_medals, position, text_of }
import ./occasion { Occasion }
import ./programme { Programme }

with test_tabs, Audio = Listener {}

const screens: List<(Int, Int)> = [(360, 640), (390, 800), (844, 390), (1366, 620)]

// The paper would otherwise still be spinning in when it's measured.
fn opened(address: Str, screen: (Int, Int), is_touch: Bool = false) -> BrowserTab {
  tab = open_blank_tab()
  if is_touch { tab.add_touch_screen() }
  tab.set_reduced_motion(true)
  tab.resize(screen.0, screen.1)
  tab.visit(address)
  tab.set_frame_rate(4)
  tab
}

// The header is among these, so that scrolling the page doesn't help.
fn expect_in_view(tab: BrowserTab, screen: (Int, Int)) {
  for part in ["main > header", ".route-map", "#baton", ".controls"] {
    box = tab.bounding_box(css(part))
    expect box.y >= 0.0 and box.y + box.height <= F64(screen.1) + 0.01
    expect box.x >= 0.0 and box.x + box.width <= F64(screen.0) + 0.01
  }

  expect not tab.overflows_horizontally(css("html"))
  expect_uncovered(tab, screen)
  if tab.count(css(".paper")) == 0 { return }
  paper = tab.bounding_box(css(".paper"))
  expect not paper.overlaps(tab.bounding_box(css(".route-map")))
  for box in tab.bounding_boxes(css(".paper h2, .score .medals, .progress, .figures")) {
    expect paper.y <= box.y and box.y + box.height <= paper.y + paper.height
  }
}

fn expect_uncovered(tab: BrowserTab, screen: (Int, Int)) {
  expect tab.bounding_box(css("html")).height <= F64(screen.1) + 0.01

  // Pointing fails if anything else is in the way.
  button = tab.bounding_box(css("#baton"))
  for share in [0.1, 0.5, 0.9] {
    tab.point_at(css("#baton"), share * button.width, share * button.height)
  }

  if tab.count(role(:alert)) == 0 { return }
  parts = tab.bounding_boxes(css("header > button, .strip, .stand, .route-map, .controls"))
  for notice in tab.bounding_boxes(css("[role=alert], [role=alert] *")) {
    expect notice.y >= 0.0 and notice.y + notice.height <= F64(screen.1)
    expect notice.x >= 0.0 and notice.x + notice.width <= F64(screen.0)
    expect not parts.any(part => part.overlaps(notice))
  }

  expect not tab.overflows_horizontally(role(:alert))
}

// Plays Peace Summit No. 5 to its end, with this many switches, of which the last is to the right
// anthem.
fn play_summit(tab: BrowserTab, switches: Int) {
  tab.click("Take the baton")
  wait_ticks(18, tempo: 126)
  for left in reverse 0..switches {
    tab.click(css(".lane:nth-of-type({6 - left % 2})"))
    wait_ticks(14, tempo: 126)
  }

  wait_ticks(324 - 14 * switches, tempo: 126)
  expect tab.count(css(".newspaper li")) == switches + 1
}

test "a summit's big button and map are in view at every stage" {
  set_time_limit(3m)
  screen = screens[each(0..4)]
  tab = opened("/?occasion=summit&no=5", screen)
  expect_in_view(tab, screen)
  play_summit(tab, 5)
  expect_in_view(tab, screen)
  for label in ["Hear a smooth route", "Back to the paper", "Try again", "Pause"] {
    tab.click(label)
    expect_in_view(tab, screen)
  }
}

test "they're in view under a paper with twenty switches" {
  set_time_limit(3m)
  tab = opened("/?occasion=summit&no=5", screens[0])
  play_summit(tab, 20)
  expect_all_in_view(tab)
}

fn expect_all_in_view(tab: BrowserTab) {
  for screen in screens {
    tab.resize(screen.0, screen.1)
    expect_in_view(tab, screen)
  }
}

// This is the tightest fit: a touch screen has the biggest buttons, a win adds one, and the longest
// headline is for a faultless welcome to the country with the longest name.
test "the big button and the whole map are in view at every stage of every occasion" {
  set_time_limit(3m)
  occasion = Occasion.all[each(0..6)]
  var made = Programme(occasion, 1)
  while made.countries.last()?.name != "Insomnia Minor" {
    made = Programme(occasion, made.number + 1)
  }

  tab = opened("/?occasion={occasion.name}&no={made.number}", screens[0], is_touch: true)
  expect_all_in_view(tab)
  for label in ["Take the baton", "Pause"] {
    tab.click(label)
    expect_all_in_view(tab)
  }

  tab.click("Start again")
  var now = -17
  for crossing in made.ceremony.route {
    wait_ticks(crossing.opens() + 1 - now, tempo: occasion.tempo)
    tab.click("Ribbon of {made.countries[crossing.to].name}")
    now = crossing.opens() + 1
  }

  wait_ticks(made.ceremony.length() + 2 - now, tempo: occasion.tempo)
  expect tab.is_visible("Ambassador of Insomnia Minor weeps at faultless anthem")
  expect_all_in_view(tab)
  for label in [
    "Put the paper aside",
    "Bring the paper back",
    "Hear a smooth route",
    "Back to the paper",
  ] {
    tab.click(label)
    expect_all_in_view(tab)
  }
}

test "a paused summit has its three buttons in view, and going back saves the last bridge" {
  set_time_limit(3m)
  tab = opened("/?occasion=summit&no=1", screens[0], is_touch: each(false, true))
  tab.click("Take the baton")
  press_at(tab, :summit, smooth[4][..4])
  play_to(tab, :summit, 290)
  tab.click("Pause")
  for screen in screens {
    tab.resize(screen.0, screen.1)
    expect_in_view(tab, screen)
    boxes = ["Play on", "Back two bars", "Start again", css(".gauge"), css(".route-map")].map(
      part => tab.bounding_box(part)
    )
    for box in boxes {
      expect box.y >= 0.0 and box.y + box.height <= F64(screen.1)
      expect box.x >= 0.0 and box.x + box.width <= F64(screen.0)
      expect boxes.count(other => other.overlaps(box)) == 1
    }

    // A second row of buttons would make the ribbons jump at each pause.
    expect boxes[1].y == boxes[2].y
  }

  tab.click("Back two bars")
  expect (position(tab, :summit) - 258.0).abs() < 0.02
  tab.click("Play on")
  press_at(tab, :summit, [("West Dawdle", 273)])
  play_to_paper(tab, :summit)
  expect paper_medals(tab) == 3
}

test "with the paper put aside, all six ribbons show on an upright phone" {
  set_time_limit(3m)
  tab = opened("/?occasion=summit&no=5", screens[0])
  play_summit(tab, 5)
  tab.click("Put the paper aside")
  expect tab.count(css(".paper")) == 0
  toggle = tab.bounding_box("Bring the paper back")
  map = tab.bounding_box(css(".route-map"))
  ribbons = tab.bounding_boxes(css(".ribbon"))
  expect ribbons.size == 6
  for ribbon in ribbons {
    expect ribbon.height >= 30.0 and ribbon.y + ribbon.height <= map.y + 0.01
    expect ribbon.y >= toggle.y + toggle.height - 0.01
  }
}

// To save time, each stop is played to its first switch, and another tab supplies the rest.
test "they're in view at every stage of a tour" {
  set_time_limit(3m)
  i = each(0..6)
  tab = opened("/?tour=1", screens[0], is_touch: true)
  if i > 0 {
    keep(tab, scraping_through[..i])
    tab.click(css("#baton"))
  }

  expect_all_in_view(tab)
  tab.click("Take the baton")
  press_at(tab, Occasion.all[i], scraping_through[i][..1])
  expect_all_in_view(tab)
  tab.click("Pause")
  expect_all_in_view(tab)
  keep(tab, scraping_through[..i + 1])
  for label in ["Hear a smooth route", "Back to the paper"] {
    tab.click(label)
    expect_all_in_view(tab)
  }
}

// The summit leaves the least room for a paper, and being sent home has the longest headline.
test "the last paper and the special edition open with their headlines and figures showing" {
  set_time_limit(3m)
  tab = opened("/?tour=1", screens[0], is_touch: true)
  keep(tab, each(scraping_through, scraping_through[..4] + [[("Insomnia Minor", 2)]]))
  expect_all_in_view(tab)
  for label in ["Special edition", "Hear the Peace Summit medley", "Put the paper aside"] {
    tab.click(label)
    if label.starts_with("Hear") { tab.scroll_by(css(".paper"), 0.0, -1000.0) }
    expect_all_in_view(tab)
    expect label.starts_with("Put") or not tab.overflows_horizontally(css(".paper"))
  }
}

const unsaved = "Your changes couldn't be saved on this device."

test "with saving blocked, the player is told, and the big button still takes a tap" {
  set_time_limit(3m)
  screen = screens[each(0..4)]
  tab = opened(each("/?tour=1", "/?occasion=courtesy&no=1"), screen, is_touch: true)
  tab.set_storage_full(true)
  tab.tap("Take the baton")
  play_to(tab, :courtesy, 55)
  expect tab.has_text(css("body"), unsaved) == (tab.address() == "/?tour=1")
  expect tab.is_focused(css("#baton"))
  tab.tap(css("#baton"))
  expect_in_view(tab, screen)
  expect now_playing(tab) == "Turnipstan"
  play_to(tab, :courtesy, 80)
  tab.press("space")
  play_to_paper(tab, :courtesy)
  expect paper_medals(tab) == 3
  expect tab.has_text(css("body"), unsaved)
  expect_in_view(tab, screen)
  tab.tap("Next: Trade Mission")
  expect text_of(tab, ".dateline").contains("Trade Mission")
}

// The summit leaves the least room, and the band is sent home from it here.
test "a notice covers nothing at any stage, and the ribbons don't jump as it comes" {
  set_time_limit(3m)
  tab = opened("/?tour=1", screens[0], is_touch: each(true, false))
  keep(tab, scraping_through[..4])
  for label in ["Next: Peace Summit", "Take the baton"] { tab.click(label) }
  before = stands(tab)
  tab.set_storage_full(true)
  play_to(tab, :summit, 2)
  expect tab.has_text(role(:alert), unsaved) and tab.is_focused(css("#baton"))
  expect_all_in_view(tab)
  expect stands(tab) == before
  tab.click("Pause")
  expect_all_in_view(tab)
  tab.click("Play on")
  play_to_paper(tab, :summit)
  expect_all_in_view(tab)
  for label in ["Special edition", "Put the paper aside"] {
    tab.click(label)
    expect_all_in_view(tab)
  }

  tab.click("Engagements")
  tab.click(css(".diary button:nth-child(5)"))
  expect tab.has_text(role(:alert), unsaved)
  expect_all_in_view(tab)
  tab.click("Dismiss")
  expect tab.count(role(:alert)) == 0
}

fn stands(tab: BrowserTab) -> List<test_tabs.BoundingBox> {
  screens.map(screen => {
    tab.resize(screen.0, screen.1)
    tab.bounding_box(css(".stand"))
  })
}

// A run of presses starts on the big button, so it's enough that the yes is nowhere over that. The
// last two screens are a tall one, where the button is halfway down, and one that has to scroll.
test "no run of taps on one spot agrees to Tour again" {
  set_time_limit(3m)
  tab = opened("/?tour=1", screens[0], is_touch: each(true, false))
  keep(tab, [[]])
  tab.click("Special edition")
  wait(600ms)
  tab.click("Tour again")
  for screen in screens + [(1080, 1920), (568, 320)] {
    tab.resize(screen.0, screen.1)
    yes = tab.bounding_box(css("dialog .danger"))
    expect yes.y >= 0.0 and yes.y + yes.height < tab.bounding_box(css("#baton")).y
  }
}

test "five taps on Special edition leave it there, at every size" {
  set_time_limit(3m)
  screen = screens[each(0..4)]
  tab = opened("/?tour=1", screen, is_touch: true)
  keep(tab, [[]])
  button = tab.bounding_box("Special edition")
  for _ in 0..5 {
    // A dialog's backdrop counts as part of it.
    front = if tab.count(role(:dialog)) > 0 { role(:dialog) } else { css("html") }
    box = tab.bounding_box(front)
    (x, y) = (button.x + button.width / 2.0, button.y + button.height / 2.0)
    tab.finger_down(front, x - box.x, y - box.y)
    tab.finger_up()
    wait(600ms)
  }

  expect tab.count(role(:dialog)) == 1
  tab.press("escape")
  for _ in 0..2 {
    expect text_of(tab, ".figures") == "Tour No. 1 Stops won: 0 of 6 Total: 0"
    expect_in_view(tab, screen)
    tab.reload()
  }
}

fn scroll_to_foot(tab: BrowserTab) {
  tab.scroll_by(css(".paper"), 0.0, 2000.0)
  expect hidden_above(tab) > 0.0
}

// Returns how many whole pixels the paper's first line has been scrolled out of sight, or 0.
fn hidden_above(tab: BrowserTab) -> F64 {
  (paper, first) = (tab.bounding_box(css(".paper")), tab.bounding_box(css(".paper > :first-child")))
  max((paper.y - first.y).round(), 0.0)
}

test "a tour's paper opens at its top, after another that was scrolled" {
  set_time_limit(3m)
  tab = opened("/?tour=1", screens[2])
  for address in ["/?tour=1", "/?occasion=courtesy&no=1"] {
    tab.visit(address)
    play_ceremony(tab, :courtesy, smooth[0])
    if address == "/?tour=1" { tab.click("Stop the medley") }
  }

  scroll_to_foot(tab)
  place = hidden_above(tab)
  tab.tap("Stop the medley")
  expect hidden_above(tab) == place
  tab.click("Engagements")
  tab.click(css(".tours button", showing: "Your tour"))
  expect text_of(tab, "#headline") == "Ambassador of Fjordinary weeps at faultless anthem"
  expect paper_medals(tab) == 3 and hidden_above(tab) == 0.0
  expect tab.is_focused("Next: Trade Mission")
  expect_in_view(tab, screens[2])
}

// The screen is so short that everything has to be scrolled. Another tab supplies the tours.
test "whatever is opened starts at its top, and whatever is being read keeps its place" {
  set_time_limit(3m)
  var rng = random.new(each(1..=4))
  tab = opened("/?tour=1", (844, 340))
  keep(tab, too_rough)
  for _ in 0..14 {
    scroll_to_foot(tab)
    (place, words) = (hidden_above(tab), text_of(tab, ".paper"))
    var is_opened = true
    match rng.below(8) {
      0 => choose(tab, css(".diary button:nth-child({rng.between(1, 6)})"))
      1 => choose(tab, css(".tours button", showing: "Today"))
      2 | 3 => choose(tab, css(".tours button", showing: "Your tour"))
      4 => {
        keep(tab, [too_rough, wrong_anthem, smooth[..1], scraping_through][rng.below(4)])
        is_opened = text_of(tab, ".paper") != words
      }
      5 if tab.is_visible("New anthems") => tab.click("New anthems")
      5 | 6 if tab.count(css(".report")) > 0 => tab.click(css("#baton"))
      else => {
        choose(tab, "Close")
        tab.click("Mute")
        is_opened = false
      }
    }

    expect hidden_above(tab) == if is_opened { 0.0 } else { place }
  }
}

fn choose(tab: BrowserTab, target: Str) {
  tab.click("Engagements")
  tab.click(target)
}

test "the special edition keeps its place through a medley, and through a no to Tour again" {
  set_time_limit(3m)
  tab = opened("/?tour=1", screens[2])
  keep(tab, scraping_through)
  tab.click("Special edition")
  scroll_to_foot(tab)
  place = hidden_above(tab)
  for label in ["Hear the Peace Summit medley", "Tour again", "No, keep it"] { tab.click(label) }
  wait(45s)
  expect tab.is_visible("Hear the Peace Summit medley") and hidden_above(tab) == place
}

test "a notice that comes while a dialog is open waits for it to close" {
  set_time_limit(3m)
  tab = opened("/", screens[0])
  tab.click("Engagements")
  tab.set_storage_full(true)
  tab.store(:local, "career", `{"medals":{"trade":2}}`)
  expect medals_in(tab, ".diary button:nth-child(2)") == 2
  expect not tab.is_visible(unsaved)
  tab.click("Close")
  expect tab.is_visible(unsaved)
  expect_all_in_view(tab)
}
