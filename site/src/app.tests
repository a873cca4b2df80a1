import test_tabs { css, open_tab, wait }
import ./kit/listener { Listener }
import ./kit/playing { frames_a_second, started, take_baton, wait_ticks }
import ./kit/reading { embarrassment, now_playing, text_of }

with test_tabs, Audio = Listener {}

test "the first screen names both countries, and draws each tune on its own ribbon" {
  tab = open_tab("/")
  expect text_of(tab, ".briefing h2 span") == "Flamingola.|Fjordinary!"
  expect text_of(tab, ".lane strong, .lane small")
    == "Flamingola|Turnipstan|Fjordinary|★ The right one"
  for i, opening in ["M0.4 9H3.6M4.4 10H7.6", "M0.4 13H3.6M4.4 13H7.6", "M0.4 11H2.6M3.4 10H3.6"] {
    drawn = tab.attribute(css(".ribbon:nth-child({i + 1}) .notes"), "d") else ""
    expect drawn.starts_with(opening)
  }
}

test "the button says what a switch would cost, note by note" {
  tab = started()
  var seen = List<Text>()
  for ticks in [47, 1, 3, 1, 11, 1] {
    wait_ticks(ticks)
    seen.push(text_of(tab, ".switch small, .matching strong"))
  }

  expect seen == [
    "Would cost 70 embarrassment|0",
    "Would cost 40 embarrassment|1",
    "Would cost 15 embarrassment|2",
    "Now! Nobody will notice|3",
    "Now! Nobody will notice|4",
    "Would cost 70 embarrassment|0",
  ]
}

test "a press goes where the pointer is, and costs what the button said" {
  tab = started()
  wait_ticks(51)
  expect text_of(tab, ".switch span") == "Switch to Turnipstan"
  tab.press("space")
  expect now_playing(tab) == "Turnipstan" and embarrassment(tab) == "15"
  wait_ticks(21)
  tab.click(css(".switch"))
  expect now_playing(tab) == "Fjordinary" and embarrassment(tab) == "55"
}

// Plumbria and Umbrage agree from tick 96 to 112. The note before, in the tune that the band is
// leaving, happens to be Umbrage's too.
test "a bridge that begins just after a rough switch is drawn, and the pointer swings to it" {
  tab = open_tab("/?occasion=trade&no=9")
  take_baton(tab, tempo: 92)
  wait_ticks(94, tempo: 92)
  tab.click("Ribbon of Plumbria")
  wait_ticks(10, tempo: 92)
  expect tab.count(css(".bridge.open")) == 1
  tab.press("space")
  expect now_playing(tab) == "Umbrage" and embarrassment(tab) == "70"
}

// After this jump, a bridge to Insomnia Minor ends at tick 192, and one to Flamingola opens at 195.
test "the pointer doesn't linger on a bridge that's gone while another is on the line" {
  tab = open_tab("/?occasion=state&no=150")
  tab.set_frame_rate(frames_a_second)
  tab.click("Take the baton")
  wait_ticks(16 + 176, tempo: 100)
  wait(75ms)  // This is half a tick.
  tab.click("Ribbon of Borschtia")
  wait_ticks(19, tempo: 100)
  expect tab.count(css(".bridge.open")) == 1
  tab.press("space")
  expect now_playing(tab) == "Flamingola" and embarrassment(tab) == "70"
}

test "a stray press doesn't leave the right anthem, but an aimed one does" {
  tab = started()
  tab.click("Ribbon of Fjordinary")
  wait_ticks(16)
  tab.press("space")
  expect now_playing(tab) == "Fjordinary" and tab.count(css(".pointer")) == 0
  tab.press("up")
  tab.press("space")
  expect now_playing(tab) == "Turnipstan" and tab.count(css(".pointer")) == 1
}

test "the arrows move the pointer, and pass over the tune that's being played" {
  tab = started()
  for (key, name) in [("down", "Fjordinary"), ("down", "Turnipstan"), ("up", "Fjordinary")] {
    tab.press(key)
    expect text_of(tab, ".switch span") == "Switch to {name}"
  }
}

test "a double click, a slow click or a held key switches only once" {
  tab = started()
  wait_ticks(54)
  match each("double", "slow", "space", "enter") {
    "double" => tab.double_click(css(".switch"))
    "slow" => {
      tab.hover(css(".switch"))
      tab.pointer_down()
      wait_ticks(12)
      tab.pointer_up()
    }
    key => {
      tab.key_down(key)
      wait_ticks(12)
      tab.key_repeat(key)
      tab.key_up(key)
    }
  }

  expect now_playing(tab) == "Turnipstan" and embarrassment(tab) == "0"
}

test "a press during the count-in does nothing" {
  tab = open_tab("/")
  tab.click("Take the baton")
  tab.press("space")
  expect now_playing(tab) == "Flamingola" and text_of(tab, ".switch small") == "Not now"
}

test "a press on the tick before the final chord is in time, and one on the next tick isn't" {
  (tick, says, ends_in) =
    each((111, "Would cost 70 embarrassment", "Fjordinary"), (112, "Not now", "Flamingola"))
  tab = started()
  wait_ticks(tick)
  expect text_of(tab, ".switch small") == says
  tab.press("space")
  expect now_playing(tab) == ends_in
}

test "the band keeps its place through a pause, or while the tab is hidden" {
  tab = started()
  wait_ticks(58)
  if each(true, false) {
    tab.press("escape")
  } else {
    tab.hide()
    tab.show()
  }

  wait(1m)
  tab.click("Play on")
  wait_ticks(9)
  tab.press("space")
  expect now_playing(tab) == "Turnipstan" and embarrassment(tab) == "0"
}

test "a double click on Play on isn't a switch, and a run-up isn't a second chance" {
  tab = started()
  wait_ticks(66)
  for _ in 0..2 {
    tab.click("Pause")
    tab.click("Play on")
    tab.click(css("#baton"))
    expect now_playing(tab) == "Flamingola" and text_of(tab, ".switch small") == "Not now"
  }

  tab.click("Pause")
  tab.click("Start again")
  wait_ticks(20)
  tab.press("space")
  expect now_playing(tab) == "Turnipstan"
}

test "Space switches even when another button has the focus" {
  tab = started()
  tab.click("Mute")
  tab.press("space")
  expect now_playing(tab) == "Turnipstan" and tab.attribute("Mute", "aria-pressed") == "true"
}

test "starting again forgets the switches and the aim" {
  tab = started()
  tab.press("space")
  tab.press("down")
  tab.click("Pause")
  tab.click("Start again")
  expect now_playing(tab) == "Flamingola" and embarrassment(tab) == "0"
  expect text_of(tab, ".switch span") == "Switch to Turnipstan"
}

test "the bridge is on the line for just as long as a switch is smooth" {
  set_time_limit(2m)
  tab = started()
  expect tab.attribute(css(".bridge + .shared path"), "d")
    == "M48.4 7H50.6M51.4 6H51.6M52.4 7H55.6M56.4 9H63.6"
  var is_on_line = List<Bool>()
  for ticks in [51, 1, 11, 1] {
    wait_ticks(ticks)
    (bridge, bead) = (tab.bounding_box(css(".bridge")), tab.bounding_box(css(".bead")))
    is_on_line.push(bridge.x <= bead.x + bead.width / 2.0 < bridge.x + bridge.width)
  }

  expect is_on_line == [false, true, true, false]
  expect tab.bounding_box(css(".pointer")).overlaps(tab.bounding_box("Ribbon of Turnipstan"))
}

test "the map shows where the tunes meet, and the way that the band went" {
  tab = started()
  wait_ticks(30)
  tab.click("Ribbon of Fjordinary")
  expect tab.count(css(".junction")) == 2 and tab.count(css(".trail")) == 2
  for line in [
    ".junction rect[x='40.63%'][width='9.38%'][y='7'][height='14']",
    ".junction rect[x='59.38%'][width='9.38%'][y='21'][height='14']",
    ".trail[x1='0.00%'][x2='25.00%'][y1='7']",
    ".leap[x1='25.00%'][y1='7'][y2='35']",
    ".trail[x1='25.00%'][x2='100.00%'][y1='35']",
    ".finish[x1='87.50%']",
  ] {
    expect tab.count(css(line)) == 1
  }
}
