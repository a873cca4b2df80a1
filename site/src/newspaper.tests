import test_tabs { css, open_tab, wait }
import ./audio { Audio }
import ./kit/listener { Listener }
import ./kit/playing { frames_a_second, play_ceremony, play_through, play_to, started, wait_ticks }
import ./kit/reading { embarrassment, now_playing, paper_medals, text_of, tick_of }

with test_tabs, Audio = Listener {}

test "README.md's first game ends with the paper that it promises" {
  tab = open_tab("/?occasion=courtesy&no=1")
  tab.set_frame_rate(frames_a_second)
  tab.click("Take the baton")
  for (gap, land) in [(13s, "Turnipstan"), (4s, "Fjordinary")] {
    wait(gap)
    expect tab.is_visible("Now! Nobody will notice")
    tab.press("space")
    expect now_playing(tab) == land
  }

  wait(9s)
  expect text_of(tab, "#headline") == "Ambassador of Fjordinary weeps at faultless anthem"
  expect paper_medals(tab) == 3 and text_of(tab, ".total") == "Embarrassment in all: 0"
}

test "the paper's verdict follows how the ceremony went" {
  (presses, title, total, won) = each(
    ([54, 80], "Ambassador of Fjordinary weeps at faultless anthem", 0, 3),
    ([51, 74], "“A bold arrangement,” says Fjordinary", 30, 2),
    ([54, 90], "Band finds anthem of Fjordinary, eventually", 70, 1),
    ([46, 72], "Fjordinary recalls its ambassador", 110, 0),
    ([54, 113], "Fjordinary welcomed with anthem of Turnipstan", 0, 0),
  )
  tab = started()
  play_through(tab, presses)
  expect text_of(tab, "#headline") == title
  expect text_of(tab, ".total") == "Embarrassment in all: {total}"
  expect paper_medals(tab) == won
}

test "the paper lists each switch" {
  tab = started()
  play_through(tab, [58, 74])
  expect text_of(tab, "li b") == "Flamingola|Turnipstan|Fjordinary"
  expect text_of(tab, "li small") == "from the top|bar 5, 4 matched|bar 5, 2 matched"
  expect text_of(tab, "li em") == "✓|+15"
}

test "the whole medley is then played back, just as it was performed" {
  set_time_limit(2m)
  tab = started()
  play_through(tab, [54, 80])
  performed = Audio.earlier.filter(played => played.instrument == :cornet)
  expect performed.sum(played => played.length) == 128
  var visited = List<Text>()
  for ticks in [40, 40, 70] {
    wait_ticks(ticks)
    tab.press("space")
    visited.push(now_playing(tab))
  }

  expect visited == ["Flamingola", "Turnipstan", "Fjordinary"]
  expect Audio.heard.filter(played => played.instrument == :cornet) == performed
  tab.click("Hear the medley")
  wait_ticks(20)
  tab.click("Stop the medley")
  expect Audio.heard.is_empty() and tab.is_visible("Hear the medley")
}

test "hearing a smooth route leaves the player's own result alone" {
  set_time_limit(2m)
  tab = started()
  play_through(tab, [])
  tab.click("Hear a smooth route")
  wait_ticks(16 + 84)
  expect now_playing(tab) == "Fjordinary"
  expect text_of(tab, ".caption") == "Nobody noticed. 3 notes matched."
  if each(true, false) { tab.click("Back to the paper") } else { wait_ticks(50) }
  expect text_of(tab, "#headline") == "Fjordinary welcomed with anthem of Flamingola"
}

test "the paper can be put aside and brought back, while the music goes on unbroken" {
  set_time_limit(2m)
  tab = started()
  expect not tab.is_visible("Put the paper aside")
  play_through(tab, [51, 80])
  performed = Audio.earlier
  report = text_of(tab, ".newspaper")
  wait_ticks(50)
  tab.click("Put the paper aside")
  wait_ticks(55)
  expect tab.count(css(".newspaper")) == 0 and now_playing(tab) == "Fjordinary"
  tab.click("Bring the paper back")
  expect text_of(tab, ".newspaper") == report
  wait_ticks(50)

  // Nothing has been hushed, left out or played again.
  expect Audio.earlier == performed
  expect Audio.heard.size == performed.size and performed.all(played => Audio.heard.has(played))
}

test "a new paper is open, though the last was put aside" {
  set_time_limit(2m)
  tab = started()
  play_through(tab, [])
  tab.click("Put the paper aside")
  tab.click("Try again")
  wait_ticks(146)
  expect tab.is_visible("The Evening Protocol") and tab.is_visible("Put the paper aside")
}

test "the playback makes each switch in its turn, and leaves the paper aside when it ends" {
  set_time_limit(2m)
  tab = open_tab("/?occasion=courtesy&no=1")
  play_ceremony(tab, :courtesy, [("Turnipstan", 51), ("Fjordinary", 74)])
  tab.click("Put the paper aside")
  for (tick, land, gauge) in [
    (51, "Flamingola", "0"),
    (52, "Turnipstan", "15"),
    (75, "Turnipstan", "15"),
    (76, "Fjordinary", "30"),
  ] {
    play_to(tab, :courtesy, tick)
    expect now_playing(tab) == land and embarrassment(tab) == gauge
  }

  play_to(tab, :courtesy, 127)
  wait(1s)
  expect tick_of(tab) == 128 and tab.count(css(".newspaper")) == 0
  tab.click("Bring the paper back")
  expect paper_medals(tab) == 2 and tab.is_visible("Hear the medley")
}
