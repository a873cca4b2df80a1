import test_tabs { css, open_tab }
import ./arrangement { Instrument }
import ./kit/itinerary { smooth }
import ./kit/listener { Listener, seconds_now }
import ./kit/playing {
  choose, play_through, play_to, play_to_paper, press_at, seconds_a_tick, started, wait_ticks,
}
import ./kit/reading { now_playing, paper_medals }

with test_tabs, Audio = Listener {}

fn cornet_notes(heard: [Sound], from: Int, until: Int) -> List<(Int, Int)> {
  heard
    .filter(played => played.instrument == :cornet and from <= played.start < until)
    .map(played => (played.start, played.height))
}

test "a switch at the last moment is heard, with no note doubled or dropped" {
  tab = started()
  wait_ticks(63)
  tab.press("space")
  wait_ticks(10)
  expect cornet_notes(Audio.heard, 52, 73) == [(52, 11), (56, 7), (64, 0), (68, 0), (72, 4)]
}

test "nothing is heard of the notes that pass while the page is muted" {
  tab = started()
  tab.click("Mute")
  wait_ticks(8)
  expect Audio.heard.is_empty()
  tab.click("Mute")
  wait_ticks(8)
  expect cornet_notes(Audio.heard, 0, 16) == [(8, 4), (12, 2), (14, 0)]
}

test "a pause silences the band" {
  tab = started()
  expect not Audio.heard.is_empty()
  tab.click("Pause")
  wait_ticks(8)
  expect Audio.heard.is_empty()
}

test "a switch doesn't break the silence of a muted page" {
  tab = started()
  tab.click("Mute")
  wait_ticks(63)
  tab.press("space")
  expect now_playing(tab) == "Turnipstan" and Audio.heard.is_empty()
}

test "arriving at the last moment turns the final groan into a chord" {
  tab = started()
  wait_ticks(111)
  expect Audio.heard.count(played => played.instrument == :groan and played.length == 16) == 4
  tab.press("space")
  wait_ticks(4)
  held = Audio.heard.filter(played => played.length == 16).map(played => played.instrument)
  expect held.count(one => one == :horn) == 4 and not held.has(:groan)
}

test "the game goes on while the audio is asleep, and what was missed doesn't come in a heap" {
  tab = started()
  expect cornet_notes(Audio.heard, 0, 37) == [(0, 7)]
  Audio.is_asleep = true
  wait_ticks(25)
  tab.press("space")
  expect now_playing(tab) == "Turnipstan"
  Audio.is_asleep = false
  wait_ticks(11)

  // The note that was booked before the audio fell asleep has been called off.
  expect cornet_notes(Audio.heard, 0, 37) == [(24, 7), (30, 11), (32, 9), (36, 7)]

  // The band is back in time, too, and tick 36 began less than a tick ago.
  latest = Audio.aloud.last_where(one => one.played.start == 36) else panic("not played")
  expect 0.0 < seconds_now() - latest.at < seconds_a_tick
}

// Lists when each sound of this instrument starts, and for how long it lasts.
fn entries(heard: [Sound], instrument: Instrument) -> List<(Int, Int)> {
  heard
    .filter(played => played.instrument == instrument)
    .map(played => (played.start, played.length))
}

test "smooth switches ring the bells, and no trombone is heard in the whole ceremony" {
  tab = started()
  play_through(tab, [54, 80])
  expect entries(Audio.earlier, :bell) == [(56, 1), (57, 1), (86, 1), (87, 1)]
  expect entries(Audio.earlier, :groan) == []
}

test "a rougher switch brings more trombones for longer, and no bell" {
  (tick, start, trombones, length) = each((51, 52, 1, 2), (48, 51, 2, 4), (0, 4, 4, 7))
  tab = started()
  wait_ticks(tick)
  tab.press("space")
  wait_ticks(12)
  expect entries(Audio.heard, :groan) == List.filled(trombones, (start, length))
  expect entries(Audio.heard, :bell) == []
}

test "Mute lasts through going back, starting again, the playback and a tour" {
  set_time_limit(2m)
  tab = open_tab("/?occasion=courtesy&no=1")
  for label in ["Mute", "Take the baton"] { tab.click(label) }
  play_to(tab, :courtesy, 40)
  tab.press("backspace")
  tab.click("Start again")
  press_at(tab, :courtesy, smooth[0])
  play_to_paper(tab, :courtesy)
  expect paper_medals(tab) == 3
  choose(tab, css(".tours button", showing: "Today"))
  tab.click("Take the baton")
  play_to(tab, :courtesy, 8)
  expect Audio.aloud.is_empty()
  tab.click("Mute")
  play_to(tab, :courtesy, 12)
  expect Audio.aloud.any(one => one.played.instrument == :cornet and one.at < seconds_now())
}
