// When the page's sounds reach the ear. The answers here are worked out by hand.
import random
import test_tabs { open_tab, wait }
import ./arrangement { Instrument }
import ./audio { Audio }
import ./kit/listener { Listener, Sounding, seconds_now }
import ./kit/playing {
  frames_a_second, play_through, seconds_a_frame, seconds_a_tick, started, wait_ticks,
}
import ./kit/reading { now_playing, position }

with test_tabs, Audio = Listener {}

fn part(aloud: [Sounding], instrument: Instrument) -> List<Sounding> {
  aloud.filter(one => one.played.instrument == instrument).sorted_by(one => millis(one.at))
}

fn millis(seconds: F64) -> Int { (seconds * 1000.0).round().to_int() else panic("not a time") }

// Lists when each sound starts and ends, in milliseconds from the start of the first.
fn spans(notes: [Sounding]) -> List<(Int, Int)> {
  notes.map(one => (millis(one.at - notes[0].at), millis(one.until - notes[0].at)))
}

test "the band counts in for a bar, and then keeps the occasion's tempo" {
  (name, ms_in_a_bar) = each(
    ("courtesy", 2857),
    ("trade", 2609),
    ("state", 2400),
    ("wedding", 2143),
    ("summit", 1905),
    ("midnight", 2609),
  )
  tab = open_tab("/?occasion={name}&no=1")
  tab.set_frame_rate(frames_a_second)
  clicked = seconds_now()
  tab.click("Take the baton")
  wait(6s)
  bars = part(Audio.aloud, :bass_drum)
  expect millis(bars[1].at - bars[0].at) == ms_in_a_bar
  expect ms_in_a_bar <= millis(bars[0].at - clicked) <= ms_in_a_bar + millis(seconds_a_frame)
}

// A tick of the first ceremony lasts for 178.57 milliseconds.
test "after a switch in the middle of a note, the rest of the other note is played, in time" {
  tab = started()
  wait_ticks(12)
  tab.click("Ribbon of Fjordinary")
  wait_ticks(8)
  tab.click("Ribbon of Turnipstan")
  wait_ticks(12)

  // The band comes in at tick 14 on a note that began at 12, and at 23 on one that began at 20.
  notes = part(Audio.aloud, :cornet).filter(one => 12 <= one.played.start < 30)
  expect notes.map(one => one.played.height) == [2, 0, 5, 9, 5, 7, 9]
  expect spans(notes)
    == [(0, 357), (357, 714), (714, 1429), (1429, 1964), (1964, 2143), (2143, 2857), (2857, 3214)]
}

test "a pause cuts the band off, and it comes back in time after a run-up of two beats" {
  tab = started()
  wait_ticks(58)
  paused = seconds_now()
  tab.press("escape")
  wait(7s)
  expect Audio.aloud.all(one => one.until <= paused)
  resumed = seconds_now()
  tab.click("Play on")
  wait_ticks(10)
  tab.press("space")
  wait_ticks(12)

  // It goes back to tick 50, in the middle of a note, and the next begins a tick later.
  notes = part(Audio.aloud, :cornet).filter(one => one.at > paused and one.played.start < 72)
  expect notes.map(one => (one.played.start, one.played.height))
    == [(48, 11), (51, 12), (52, 11), (56, 7), (64, 0), (68, 0)]
  expect millis(notes[0].at - resumed) <= millis(seconds_a_frame) and notes[0].until == notes[1].at
  expect 179 <= millis(notes[1].at - resumed) <= 179 + millis(seconds_a_frame)
  expect spans(notes[1..]) == [(0, 179), (179, 893), (893, 2321), (2321, 3036), (3036, 3750)]
}

test "the map's line gets to each bar as the drum marks it" {
  tab = started()
  wait_ticks(16)
  for bar in 1..7 {
    drum = part(Audio.aloud, :bass_drum)[bar]
    by_ear = F64(bar * 16) + (seconds_now() - drum.at) / seconds_a_tick
    by_eye = position(tab, :courtesy)

    // The picture is that of the last frame, and the map rounds to a hundredth of a percent.
    expect -0.01 <= by_ear - by_eye <= seconds_a_frame / seconds_a_tick + 0.01
    if bar is 2 | 4 { tab.press("space") }
    wait_ticks(16)
  }
}

test "the playback has every sound of the performance, at the same moments" {
  set_time_limit(2m)
  tab = started()
  play_through(tab, [12, 80])
  counting_in = seconds_now()
  wait_ticks(150)
  music = Audio.aloud.filter(one => one.played.start >= 0)
  for instrument in Instrument.all {
    performed = part(music.filter(one => one.at < counting_in), instrument)
    replayed = part(music.filter(one => one.at > counting_in), instrument)
    expect performed.map(one => one.played) == replayed.map(one => one.played)
    expect spans(performed).map(span => span.0) == spans(replayed).map(span => span.0)
    if instrument == :cornet { expect spans(replayed).last() == some((20_000, 22_857)) }
  }
}

test "a press at the end of a note adds no drumbeat, even in wireless headphones"
    with Audio = Listener { delay: 0.2 } {
  tab = started()
  wait_ticks(63)
  tab.press("space")
  wait_ticks(20)
  expect now_playing(tab) == "Turnipstan"
  drums = part(Audio.aloud, :bass_drum).filter(one => 48 <= one.played.start <= 80)
  expect spans(drums).map(span => span.0) == [0, 2857, 5714]
}

test "nor is a note that both tunes share played twice" with Audio = Listener { delay: 0.2 } {
  tab = started()
  wait_ticks(55)
  tab.press("space")
  wait_ticks(12)
  expect now_playing(tab) == "Turnipstan"
  notes = part(Audio.aloud, :cornet).filter(one => 52 <= one.played.start <= 64)
  expect spans(notes) == [(0, 714), (714, 2143), (2143, 2857)]
}

test "a press at the end of a bridge is heard in time, and the old tune's next note isn't" {
  tab = started()
  wait_ticks(63)
  tab.press("space")
  wait_ticks(10)
  notes = part(Audio.aloud, :cornet).filter(one => 56 <= one.played.start <= 68)
  expect notes.map(one => one.played.height) == [7, 0, 0]
  expect spans(notes) == [(0, 1429), (1429, 2143), (2143, 2857)]
}

test "a note that a last-moment press makes late still ends on time"
    with Audio = Listener { delay: 0.2 } {
  tab = started()
  wait_ticks(63)
  tab.press("space")
  wait_ticks(10)

  // The old tune's next note has left the browser, so it sounds until the new one can take over.
  notes = part(Audio.aloud, :cornet).filter(one => 56 <= one.played.start <= 68)
  expect notes.map(one => one.played.height) == [7, 7, 0, 0]
  expect spans(notes)[2].0 == spans(notes)[1].1
  expect spans(notes)[2].1 == 2143 and spans(notes)[3] == (2143, 2857)
}

test "the cornets never play two notes at once, whenever the player taps or pauses"
    with Audio = Listener { delay: 0.2 } {
  set_time_limit(2m)
  var rng = random.new(each(1..=4))
  tab = started()
  for _ in 0..30 {
    wait(1ms * rng.between(100, 1200))
    if rng.chance(0.25) {
      tab.press("escape")
      wait(1s)
      tab.click("Play on")
    } else {
      tab.click("Ribbon of {["Flamingola", "Turnipstan", "Fjordinary"][rng.below(3)]}")
    }
  }

  notes = spans(part(Audio.aloud, :cornet))
  expect notes.size > 20
  for i in 1..notes.size { expect notes[i - 1].1 <= notes[i].0 }
}

// Each of these frames moves the band on by a quarter of a second, which is 1.4 ticks.
test "when the page stalls the band waits, so a bridge can't slip by unseen" {
  tab = started()
  wait_ticks(46)
  tab.set_frame_rate(1)
  wait(8s)
  expect tab.is_visible("Now! Nobody will notice")
  notes = part(Audio.aloud, :cornet).filter(one => one.played.start >= 44)
  expect notes.map(one => one.played.start) == [44, 46, 48, 51, 52, 56]
}
