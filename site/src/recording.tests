import math { tau }
import test_tabs { BrowserTab, TestFile, becomes_true, open_tab }
import ./audio { Audio }
import ./harmony { semitones }
import ./kit/itinerary { scraping_through }
import ./kit/listener { Listener }
import ./kit/playing {
  keep, play_ceremony, play_through, play_to, play_to_paper, press_at, started, take_baton,
  wait_ticks,
}
import ./kit/reading { text_of }
import ./kit/samples { pitch_by_tick }
import ./performance { Performance }
import ./programme { Programme }

// Measures how strong a pitch is, given its semitones above the E flat over middle C. This is
// Goertzel's algorithm.
fn strength(samples: [F64], height: Int) -> F64 {
  hertz = 440.0 * 2.0.pow(F64(height - 6) / 12.0)
  swing = 2.0 * (tau * hertz / 44_100.0).cos()
  var last = 0.0, previous = 0.0
  for sample in samples { (last, previous) = (sample + swing * last - previous, last) }
  last * last + previous * previous - swing * last * previous
}

fn loudest_pitch(samples: [F64], tick: Int, samples_a_tick: Int) -> Int {
  heard = samples[tick * samples_a_tick..(tick + 1) * samples_a_tick]
  strengths = List.filled_by(18, i => strength(heard, i - 1))
  (strengths.find_where(one => strengths.all(other => other <= one)) else panic("no pitch")) - 1
}

// Lists the ticks at which the loudest note isn't the medley's. The euphoniums double the tune an
// octave down, and are sometimes the louder, so either octave will do.
fn wrong_ticks(samples: [F64], band: Performance, samples_a_tick: Int) -> List<Int> {
  var wrong = List<Int>()
  for tick, pitch in pitch_by_tick(band.medley) {
    loudest = loudest_pitch(samples, tick, samples_a_tick)
    if (loudest - semitones(pitch)) % 12 != 0 { wrong.push(tick) }
  }

  wrong
}

fn saved_medley(tab: BrowserTab) -> TestFile {
  tab.click("Stop the medley")
  tab.click("Save the medley")
  expect becomes_true(2m, () => tab.downloads().size == 1)
  tab.downloads()[0]
}

fn samples_of(file: [u8]) -> List<F64> {
  expect file.le32(24) == 44_100 and file.le32(40) == u32(file.size - 44)
  List.filled_by((file.size - 44) / 2, i => F64(i16.wrap(file.le16(44 + 2 * i) else 0)) / 32768.0)
}

// A tick of the first ceremony is 7,875 samples long, and two seconds are left for the echo.
test "the saved file has the medley's length and its pitch at every tick, and isn't clipped"
    with test_tabs, Audio = Listener {} {
  set_time_limit(3m)
  tab = started()
  play_through(tab, [54, 80])
  file = saved_medley(tab)
  expect file.name == "Nearly the anthem of Fjordinary.wav"
  samples = samples_of(file.body)
  expect samples.size == 128 * 7875 + 88_200
  expect [1, 33, 57, 65, 89, 105, 116].map(tick => loudest_pitch(samples, tick, 7875))
    == [7, 12, 7, 0, 4, 7, 12]
  expect wrong_ticks(samples, Programme(:courtesy, 1).ceremony.played_at([54, 80]), 7875) == []
  expect samples.any(sample => sample.abs() > 0.3) and samples.all(sample => sample.abs() < 0.99)
}

// A tick of a summit is 5,250 samples long. Three of these switches come late in a take, so that
// the trombones' groans ring on into the next.
test "rough switches leave the longest medley's file in time, and no longer"
    with test_tabs, Audio = Listener {} {
  set_time_limit(5m)
  made = Programme(:summit, 5)
  var band = Performance(made.ceremony.tunes)
  tab = open_tab("/?occasion=summit&no=5")
  take_baton(tab, tempo: 126)
  var now = 0
  for (tick, lane) in [(26, 3), (90, 1), (155, 4), (286, 5)] {
    wait_ticks(tick - now, tempo: 126)
    tab.click("Ribbon of {made.countries[lane].name}")
    band.switch_to(lane, tick)
    now = tick
  }

  wait_ticks(321 - now, tempo: 126)
  samples = samples_of(saved_medley(tab).body)
  expect samples.size == 320 * 5250 + 88_200
  expect samples.all(sample => sample.abs() < 0.99)
  expect band.switches.map(change => change.at) == [28, 94, 158, 288]

  // A groan can drown the tune for as long as it lasts, which is seven ticks at most.
  expect wrong_ticks(samples, band, 5250)
      .filter(tick => not band.switches.any(change => change.at <= tick < change.at + 7))
    == []
}

test "pausing, muting and putting the paper aside change neither the paper nor the saved file"
    with test_tabs, Audio = Listener {} {
  set_time_limit(4m)
  unbroken = started()
  play_through(unbroken, [51, 80])
  expected = samples_of(saved_medley(unbroken).body)

  // The run-up goes back over the first switch, and the second is made in silence.
  broken = open_tab("/", browser: "another")
  take_baton(broken)
  wait_ticks(51)
  broken.press("space")
  wait_ticks(3)
  for label in ["Pause", "Play on"] { broken.click(label) }
  wait_ticks(30)
  broken.click("Mute")
  wait_ticks(5)
  broken.press("space")
  wait_ticks(49)
  for label in ["Put the paper aside", "Bring the paper back"] { broken.click(label) }
  samples = samples_of(saved_medley(broken).body)
  expect text_of(broken, ".newspaper") == text_of(unbroken, ".newspaper")

  // Chromium adds up the instruments in no fixed order, which can change a sample's last bit.
  expect samples.size == expected.size
  expect every i, sample in samples { (sample - expected[i]).abs() <= 1.0 / 32768.0 }
}

test "a switch that was taken back leaves nothing in the paper or the saved file"
    with test_tabs, Audio = Listener {} {
  set_time_limit(4m)
  unbroken = started()
  play_through(unbroken, [54, 80])
  expected = samples_of(saved_medley(unbroken).body)

  broken = open_tab("/?occasion=courtesy&no=1", browser: "another")
  broken.click("Take the baton")
  press_at(broken, :courtesy, [("Turnipstan", 48)])
  play_to(broken, :courtesy, 60)
  for label in ["Pause", "Back two bars", "Play on"] { broken.click(label) }
  press_at(broken, :courtesy, [("Turnipstan", 54), ("Fjordinary", 80)])
  play_to_paper(broken, :courtesy)
  samples = samples_of(saved_medley(broken).body)
  expect text_of(broken, ".newspaper") == text_of(unbroken, ".newspaper")
  expect samples.size == expected.size
  expect every i, sample in samples { (sample - expected[i]).abs() <= 1.0 / 32768.0 }
}

test "a medley that's saved from the special edition sounds like the one from its stop's paper"
    with test_tabs, Audio = Listener {} {
  set_time_limit(4m)
  tab = open_tab("/?tour=1")
  keep(tab, scraping_through[..1])
  tab.click("Next: Trade Mission")
  play_ceremony(tab, :trade, scraping_through[1])
  expected = samples_of(saved_medley(tab).body)
  keep(tab, scraping_through)
  tab.click("Special edition")
  tab.reload()
  tab.click("Save the Trade Mission medley")
  expect becomes_true(2m, () => tab.downloads().size == 2)
  expect tab.is_enabled("Save the State Visit medley")
  file = tab.downloads()[1]
  samples = samples_of(file.body)
  expect file.name == "Nearly the anthem of Borschtia.wav" and samples.size == expected.size
  expect every i, sample in samples { (sample - expected[i]).abs() <= 1.0 / 32768.0 }
}
