// What's heard when sound comes back, in the first ceremony.
import random
import test_tabs { becomes_true, open_tab, wait }
import ./arrangement { Instrument, Sound, arrange }
import ./audio { Audio }
import ./kit/listener { Listener, seconds_now }
import ./kit/playing {
  frames_a_second, play_through, seconds_a_frame, seconds_a_tick, started, wait_ticks,
}
import ./kit/reading { embarrassment, paper_medals }
import ./performance { Performance }
import ./programme { Programme }

with test_tabs, Audio = Listener {}

// Lists each sound since the time `began`, a frame before the band reached the tick `first`. That's
// its instrument, its height, and the nearest ticks to where it comes in and where it stops.
fn heard_since(began: F64, first: F64) -> List<(Instrument, Int, Int, Int)> {
  Audio.aloud
    .filter(one => one.at >= began)
    .map(one => {
      [from, until] = [one.at, one.until].map(time => {
        (first + (time - began - seconds_a_frame) / seconds_a_tick).round().to_int()
          else panic("not a tick")
      }) else panic("there are two")

      (one.played.instrument, one.played.height, from, until)
    })
    .sorted_by(one => (one.2, Int(one.0), one.1))
}

test "after a pause in the final chord, the brass holds the rest of it, and nothing is struck" {
  tab = started()
  for ticks in [54, 26] {
    wait_ticks(ticks)
    tab.press("space")
  }

  wait_ticks(41)
  tab.press("escape")
  wait(3s)
  resumed = seconds_now()
  tab.click("Play on")
  wait_ticks(14)
  expect heard_since(resumed, 113.0) == [
    (:cornet, 12, 113, 128),
    (:euphonium, 0, 113, 128),
    (:horn, -8, 113, 128),
    (:horn, -5, 113, 128),
    (:horn, 0, 113, 128),
    (:horn, 4, 113, 128),
    (:tuba, -24, 113, 128),
  ]
  wait_ticks(2)
  expect paper_medals(tab) == 3
}

test "unmuting just before the final chord brings all of it, in a performance or a playback" {
  set_time_limit(2m)
  tab = started()
  if each(false, true) {
    play_through(tab, [])
    wait_ticks(15)
  }

  wait_ticks(100)
  tab.click("Mute")
  wait_ticks(11)
  unmuted = seconds_now()
  tab.click("Mute")
  wait_ticks(15)
  expect heard_since(unmuted, 112.0).filter(one => one.3 > 112) == [
    (:cornet, 12, 112, 128),
    (:euphonium, 0, 112, 128),
    (:tuba, -24, 112, 128),
    (:groan, -8, 112, 128),
    (:groan, -5, 112, 128),
    (:groan, 0, 112, 128),
    (:groan, 4, 112, 128),
    (:bass_drum, 0, 112, 113),
    (:cymbal, 0, 112, 113),
  ]
}

test "a run-up begins with the notes that are under way" {
  tab = started()
  wait_ticks(66)
  tab.press("escape")
  wait(3s)
  resumed = seconds_now()
  tab.click("Play on")
  wait_ticks(7)
  expect heard_since(resumed, 58.0).filter(one => one.0 is :cornet | :tuba and one.2 <= 64) == [
    (:cornet, 7, 58, 64),
    (:tuba, -17, 58, 60),
    (:cornet, 7, 64, 68),
    (:tuba, -24, 64, 68),
  ]
}

// A hidden tab has no frames, so the playback waits, while the chord that was booked runs out.
test "a playback that was hidden in the final chord comes back with the rest of it" {
  set_time_limit(2m)
  tab = started()
  play_through(tab, [])
  wait_ticks(15 + 116)
  tab.hide()
  wait(5s)
  shown = seconds_now()
  tab.show()
  wait_ticks(2)
  held = Audio.aloud.filter(one => one.at >= shown)
  expect held.map(one => one.played.instrument)
    == [:cornet, :euphonium, :groan, :groan, :groan, :groan, :tuba]
  expect held.all(one => one.at <= shown + seconds_a_frame and one.until == held[0].until)

  // The chord lasts for just as long as the playback does.
  expect becomes_true(3s, () => tab.is_visible("Hear the medley"))
  expect (seconds_now() - held[0].until).abs() <= 2.0 * seconds_a_frame
}

// The drum of tick 16 has left the browser by tick 15, and hasn't yet been heard.
test "a double click on Mute doesn't strike a drum twice, even in wireless headphones" {
  Audio.delay = 0.2
  tab = started()
  wait(15s * 14 / 84 + 50ms)
  tab.click("Mute")
  wait(60ms)
  tab.click("Mute")
  wait_ticks(4)
  expect Audio.aloud.count(one => one.played == Sound(:bass_drum, 16)) == 1
  expect Audio.heard.has(Sound(:cornet, 16, 4, 5))
}

// Sound is on from the time `opens` until `closes`. Only a pause moves `origin`, the time of
// tick 0. That's known to within a frame, since the listener's clock can be a frame behind the
// page's.
type Spell { origin: F64, opens: F64, closes: F64 }

fn Spell.time_of(self, tick: Int) -> F64 { @origin + F64(tick) * seconds_a_tick }

// Compares all that was heard with the score of an unbroken performance.
fn expect_unbroken(score: [Sound], spells: [Spell], delay: F64) {
  var unexplained = Audio.aloud.filter(one => one.at < one.until)
  var struck = List<(F64, Sound)>()
  for spell in spells {
    (opens, closes) = (spell.opens + delay, spell.closes + delay)
    for due in score {
      (start, end) = (spell.time_of(due.start), spell.time_of(due.start + due.length))
      is_held = due.instrument is :cornet | :euphonium | :horn | :tuba | :groan
      found = Audio.aloud.filter(one => one.played == due and opens <= one.at <= closes)
      expect found.size <= 1

      // The page acts at its next frame, or at the second after a pause.
      latest = max(start + seconds_a_frame, opens + 2.0 * seconds_a_frame) + 0.001
      one = found.first() else {
        is_excused = if is_held {
          end - seconds_a_frame <= latest
        } else {
          start < spell.opens - 0.001 or struck.has((spell.origin, due))
        }

        expect is_excused or closes - seconds_a_frame <= latest
        continue
      }

      unexplained.retain(other => other != one)
      expect start - seconds_a_frame <= one.at <= latest
      if is_held {
        expect min(end, closes) - seconds_a_frame - 0.001 <= one.until
        expect one.until <= max(min(end + seconds_a_frame, closes), one.at) + 0.001
      } else {
        expect start > spell.opens - 3.0 * seconds_a_frame and not struck.has((spell.origin, due))
        struck.push((spell.origin, due))
      }
    }
  }

  expect unexplained == []
}

test "the player hears an unbroken performance whenever sound is on, and nothing otherwise" {
  set_time_limit(2m)
  seed = each(1..=6)
  var rng = random.new(seed)
  Audio.delay = if seed % 2 == 0 { 0.2 } else { 0.0 }
  made = Programme(:courtesy, rng.between(1, 999))
  var band = Performance(made.ceremony.tunes)
  tab = open_tab("/?occasion=courtesy&no={made.number}")
  tab.set_frame_rate(frames_a_second)
  var origin = seconds_now() + 16.0 * seconds_a_tick, opens = seconds_now()
  tab.click("Take the baton")
  var spells = List<Spell>()
  var is_muted = false, is_paused = false, paused_at = -16
  while is_paused or seconds_now() < origin + 120.0 * seconds_a_tick {
    // Half of the steps come as quickly as a double click.
    wait(1ms * rng.between(60, if rng.chance(0.5) { 180 } else { 900 }))
    was_on = not (is_muted or is_paused or Audio.is_asleep)
    now = seconds_now()
    place = (now - origin) / seconds_a_tick
    tick = place.floor().to_int() else panic("not a tick")

    // Early in a tick, the page may still be showing the one before.
    is_sure = place - F64(tick) > 2.0 * seconds_a_frame / seconds_a_tick
    match rng.below(8) {
      0..=2 if is_muted or rng.chance(0.6) => {
        tab.click("Mute")
        is_muted = not is_muted
      }
      3..=4 if Audio.is_asleep or rng.chance(0.2) => {
        Audio.is_asleep = not Audio.is_asleep
        if Audio.is_asleep { wait(50ms) }
      }
      5..=7 if is_paused => {
        tab.click("Play on")
        origin = now - F64(max(paused_at - 8, -16)) * seconds_a_tick
        is_paused = false
      }
      5 if is_sure and rng.chance(0.5) => {
        tab.click("Pause")
        paused_at = max(paused_at, tick)
        is_paused = true
      }

      // A tap at the very end of a note is timing.tests' business.
      6..=7
          if is_sure
            and tick >= paused_at
            and band.medley.index_at(tick) == band.medley.index_at(tick + 2) => {
        lane = rng.below(3)
        tab.click("Ribbon of {made.countries[lane].name}")
        band.switch_to(lane, tick)
      }
      else => continue
    }

    is_on = not (is_muted or is_paused or Audio.is_asleep)
    if was_on and not is_on { spells.push(Spell { origin, opens, closes: seconds_now() }) }
    if is_on and not was_on { opens = now }
  }

  if not (is_muted or Audio.is_asleep) {
    tab.click("Mute")
    spells.push(Spell { origin, opens, closes: seconds_now() })
  }

  expect spells.size > 3
  expect_unbroken(arrange(band, made.chords), spells, Audio.delay)
  expect embarrassment(tab) == "{band.embarrassment()}"
}
