// What's heard when sound comes back, in the first ceremony.
import test_tabs { css, open_tab, wait }
import ./arrangement { Instrument }
import ./audio { Audio }
import ./playing { Listener, play_through, seconds_now, started, text_of, wait_ticks }

with test_tabs, Audio = Listener {}

const seconds_a_tick = 15.0 / 84.0
const frame = 0.05

// Lists each sound since the time `began`, when the band was at the tick `first`. That's its
// instrument, its height, and the nearest ticks to where it comes in and where it stops.
fn heard_since(began: F64, first: F64) -> List<(Instrument, Int, Int, Int)> {
  Audio.aloud
    .filter(one => one.at >= began)
    .map(one => {
      [from, until] = [one.at, one.until].map(time => {
        (first + (time - began - frame) / seconds_a_tick).round().to_int() else panic("not a tick")
      }) else panic("there are two")

      (one.played.instrument, one.played.height, from, until)
    })
    .sorted_by(one => (one.2, Int(one.0), one.1))
}

test "after a pause in the final chord, the brass holds the rest of it, and nothing is struck" {
  tab = started()
  for ticks in [54, 26] {
    wait_ticks(ticks)
    tab.press("space")
  }

  wait_ticks(41)
  tab.press("escape")
  wait(3s)
  resumed = seconds_now()
  tab.click("Play on")
  wait_ticks(14)
  expect heard_since(resumed, 113.0) == [
    (:cornet, 12, 113, 128),
    (:euphonium, 0, 113, 128),
    (:horn, -8, 113, 128),
    (:horn, -5, 113, 128),
    (:horn, 0, 113, 128),
    (:horn, 4, 113, 128),
    (:tuba, -24, 113, 128),
  ]
  wait_ticks(2)
  expect tab.name_of(css(".score .medals")) == "3 of 3 medals"
}

test "unmuting just before the final chord brings all of it, in a performance or a playback" {
  set_time_limit(2m)
  tab = started()
  if each(false, true) {
    play_through(tab, [])
    wait_ticks(15)
  }

  wait_ticks(100)
  tab.click("Mute")
  wait_ticks(11)
  unmuted = seconds_now()
  tab.click("Mute")
  wait_ticks(15)
  expect heard_since(unmuted, 111.5).filter(one => one.3 > 112) == [
    (:cornet, 12, 112, 128),
    (:euphonium, 0, 112, 128),
    (:tuba, -24, 112, 128),
    (:groan, -8, 112, 128),
    (:groan, -5, 112, 128),
    (:groan, 0, 112, 128),
    (:groan, 4, 112, 128),
    (:bass_drum, 0, 112, 113),
    (:cymbal, 0, 112, 113),
  ]
}

test "a run-up begins with the notes that are under way" {
  tab = started()
  wait_ticks(66)
  tab.press("escape")
  wait(3s)
  resumed = seconds_now()
  tab.click("Play on")
  wait_ticks(7)
  expect heard_since(resumed, 58.0).filter(one => one.0 is :cornet | :tuba and one.2 <= 64) == [
    (:cornet, 7, 58, 64),
    (:tuba, -17, 58, 60),
    (:cornet, 7, 64, 68),
    (:tuba, -24, 64, 68),
  ]
}
