// Steps that play a ceremony on the page, alone or on a tour. There are two ways to get to a tick.
//
// By the map, `play_to` and the steps that use it watch the page until it's there. That's quick,
// and isn't thrown by a pause, a run-up or a reload, so choose it for a new test if you can.
//
// By the clock, `wait_ticks` and the steps that use it let a known time pass at a steady frame
// rate. Choose that to test what's heard and when, or to hold the page to a time that it hasn't
// given you itself. Don't go on by the clock after `play_to`, which changes the frame rate.
//
// Most tests play the first ceremony, Courtesy Call No. 1. Its final chord lasts from tick 112 to
// 128, and these notes are shared:
//
//   Flamingola and Turnipstan: at 48, 51, 52 and 56, until 64
//   Turnipstan and Fjordinary: at 72, 74, 76, 80 and 86, until 88
import json
import test_tabs { BrowserTab, css, open_tab, wait }
import ../occasion { Occasion }
import ./itinerary { Presses, toured }
import ./reading { position }

// Opens the first ceremony and takes the baton, to go on by the map.
pub fn at_count_in() -> BrowserTab {
  tab = open_tab("/?occasion=courtesy&no=1")
  tab.click("Take the baton")
  tab
}

// Lets the band play on into this tick. Frames are few until it's near, which is much quicker.
pub fn play_to(tab: BrowserTab, occasion: Occasion, tick: Int) {
  for _ in 0..50 {
    left = (F64(tick) + 0.1 - position(tab, occasion)) * occasion.seconds_per_tick()
    if left <= 0.0 { return }
    tab.set_frame_rate(if left > 0.6 { 4 } else { 25 })
    seconds = if left > 0.6 { left - 0.3 } else { max(left, 0.04) }
    wait(Duration.from_float_seconds(seconds) else panic("not a time"))
  }

  panic("the band isn't playing")
}

pub fn press_at(tab: BrowserTab, occasion: Occasion, presses: Presses) {
  for (name, tick) in presses {
    play_to(tab, occasion, tick)
    tab.click("Ribbon of {name}")
  }
}

pub fn play_to_paper(tab: BrowserTab, occasion: Occasion) {
  play_to(tab, occasion, occasion.bars * 16 - 3)
  wait(1s)
  expect tab.count(css(".newspaper")) == 1
}

// Plays a ceremony from its briefing to its paper.
pub fn play_ceremony(tab: BrowserTab, occasion: Occasion, presses: Presses) {
  tab.click("Take the baton")
  press_at(tab, occasion, presses)
  play_to_paper(tab, occasion)
}

// Plays a tour from its first briefing to the last of these stops' papers.
pub fn play_stops(tab: BrowserTab, stops: [Presses]) {
  for i, presses in stops {
    if i > 0 { tab.click("Next: {Occasion.all[i].title}") }
    play_ceremony(tab, Occasion.all[i], presses)
  }
}

// Opens Engagements, and clicks something in it.
pub fn choose(tab: BrowserTab, target: Str) {
  tab.click("Engagements")
  tab.click(target)
}

// Puts Tour No. 1 in the browser at the last of these stops' papers, as another tab would have.
pub fn keep(tab: BrowserTab, stops: [Presses]) {
  tab.store(:unsent, "tour", "\{\"kept\":{json.encode(toured(stops))}\}")
}

// A page that's unloading can't call a fake, so this has the band fall silent first. audio.tests
// reloads without that.
pub fn reload_in_play(tab: BrowserTab) {
  tab.hide()
  tab.reload()
  tab.show()
}

// This is the frame rate of a test that goes by the clock.
pub const frames_a_second = 20
pub const seconds_a_frame = 1.0 / F64(frames_a_second)

// These are the first ceremony's.
const first_tempo = 84
pub const seconds_a_tick = 15.0 / F64(first_tempo)

pub fn wait_ticks(ticks: Int, tempo: Int = first_tempo) { wait(15s * ticks / tempo) }

// Starts the ceremony that's showing, and waits until the middle of tick 0.
pub fn take_baton(tab: BrowserTab, tempo: Int = first_tempo) {
  tab.set_frame_rate(frames_a_second)
  tab.click("Take the baton")
  wait(15s * 33 / (2 * tempo) + 75ms)
}

// Opens the first ceremony and takes the baton, to go on by the clock from tick 0.
pub fn started() -> BrowserTab {
  tab = open_tab("/")
  take_baton(tab)
  tab
}

// Presses Space at each of these ticks of the first ceremony, and waits for it to end.
pub fn play_through(tab: BrowserTab, presses: [Int]) {
  var now = 0
  for tick in presses {
    wait_ticks(tick - now)
    tab.press("space")
    now = tick
  }

  wait_ticks(129 - now)
}
