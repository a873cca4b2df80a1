// Steps for page tests of a tour.
import json
import test_tabs { BrowserTab, css, wait }
import ./itinerary { Presses, toured }
import ./occasion { Occasion }
import ./playing { text_of }

// Reads from the map how far the music has got, in ticks. The count-in reads as 0.
pub fn position(tab: BrowserTab, occasion: Occasion) -> F64 {
  percent = tab.attribute(css(".now"), "x1")?.strip_suffix("%")?.to_float() else panic("no map")
  percent * F64(occasion.bars * 16) / 100.0
}

// Lets the band play on into this tick. Frames are few until it's near, which is much quicker.
pub fn play_to(tab: BrowserTab, occasion: Occasion, tick: Int) {
  for _ in 0..50 {
    left = (F64(tick) + 0.1 - position(tab, occasion)) * occasion.seconds_per_tick()
    if left <= 0.0 { return }
    tab.set_frame_rate(if left > 0.6 { 4 } else { 25 })
    seconds = if left > 0.6 { left - 0.3 } else { max(left, 0.04) }
    wait(Duration.from_float_seconds(seconds) else panic("not a time"))
  }

  panic("the band isn't playing")
}

pub fn press_at(tab: BrowserTab, occasion: Occasion, presses: Presses) {
  for (name, tick) in presses {
    play_to(tab, occasion, tick)
    tab.click("Ribbon of {name}")
  }
}

pub fn play_to_paper(tab: BrowserTab, occasion: Occasion) {
  play_to(tab, occasion, occasion.bars * 16 - 3)
  wait(1s)
  expect tab.count(css(".newspaper")) == 1
}

// Plays a stop from its briefing to its paper.
pub fn play_stop(tab: BrowserTab, occasion: Occasion, presses: Presses) {
  tab.click("Take the baton")
  press_at(tab, occasion, presses)
  play_to_paper(tab, occasion)
}

// Plays from the first briefing to the last of these stops' papers.
pub fn play_stops(tab: BrowserTab, stops: [Presses]) {
  for i, presses in stops {
    if i > 0 { tab.click("Next: {Occasion.all[i].title}") }
    play_stop(tab, Occasion.all[i], presses)
  }
}

// Puts Tour No. 1 in the browser at the last of these stops' papers, as another tab would have.
pub fn keep(tab: BrowserTab, stops: [Presses]) {
  tab.store(:unsent, "tour", "\{\"kept\":{json.encode(toured(stops))}\}")
}

// A page that's unloading can't call a fake, so this has the band fall silent first. audio.tests
// reloads without that.
pub fn reload_in_play(tab: BrowserTab) {
  tab.hide()
  tab.reload()
  tab.show()
}

pub fn buttons(tab: BrowserTab) -> Text { text_of(tab, ".controls button") }

// Lists the best medals for each occasion.
pub fn best_medals(tab: BrowserTab) -> Text {
  tab.click("Engagements")
  counts = [1, 2, 3, 4, 5, 6].map(row => tab.name_of(css(".diary button:nth-child({row}) .medals")))
  tab.click("Close")
  counts.map(name => name.replace(" of 3 medals", "")).join(" ")
}
