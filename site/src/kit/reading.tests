// Reads what the page shows.
import test_tabs { BrowserTab, css }
import ../occasion { Occasion }

pub fn text_of(tab: BrowserTab, selector: Str) -> Text { tab.texts(css(selector)).join("|") }

pub fn now_playing(tab: BrowserTab) -> Text { text_of(tab, ".lane[aria-current] strong") }

pub fn embarrassment(tab: BrowserTab) -> Text { text_of(tab, ".embarrassment strong") }

// Returns how the delegation looks, such as "solemn".
pub fn mood(tab: BrowserTab) -> Text {
  name = tab.name_of(css(".scene svg"))
  name.cut_text(" looks ").1 else panic("no mood in {name}")
}

pub fn buttons(tab: BrowserTab) -> Text { text_of(tab, ".controls button") }

// Reads from the map how far the music has got, in ticks. The count-in reads as 0.
pub fn position(tab: BrowserTab, occasion: Occasion) -> F64 {
  percent = tab.attribute(css(".now"), "x1")?.strip_suffix("%")?.to_float() else panic("no map")
  percent * F64(occasion.bars * 16) / 100.0
}

// The map rounds to a hundredth of a percent, and shows the count-in as 0.
pub fn tick_of(tab: BrowserTab, occasion: Occasion = :courtesy) -> Int {
  (position(tab, occasion) + 0.02).floor().to_int() else panic("not a tick")
}

// A single Courtesy Call is paused at this tick, in this country's tune, with this on the gauge.
pub fn expect_paused(tab: BrowserTab, tick: Int, land: Str, cost: Int) {
  expect buttons(tab) == "Play on|Back two bars|Start again"
  expect tick_of(tab) == tick and now_playing(tab) == land and embarrassment(tab) == "{cost}"
}

// Returns the medals that this part of the page shows.
pub fn medals_in(tab: BrowserTab, part: Str) -> Int {
  name = tab.name_of(css("{part} .medals"))
  name.strip_suffix(" of 3 medals")?.to_int() else panic("no medals in {name}")
}

pub fn paper_medals(tab: BrowserTab) -> Int { medals_in(tab, ".score") }

// Lists the medals in each of these rows, as in "3 0 2".
pub fn medals_by_row(tab: BrowserTab, rows: Str) -> Text {
  List
    .filled_by(tab.count(css(rows)), i => medals_in(tab, "{rows}:nth-child({i + 1})"))
    .map(won => "{won}")
    .join(" ")
}

// Opens Engagements, which pauses the band, and closes it again once it's been read.
fn read_engagements(tab: BrowserTab, reading: fn() -> Text) -> Text {
  tab.click("Engagements")
  shown = reading()
  tab.click("Close")
  shown
}

pub fn engagements_text(tab: BrowserTab, selector: Str) -> Text {
  read_engagements(tab, () => text_of(tab, selector))
}

// Lists the best medals for each occasion, from Engagements.
pub fn best_medals(tab: BrowserTab) -> Text {
  read_engagements(tab, () => medals_by_row(tab, ".diary button"))
}
