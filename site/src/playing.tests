// Steps for page tests. Most of them play the first ceremony, in which the final chord lasts from
// tick 112 to 128, and these notes are shared:
//
//   Flamingola and Turnipstan: at 48, 51, 52 and 56, until 64
//   Turnipstan and Fjordinary: at 72, 74, 76, 80 and 86, until 88
import test_tabs { BrowserTab, css, open_tab, wait }
import ./arrangement { Sound, count_in }
import ./audio { Audio }

// Returns the time in seconds, on the simulated clock that also brings the page its frames.
pub fn seconds_now() -> F64 { F64(Clock.now().ms() % 86_400_000) / 1000.0 }

// A sound as it reaches the ear, from `at` until it ends or is silenced.
pub data Sounding { played: Sound, at: F64, until: F64 }

// `heard` has the sounds that have been played and not called off, and `earlier` has those from
// before the band was last hushed. `aloud` has all that has ever sounded, and all that's booked.
pub data Listener { heard: List<Sound> = [], earlier: List<Sound> = [], aloud: List<Sounding> = [] }

pub Listener is Audio {
  fn wake(self) -> Audio.wake { :awake }

  fn clock(self) -> F64? { seconds_now() }

  // As in a browser, a sound can't start before it's booked.
  fn play(edit self, played: Sound, at: F64, seconds_per_tick: F64) {
    start = max(at, seconds_now())
    @heard.push(played)
    @aloud.push(Sounding { played, at: start, until: start + F64(played.length) * seconds_per_tick })
  }

  fn call_off(edit self, from_tick: Int) {
    if from_tick == count_in { @earlier = @heard }
    @heard.retain(played => played.start < from_tick)
    now = seconds_now()
    @aloud.retain(one => one.played.start < from_tick or one.at < now)
    for edit one in @aloud {
      if one.played.start >= from_tick { one.until = min(one.until, now) }
    }
  }
}

pub fn wait_ticks(ticks: Int, tempo: Int = 84) { wait(15s * ticks / tempo) }

// Starts the ceremony that's showing, and waits until the middle of tick 0.
pub fn take_baton(tab: BrowserTab, tempo: Int = 84) {
  tab.set_frame_rate(20)
  tab.click("Take the baton")
  wait(15s * 33 / (2 * tempo) + 75ms)
}

pub fn started() -> BrowserTab {
  tab = open_tab("/")
  take_baton(tab)
  tab
}

// Presses Space at each of these ticks of the first ceremony, and waits for it to end.
pub fn play_through(tab: BrowserTab, presses: [Int]) {
  var now = 0
  for tick in presses {
    wait_ticks(tick - now)
    tab.press("space")
    now = tick
  }

  wait_ticks(129 - now)
}

pub fn text_of(tab: BrowserTab, selector: Str) -> Text { tab.texts(css(selector)).join("|") }

pub fn now_playing(tab: BrowserTab) -> Text { text_of(tab, ".lane[aria-current] strong") }

pub fn embarrassment(tab: BrowserTab) -> Text { text_of(tab, ".embarrassment strong") }
