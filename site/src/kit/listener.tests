// Listens to the band in place of the browser's audio.
import ../arrangement { Sound }
import ../audio { Audio }

// Returns the time in seconds, on the simulated clock that also brings the page its frames.
pub fn seconds_now() -> F64 { F64(Clock.now().ms() % 86_400_000) / 1000.0 }

// A sound as it reaches the ear, from `at` until it ends or is silenced.
pub data Sounding { played: Sound, at: F64, until: F64 }

// `heard` has the sounds that have been played and not called off, and `earlier` has those from
// before the band was last hushed. `aloud` has all that has ever sounded, and all that's booked.
// `delay` is how many seconds a sound takes to get from the browser to the ear.
pub data Listener {
  delay: F64 = 0.0,
  is_asleep: Bool = false,
  heard: List<Sound> = [],
  earlier: List<Sound> = [],
  aloud: List<Sounding> = [],
}

pub Listener is Audio {
  fn wake(self) -> Audio.wake { :awake }

  fn clock(self) -> F64? {
    if @is_asleep { none } else { seconds_now() }
  }

  // As in a browser, nothing can change what's already on its way to the ear.
  fn play(edit self, played: Sound, at: F64, until: F64) {
    start = max(at, seconds_now() + @delay)
    @heard.push(played)
    @aloud.push(Sounding { played, at: start, until: max(start, until) })
  }

  fn call_off(edit self, played: Sound) {
    @heard.retain(other => other != played)
    @silence(other => other == played)
  }

  fn hush(edit self) -> F64 {
    @earlier = @heard
    @heard.clear()
    @silence(_ => true)
    seconds_now() + @delay
  }
}

fn Listener.silence(edit self, is_meant: fn(Sound) -> Bool) {
  now = seconds_now() + @delay
  @aloud.retain(one => one.at < now or not is_meant(one.played))
  for edit one in @aloud {
    if is_meant(one.played) { one.until = min(one.until, now) }
  }
}
