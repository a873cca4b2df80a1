// The browser's sound, behind a port so that a test can listen in its place.
import browser
import ./arrangement { Sound }
import ./synthesizer { Synthesizer }

pub port Audio {
  // A browser allows sound only after a click or a key press, so call this from one.
  wake() within 5s -> awake | unavailable

  // Returns the time of what's reaching the ear just now, or none while nothing can be played.
  clock() -> F64?

  // If it's too late for `at`, the sound starts as soon as it can, and still ends at `until`.
  play(played: Sound, at: F64, until: F64)

  // These silence one sound and all of them, whether they've begun or not. What has left the
  // browser can't be called back, so `hush` returns the time at which the silence reaches the ear.
  call_off(played: Sound)
  hush() -> F64
}

type Output { context: AudioContext, band: Synthesizer }
type Booking { played: Sound, at: F64, control: GainNode }

// No sound lasts for this many seconds.
const longest_ring = 4.0

var output: Output? = none
var bookings: List<Booking> = []

pub data BrowserAudio {}

pub BrowserAudio is Audio {
  fn wake(self) -> Audio.wake {
    if audio.output is none and window.supports("AudioContext") {
      made = AudioContext()
      audio.output = Output { context: made, band: Synthesizer(made) }
    }

    context = audio.output?.context else return :unavailable
    await context.resume() catch _ { return :unavailable }
    :awake
  }

  // Wireless headphones can be a good part of a beat behind. Not every browser can say by how much.
  fn clock(self) -> F64? {
    context = try audio.output?.context
    if context.state != :running { return none }
    delay = if context.supports("outputLatency") { min(context.output_latency, 0.2) } else { 0.0 }
    context.current_time - delay
  }

  fn play(self, played: Sound, at: F64, until: F64) {
    Output { context, band } = audio.output else return
    now = context.current_time
    control = band.play(played, max(at, now), until, missed: max(now - at, 0.0))
    audio.bookings.retain(booking => booking.at > now - longest_ring)
    audio.bookings.push(Booking { played, at, control })
  }

  fn call_off(self, played: Sound) {
    for booking in audio.bookings {
      if booking.played == played { fade_out(booking) }
    }
  }

  fn hush(self) -> F64 {
    for booking in audio.bookings { fade_out(booking) }
    audio.bookings.clear()
    audio.output?.context.current_time else 0.0
  }
}

// Cutting a sound dead would click, so it's faded quickly.
fn fade_out(booking: Booking) {
  now = @output?.context.current_time else return
  booking.control.gain.set_target_at_time(0, now, 0.01)
}
