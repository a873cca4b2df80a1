// Plays the band's sounds aloud, in step with the game. Without audio, the game is just silent.
import ./arrangement { Sound }
import ./audio { Audio }
import ./timetable { Timetable }

pub var is_muted = false
var schedule = Timetable(1.0, 0)

pub action start(seconds_per_tick: F64, first_tick: Int) {
  restart if running

  hush()
  @schedule = Timetable(seconds_per_tick, first_tick)
  _ = await Audio.wake()
}

// This is called at every frame, with how far the game has got.
pub fn follow(sounds: [Sound], position: F64) {
  // Sounds that can't be played are booked all the same, or they'd come in a heap later.
  play_aloud(@schedule.book(sounds, position, Audio.clock() else 0.0))
}

// Brings what's booked into line with a switch at the tick `from`.
pub fn revise(before: [Sound], after: [Sound], from: Int) {
  revision = @schedule.revise(before, after, from)
  for played in revision.dropped { Audio.call_off(played) }
  play_aloud(revision.added)
}

fn play_aloud(due: [(Sound, F64)]) {
  if due.is_empty() or @is_muted or Audio.clock() is none { return }
  for (played, at) in due {
    Audio.play(played, at, at + F64(played.length) * @schedule.seconds_per_tick)
  }
}

pub fn hush() { Audio.hush() }

pub fn toggle_mute() {
  @is_muted = not @is_muted
  hush()
}
