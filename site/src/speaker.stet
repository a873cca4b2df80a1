// Plays the band's sounds aloud, in step with the game. Without audio, the game is just silent.
import ./arrangement { Sound }
import ./audio { Audio }
import ./timetable { Timetable }

pub var is_muted = false
var schedule = Timetable(1.0, 0)

pub action start(seconds_per_tick: F64, first_tick: Int) {
  restart if running

  hush()
  @schedule = Timetable(seconds_per_tick, first_tick)
  _ = await Audio.wake()
}

// This is called at every frame, with how far the game has got.
pub fn follow(sounds: [Sound], position: F64) {
  if not @is_muted and Audio.clock() is some(now) {
    play_aloud(@schedule.book(sounds, position, now))
  } else {
    // Audio that has fallen asleep still has what was booked, and would play that late.
    hush()
    @schedule.let_pass(position)
  }
}

// Brings what's booked into line with a switch at the tick `from`.
pub fn revise(before: [Sound], after: [Sound], from: Int) {
  revision = @schedule.revise(before, after, from)
  for played in revision.dropped { Audio.call_off(played) }
  play_aloud(revision.added)
}

fn play_aloud(due: [(Sound, F64)]) {
  for (played, at) in due {
    Audio.play(played, at, at + F64(played.length) * @schedule.seconds_per_tick)
  }
}

// Silences the band. It comes back in at the next frame that can be heard.
pub fn hush() { @schedule.cut_off(Audio.hush()) }

pub fn toggle_mute() {
  @is_muted = not @is_muted
  hush()
}
