// Plays the band's sounds aloud, in step with the game. Without audio, the game is just silent.
import ./arrangement { Sound, count_in }
import ./audio { Audio }
import ./timetable { Timetable }

pub var is_muted = false
var schedule = Timetable(1.0, 0)

pub action start(seconds_per_tick: F64, first_tick: Int) {
  restart if running

  hush()
  @schedule = Timetable(seconds_per_tick, first_tick)
  _ = await Audio.wake()
}

// This is called at every frame, with how far the game has got.
pub fn follow(sounds: [Sound], position: F64) {
  now = Audio.clock()

  // Sounds that can't be played are booked all the same, or they'd come in a heap later.
  due = @schedule.book(sounds, position, now else 0.0)
  if @is_muted or now is none { return }
  for (played, at) in due { Audio.play(played, at, @schedule.seconds_per_tick) }
}

// Calls off what's booked from this tick on, since a switch has changed it.
pub fn rebook_from(tick: Int) {
  Audio.call_off(tick)
  @schedule.reopen(tick)
}

pub fn hush() { Audio.call_off(count_in) }

pub fn toggle_mute() {
  @is_muted = not @is_muted
  hush()
}
