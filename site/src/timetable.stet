// The game keeps time by its frames, and sounds are booked ahead on the audio clock. This works out
// which sounds to book at each frame, and for when.
import ./arrangement { Sound }

// These are in seconds.
const lookahead = 0.3
const tolerated_drift = 0.06

// `origin` is the audio clock's time for tick 0, and `next_tick` is the first that isn't booked.
pub type Timetable { pub readonly seconds_per_tick: F64, next_tick: Int, origin: F64? = none }

pub fn Timetable.new(seconds_per_tick: F64, first_tick: Int) -> Timetable {
  Timetable { seconds_per_tick, next_tick: first_tick }
}

// Returns the sounds that have come due since the last call, each with its time.
pub fn Timetable.book(edit self, sounds: [Sound], position: F64, now: F64) -> List<(Sound, F64)> {
  // Each call carries on just where the last one stopped, so no sound is booked twice or skipped.
  claim @next_tick >= old @next_tick
  claim result.map(entry => entry.0)
    == sounds.filter(due => old @next_tick <= due.start < @next_tick)

  // When nothing has been booked yet, no brass note that's under way is left out.
  claim if old @origin is none {
    every due in sounds {
      is_brass = due.instrument is :cornet | :euphonium | :horn | :tuba | :groan
      if is_brass and due.start < old @next_tick and position < F64(due.start + due.length) {
        result.any(entry => entry.0 == due)
      }
    }
  }

  // And it never stops short of the lookahead.
  claim not (F64(@next_tick) < position + lookahead / @seconds_per_tick)

  // Both clocks jitter, and following that would make the band's rhythm uneven.
  measured = now - position * @seconds_per_tick
  origin = if @origin is some(kept) and (kept - measured).abs() < tolerated_drift {
    kept
  } else {
    measured
  }

  @origin = origin

  from = @next_tick
  while F64(@next_tick) < position + lookahead / @seconds_per_tick { @next_tick += 1 }
  sounds.filter(due => from <= due.start < @next_tick).map(due => (due, @time_of(due, origin)))
}

// What has to be called off, and what has to be booked in its place.
pub data Revision { dropped: List<Sound> = [], added: List<(Sound, F64)> = [] }

// A switch has changed the score from the tick `from` on. A sound that's in both versions is left
// alone, since it may be on its way to the ear already, and would then be heard twice.
pub fn Timetable.revise(self, before: [Sound], after: [Sound], from: Int) -> Revision {
  claim every played: Sound {
    is_booked = @origin is not none and from <= played.start < @next_tick
    result.dropped.has(played) == (is_booked and before.has(played) and not after.has(played))
      and result.added.any(entry => entry.0 == played)
        == (is_booked and after.has(played) and not before.has(played))
  }

  origin = @origin else return Revision {}
  booked = before.filter(due => from <= due.start < @next_tick)
  wanted = after.filter(due => from <= due.start < @next_tick)
  Revision {
    dropped: booked.filter(due => not wanted.has(due)),
    added: wanted.filter(due => not booked.has(due)).map(due => (due, @time_of(due, origin))),
  }
}

fn Timetable.time_of(self, due: Sound, origin: F64) -> F64 {
  origin + F64(due.start) * @seconds_per_tick
}
