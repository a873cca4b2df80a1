// The game keeps time by its frames, and sounds are booked ahead on the audio clock. This works out
// which sounds to book at each frame, and for when.
import ./arrangement { Sound }

// These are in seconds.
const lookahead = 0.3
const tolerated_drift = 0.06

// `origin` is the audio clock's time for tick 0, and `next_tick` is the first that has neither been
// booked nor gone by. The band is silent until the first booking, and from a cut-off to the next.
pub type Timetable {
  pub readonly seconds_per_tick: F64,
  next_tick: Int,
  origin: F64? = none,
  is_silent: Bool = true,
}

pub fn Timetable.new(seconds_per_tick: F64, first_tick: Int) -> Timetable {
  Timetable { seconds_per_tick, next_tick: first_tick }
}

// Returns the sounds that have come due since the last call, each with its time. After a silence,
// that includes the brass notes that are under way, whose times have passed.
pub fn Timetable.book(edit self, sounds: [Sound], position: F64, now: F64) -> List<(Sound, F64)> {
  // Each call carries on just where the last one stopped, so no sound is booked twice or skipped.
  // Of the earlier sounds it books just the brass that's under way, and only to end a silence.
  claim @next_tick >= old @next_tick and not @is_silent
  claim result.map(entry => entry.0) == sounds.filter(due => {
    is_brass = due.instrument is :cornet | :euphonium | :horn | :tuba | :groan
    if due.start < old @next_tick {
      old @is_silent and is_brass and position < F64(due.start + due.length)
    } else {
      due.start < @next_tick
    }
  })

  // And it never stops short of the lookahead.
  claim not (F64(@next_tick) < position + lookahead / @seconds_per_tick)

  // Both clocks jitter, and following that would make the band's rhythm uneven.
  measured = now - position * @seconds_per_tick
  origin = if @origin is some(kept) and (kept - measured).abs() < tolerated_drift {
    kept
  } else {
    measured
  }

  @origin = origin

  (from, was_silent) = (@next_tick, @is_silent)
  @is_silent = false
  while F64(@next_tick) < position + lookahead / @seconds_per_tick { @next_tick += 1 }
  sounds
    .filter(
      due => due.start < @next_tick
        and (from <= due.start or (was_silent and is_held(due, position)))
    )
    .map(due => (due, @time_of(due.start, origin)))
}

fn is_held(due: Sound, position: F64) -> Bool {
  due.instrument.is_brass() and position < F64(due.start + due.length)
}

// The band is silent from the time `at`, so what was to begin from then on has to be booked again.
pub fn Timetable.cut_off(edit self, at: F64) {
  claim @is_silent and @next_tick <= old @next_tick

  // A tick that was heard stays booked, and every other is given back.
  claim match old @origin {
    some(origin) if not old @is_silent => not (@time_of(@next_tick - 1, origin) >= at)
      and every tick in @next_tick..old @next_tick { @time_of(tick, origin) >= at }
    else => @next_tick == old @next_tick
  }

  if @is_silent { return }
  @is_silent = true
  origin = @origin else return
  while @time_of(@next_tick - 1, origin) >= at { @next_tick -= 1 }
}

// Lets the ticks before this position go by unheard, or their sounds would come in a heap later.
pub fn Timetable.let_pass(edit self, position: F64) {
  claim @next_tick >= old @next_tick and not (F64(@next_tick) < position)
  claim every tick in old @next_tick..@next_tick { F64(tick) < position }

  while F64(@next_tick) < position { @next_tick += 1 }
}

// What has to be called off, and what has to be booked in its place.
pub data Revision { dropped: List<Sound> = [], added: List<(Sound, F64)> = [] }

// A switch has changed the score from the tick `from` on. A sound that's in both versions is left
// alone, since it may be on its way to the ear already, and would then be heard twice.
pub fn Timetable.revise(self, before: [Sound], after: [Sound], from: Int) -> Revision {
  claim every played: Sound {
    is_booked = not @is_silent and @origin is not none and from <= played.start < @next_tick
    result.dropped.has(played) == (is_booked and before.has(played) and not after.has(played))
      and result.added.any(entry => entry.0 == played)
        == (is_booked and after.has(played) and not before.has(played))
  }

  if @is_silent { return Revision {} }
  origin = @origin else return Revision {}
  booked = before.filter(due => from <= due.start < @next_tick)
  wanted = after.filter(due => from <= due.start < @next_tick)
  Revision {
    dropped: booked.filter(due => not wanted.has(due)),
    added: wanted.filter(due => not booked.has(due)).map(due => (due, @time_of(due.start, origin))),
  }
}

fn Timetable.time_of(self, tick: Int, origin: F64) -> F64 { origin + F64(tick) * @seconds_per_tick }
