import ./kit/samples { Sketch, beats, fitted, pitch_by_tick }

fn three_tunes() -> List<Tune> {
  [
    beats([0, 1, 2, 3, 3, 0, 0, 0, 5, 6, 0, 7]),
    beats([9, 1, 2, 3, 3, 9, 9, 4, 1, 2, 1, 7]),
    beats([8, 8, 8, 8, 8, 8, 8, 4, 5, 6, 2, 7]),
  ]
}

fn outline(runs: [Run]) -> List<(Int, Int, Int)> {
  runs.map(run => (run.to, run.start(), run.end()))
}

test "a bridge takes three notes, and opens on the third" {
  expect outline(all_bridges(three_tunes())) == [(1, 4, 20)]
  expect all_bridges(three_tunes())[0].opens() == 12
}

test "the final chord doesn't make a bridge" {
  expect all_bridges([beats([0, 1, 2, 7]), beats([9, 1, 2, 7])]).is_empty()
}

test "the runs ahead include short ones, but not those that end while the page is being turned" {
  var band = Performance(three_tunes())
  expect outline(runs_ahead(band)) == [(1, 4, 20), (2, 32, 40)]
  band.switch_to(1, 12)
  expect outline(runs_ahead(band)) == [(2, 28, 32)]
}

test "the pointer lingers for a beat, then falls back on the right anthem, and then goes" {
  var band = Performance(three_tunes())
  expect [0, 23, 24].map(tick => suggested_lane(band, runs_ahead(band), tick) else -1) == [1, 1, 2]
  band.switch_to(2, 24)
  expect suggested_lane(band, runs_ahead(band), 32) is none
}

test "the pointer doesn't swing back over the bridge that was just crossed" {
  var band = Performance(three_tunes())
  band.switch_to(1, 4)
  expect suggested_lane(band, runs_ahead(band), 12) == 2
}

test "a playback marks the notes that matched before each switch" {
  var band = Performance(three_tunes())
  for (lane, tick) in [(1, 12), (2, 28), (1, 40)] { band.switch_to(lane, tick) }
  expect outline(runs_taken(band)) == [(1, 4, 16), (2, 28, 32)]
  expect runs_taken(band).map(run => run.from) == [0, 1]
}

type SampleLane = Int where 0 <= it <= 2
type SampleTick = Int where 0 <= it < 24
type SampleGame { a: Sketch, b: Sketch, c: Sketch, presses: List<(SampleTick, SampleLane)> }

// Lists the band as it is at first, and after each press.
fn SampleGame.stages(self) -> List<Performance> {
  var band = Performance([fitted(@a), fitted(@b), fitted(@c)])
  var stages: List<Performance> = [band]
  for (tick, lane) in @presses.sorted() {
    band.switch_to(lane, tick)
    stages.push(band)
  }

  stages
}

fn sounds_in(note: Note, anthem: Tune) -> Bool {
  pitch_by_tick(anthem)[note.start..note.end].all(pitch => pitch == note.pitch)
}

test "a marked note is on both of its ribbons, and no two marks have the same place" (
  game: SampleGame,
) {
  for band in game.stages() {
    for runs in [runs_ahead(band), runs_taken(band)] {
      for run in runs {
        expect run.notes.all(note => sounds_in(note, band.tunes[run.from]))
        expect run.notes.all(note => band.tunes[run.to].notes.has(note))
      }

      // The ribbons tell their marks apart by this key.
      expect Set.of(runs.map(run => (run.to, run.start()))).size == runs.size
    }
  }
}

fn is_smooth_switch(band: Performance, lane: Int, tick: Int) -> Bool {
  var crossed = copy band
  crossed.switch_to(lane, tick)
  crossed.switches.size > band.switches.size and crossed.embarrassment() == band.embarrassment()
}

// Whether this is the lane that the band last left, and every note since has been that lane's too.
fn leads_straight_back(band: Performance, lane: Int, tick: Int) -> Bool {
  latest = band.switches.last() else return false
  since = band.medley.notes.filter(note => note.end >= latest.at and note.start <= tick)
  lane == (band.switches.get(band.switches.size - 2)?.to else 0)
    and since.all(note => band.tunes[lane].notes.has(note))
}

test "a bridge is on the line just when a switch is smooth, unless it would lead straight back" (
  game: SampleGame,
) {
  for band in game.stages() {
    ahead = runs_ahead(band)
    for lane in 0..3 {
      for tick in 0..24 {
        expect ahead.any(run => run.to == lane and run.is_open(tick))
          == (is_smooth_switch(band, lane, tick) and not leads_straight_back(band, lane, tick))
      }
    }
  }
}
