// Finds where tunes agree, from their notes alone, and aims the pointer by that.
//
// A run is any notes in a row that two tunes share. If it's long enough for a smooth switch, it's a
// bridge, which is open from its third note to its end. Two other types come before these are
// found: a PlannedRun has a place but no notes yet, and a RouteBridge is one of the bridges that a
// ceremony promises.
import ./embarrassment { smooth_run }
import ./meter { ticks_per_beat }
import ./performance { Performance, Switch, lane_after, page_turn }
import ./tune { Note, Tune }

// An unbroken run of notes that the lanes `from` and `to` have in common. `earlier` counts the
// notes that matched just before these, while the band was in some other lane, and `ready_at` is
// the first tick at which it can leave `from`.
pub data Run { from: Int, to: Int, notes: List<Note>, earlier: Size = 0, ready_at: Int = 0 }
  where notes.size > 0

pub fn Run.start(self) -> Int { @notes[0].start }

pub fn Run.end(self) -> Int { @notes[@notes.size - 1].end }

pub fn Run.matched(self) -> Int { @earlier + @notes.size }

// Returns the first tick at which a switch would go unnoticed, if the run is long enough for that.
pub fn Run.opens(self) -> Int? {
  third = try @notes.get(max(smooth_run - 1 - @earlier, 0))
  max(third.start, @ready_at)
}

pub fn Run.is_bridge(self) -> Bool { @opens() is not none }

pub fn Run.is_open(self, tick: Int) -> Bool { @opens() is some(opens) and opens <= tick < @end() }

// Returns the part of a run that comes after the switch which brought the band into `from`.
fn Run.after(self, entry: Switch) -> Run {
  require entry.at + page_turn < @end()

  notes = @notes.filter(note => note.start >= entry.at)
  Run { ..self, notes, earlier: @matched() - notes.size, ready_at: entry.at + page_turn }
}

// The final chord is left out, since there's no switching during it.
fn shared_runs(ours: Tune, theirs: Tune) -> List<List<Note>> {
  var runs = List<List<Note>>()
  for i, note in ours.notes {
    if note.end == ours.length() { break }
    match ours.matched(i, theirs) {
      0 => continue
      1 => runs.push([note])
      else => runs[runs.size - 1].push(note)
    }
  }

  runs
}

// Lists every bridge between two of these tunes, earliest first.
pub fn all_bridges(tunes: [Tune]) -> List<Run> {
  var found = List<Run>()
  for to in 0..tunes.size {
    for from in 0..to {
      for notes in shared_runs(tunes[from], tunes[to]) { found.push(Run { from, to, notes }) }
    }
  }

  found.filter(run => run.is_bridge()).sorted_by(run => run.end())
}

// Lists the runs of any length that the band's next switch could use, earliest first. A run with
// the lane that it has just left is skipped if it was under way then, or it would tempt the player
// straight back.
pub fn runs_ahead(band: Performance) -> List<Run> {
  var found = List<Run>()
  for to, other in band.tunes {
    if to == band.lane() { continue }
    for notes in shared_runs(band.medley, other) {
      found.push(Run { from: band.lane(), to, notes })
    }
  }

  if band.switches.last() is some(latest) {
    left = lane_after(band.switches[..band.switches.size - 1])
    found = found
      .filter(run => run.end() > latest.at + page_turn)
      .filter(run => run.to != left or run.start() >= latest.at)
      .map(run => run.after(latest))
  }

  found.sorted_by(run => run.end())
}

// Lists the notes that matched before each switch that the band made.
pub fn runs_taken(band: Performance) -> List<Run> {
  var found = List<Run>()
  for i, change in band.switches {
    if change.matched == 0 { continue }
    before = band.medley.notes.filter(note => note.end <= change.at)
    notes = before[before.size - change.matched..]
    run = Run { from: lane_after(band.switches[..i]), to: change.to, notes }
    found.push(if band.switches.get(i - 1) is some(entry) { run.after(entry) } else { run })
  }

  found
}

// The pointer stays this long after a bridge has gone, so that a late press at least goes to the
// tune that the player meant.
const linger = ticks_per_beat

// Returns the lane that the pointer swings to when it's left alone. That's the next one to offer a
// smooth switch, whether or not it leads anywhere, or failing that the right anthem. Once the band
// is in the right anthem the pointer is put away, so that a stray press can't spoil things.
pub fn suggested_lane(band: Performance, ahead: [Run], tick: Int) -> Int? {
  // While any bridge is on the line, the pointer is on one that is.
  claim if not band.has_arrived() and ahead.any(run => run.is_open(tick)) {
    ahead.any(run => run.is_open(tick) and result == run.to)
  }

  goal = band.tunes.size - 1
  if band.lane() == goal { return none }
  if ahead.first_where(run => run.is_open(tick)) is some(bridge) { return bridge.to }
  ahead.first_where(run => run.is_bridge() and tick < run.end() + linger)?.to else goal
}
