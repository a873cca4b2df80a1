// A ceremony is a set of tunes that's known to have a smooth route through it.
import ./meter { ticks_per_bar, ticks_per_beat }
import ./performance { Performance, page_turn }
import ./tune { Note, Tune }

// A bridge on the smooth route. From its third note on, the band can slip into lane `to`. Unlike a
// Run, it isn't found by comparing the tunes, but comes from the plan and is checked here.
pub data RouteBridge { to: Int, notes: List<Note> } where notes.size >= 3

pub fn RouteBridge.opens(self) -> Int { @notes[2].start }

pub fn RouteBridge.closes(self) -> Int { @notes[@notes.size - 1].end }

// The band begins in the first lane, and the right anthem is in the last.
pub type Ceremony { pub readonly tunes: List<Tune>, pub readonly route: List<RouteBridge> }
  claim is_route(@tunes, @route)
  claim @tunes.all(anthem => ends_with_chord(anthem))
  // The player has at least a beat in which to make each switch.
  claim every bridge in @route { bridge.closes() - bridge.opens() >= 4 }

// Returns none unless the route is a smooth one through these tunes, and each ends with a chord.
pub fn Ceremony.of(tunes: List<Tune>, route: List<RouteBridge>) -> Ceremony? {
  if not tunes.all(anthem => ends_with_chord(anthem)) { return none }
  if is_route(tunes, route) { Ceremony { tunes, route } } else { none }
}

fn ends_with_chord(anthem: Tune) -> Bool { anthem.final_chord() == anthem.length() - ticks_per_bar }

pub fn Ceremony.goal(self) -> Int { @tunes.size - 1 }

pub fn Ceremony.length(self) -> Int { @tunes[0].length() }

pub fn Ceremony.final_chord(self) -> Int { @tunes[0].final_chord() }

// Whatever the player has done, the final chord is the last bar, and switching stops just there.
pub proof fn Ceremony.closes_at_the_last_bar(self, band: Performance, tick: Int) {
  require band.tunes == @tunes

  spec has_had_a_beat = every change in band.switches { tick >= change.at + 4 }
  claim band.medley.final_chord() == @final_chord() == @length() - 16
  claim band.can_switch(tick) == (0 <= tick < @final_chord() and has_had_a_beat)
}

pub fn Ceremony.played_perfectly(self) -> Performance {
  claim result.tunes == @tunes and result.verdict().medals == 3

  @played_at(@route.map(bridge => bridge.opens()))
}

// Follows the route by the same switches that a player makes, pressing at these ticks. Any tick
// will do while a bridge is open, however early or late the other presses were.
pub fn Ceremony.played_at(self, presses: [Int]) -> Performance {
  require presses.size == @route.size
  require every step, bridge in @route { bridge.opens() <= presses[step] < bridge.closes() }
  claim result.tunes == @tunes and result.lane() == @tunes.size - 1
  claim every change in result.switches { change.matched >= 3 }
  claim result.embarrassment() == 0

  var band = Performance(@tunes)
  for step, bridge in @route {
    invariant band.tunes == @tunes and band.lane() == lane_before(@route, step)
    invariant (band.switches.last()?.at else 0) <= tick_before(@route, step)
    invariant every change in band.switches { change.matched >= 3 }
    invariant every note in @tunes[band.lane()].notes {
      note.start < tick_before(@route, step) or band.medley.notes.has(note)
    }

    // The band has been in this lane since before the bridge's first note.
    prove every note in bridge.notes {
      @tunes[band.lane()].notes.has(note) and note.start >= tick_before(@route, step)
    }

    cross(edit band, bridge, presses[step])
  }

  band
}

// Switching on the third shared note, or on a later one, goes unnoticed.
fn cross(edit band: Performance, bridge: RouteBridge, tick: Int) {
  proved require 0 <= bridge.to < band.tunes.size and bridge.to != band.lane()
  proved require bridge.is_in(band.medley) and bridge.is_in(band.tunes[bridge.to])
  proved require bridge.opens() <= tick < bridge.closes() < band.medley.length()
  proved require bridge.notes[0].start - (band.switches.last()?.at else 0) >= page_turn
  claim band.tunes == old band.tunes
  claim band.switches.last() is some(made)
    and band.switches == old band.switches + [made]
    and made.to == bridge.to
    and made.at <= bridge.closes()
    and made.matched >= 3
  claim every note in band.tunes[bridge.to].notes {
    note.start < bridge.closes() or band.medley.notes.has(note)
  }

  spec shared = bridge.notes.find_where(note => tick < note.end) else 0
  spec last = band.medley.index_at(tick) else 0
  prove shared >= 2 and band.medley.notes[last] == bridge.notes[shared]
  prove last >= 1 and band.medley.notes[last - 1] == bridge.notes[shared - 1]
  prove last >= 2 and band.medley.notes[last - 2] == bridge.notes[shared - 2]
  prove band.can_switch(tick)

  // The tune changes as this note ends.
  prove band.medley.notes[last].end <= bridge.closes()
  band.switch_to(bridge.to, tick)
}

fn is_route(tunes: [Tune], route: [RouteBridge]) -> Bool {
  tunes.size >= 2
    and tunes.all(anthem => anthem.length() == tunes[0].length())
    and route.all(bridge => 0 <= bridge.to < tunes.size)
    and route.all(bridge => bridge.closes() - bridge.opens() >= ticks_per_beat)
    and lane_before(route, route.size) == tunes.size - 1
    and every step in 0..route.size { can_cross(tunes, route, step) }
}

fn can_cross(tunes: [Tune], route: [RouteBridge], step: Int) -> Bool {
  bridge = route[step]
  from = lane_before(route, step)
  from != bridge.to
    and bridge.is_in(tunes[from])
    and bridge.is_in(tunes[bridge.to])
    and bridge.notes.all(note => note.start - tick_before(route, step) >= page_turn)
    and bridge.closes() < tunes[0].length()
}

fn RouteBridge.is_in(self, anthem: Tune) -> Bool {
  @notes.all(note => anthem.notes.has(note))
    and every i in 1..@notes.size { @notes[i].start == @notes[i - 1].end }
}

// These two say which lane the band is in before a step of the route, and by when it got there.
fn lane_before(route: [RouteBridge], step: Int) -> Int {
  if step == 0 { 0 } else { route[step - 1].to }
}

fn tick_before(route: [RouteBridge], step: Int) -> Int {
  if step == 0 { 0 } else { route[step - 1].closes() }
}
