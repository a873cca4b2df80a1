// What the band plays as it's switched from tune to tune.
import ./embarrassment { Reaction, Verdict, reaction_to, verdict }
import ./meter { count_in, ticks_per_bar, ticks_per_beat }
import ./tune { Note, Tune }

// The band needs this long after one switch before it can take another. That also keeps a button
// that's pressed twice from switching twice.
pub const page_turn = ticks_per_beat

// The band changed to the tune in lane `to` at the tick `at`.
pub data Switch { key at: Int, to: Int, matched: Size } where at > 0

pub fn Switch.reaction(self) -> Reaction { reaction_to(@matched) }

// Returns the lane that these switches lead to, from the first.
pub fn lane_after(switches: [Switch]) -> Int { switches.last()?.to else 0 }

// A tune's position in `tunes` is called its lane. The medley is what the band has played so far,
// followed by what it will play if it's left alone.
pub type Performance {
  pub readonly tunes: List<Tune>,
  pub readonly medley: Tune,
  pub readonly switches: List<Switch>,
}
  // Switching never adds or drops a beat.
  claim every anthem in @tunes { anthem.length() == @medley.length() }
  claim every change in @switches { 0 <= change.to < @tunes.size }
  // If the tunes reach their final chord together, no switch moves it or breaks into it.
  claim if @tunes.size > 0 and end_together(@tunes) {
    @medley.final_chord() == @tunes[0].final_chord()
      and every change in @switches { change.at <= @medley.final_chord() }
  }
  // The band stays in each tune that it enters for more than a beat.
  claim every later in 0..@switches.size {
    every earlier in 0..later { @switches[earlier].at + page_turn < @switches[later].at }
  }
  // However the band came by its switches, it's as if it had made just those, without a break.
  claim unbroken(@tunes, @switches) == @medley

// Returns the medley that these switches give, or none if the band couldn't have made them so.
spec fn unbroken(tunes: [Tune], switches: [Switch]) -> Tune? {
  change = switches.last() else return tunes.first()
  earlier = switches[..switches.size - 1]
  medley = try unbroken(tunes, earlier)
  last = try medley.index_at(change.at - 1)
  other = try tunes.get(change.to)
  is_possible = change.at == medley.notes[last].end
    and change.at < medley.length() == other.length()
    and change.to != (earlier.last()?.to else 0)
    and every previous in earlier { previous.at + page_turn < change.at }
    and change.matched == medley.matched(last, other)
  if is_possible { medley.spliced(last, other) } else { none }
}

spec fn end_together(tunes: [Tune]) -> Bool {
  every anthem in tunes { anthem.final_chord() == tunes[0].final_chord() }
}

// The band always begins in the first lane, and the right anthem is always in the last.
pub fn Performance.new(tunes: List<Tune>) -> Performance {
  require tunes.size > 0 and tunes.all(anthem => anthem.length() == tunes[0].length())

  Performance { tunes, medley: tunes[0], switches: [] }
}

// Returns the lane that the band will finish in if there are no more switches.
pub fn Performance.lane(self) -> Int { lane_after(@switches) }

pub fn Performance.has_arrived(self) -> Bool { @lane() == @tunes.size - 1 }

pub fn Performance.embarrassment(self) -> Int {
  claim result == bill_for(@switches)

  embarrassment_of(@switches)
}

pub fn Performance.verdict(self) -> Verdict {
  spec is_right_anthem = (@switches.last()?.to else 0) == @tunes.size - 1
  claim result == verdict(is_right_anthem, bill_for(@switches))

  // Full marks are never kept from a smooth performance, and never given to any other.
  claim (result.medals == 3) == (is_right_anthem and @switches.all(change => change.matched >= 3))

  verdict(@has_arrived(), @embarrassment())
}

// This is README.md's table, kept apart from the one that the game reads.
spec fn price(matched: Size) -> Int {
  if matched == 0 { 70 } else if matched == 1 { 40 } else if matched == 2 { 15 } else { 0 }
}

pub spec fn bill_for(switches: [Switch]) -> Int { switches.sum(change => price(change.matched)) }

pub fn embarrassment_of(switches: [Switch]) -> Int {
  claim result == bill_for(switches)
  claim (result == 0) == switches.all(change => change.matched >= 3)

  switches.sum(change => change.reaction().embarrassment)
}

// The last note is the final chord, and by then it's too late.
pub fn Performance.can_switch(self, tick: Int) -> Bool {
  spec has_had_a_beat = every change in @switches { tick >= change.at + 4 }
  claim result == (0 <= tick < @medley.final_chord() and has_had_a_beat)

  sounding = @medley.index_at(tick) else return false
  if @switches.last() is some(latest) and tick - latest.at < page_turn { return false }
  @medley.notes[sounding].end < @medley.length()
}

// Orders a switch at this tick, if the band can take one. It finishes the note that it's on, which
// counts toward the match, and then goes on from the same place in the other tune.
pub fn Performance.switch_to(edit self, lane: Int, tick: Int) {
  require 0 <= lane < @tunes.size
  spec before = old self
  spec is_taken = before.can_switch(tick) and lane != before.lane()
  claim @tunes == before.tunes
  claim is_taken or identical(self, before)

  // A press that's allowed does switch, and pressing twice doesn't switch twice.
  claim if is_taken { @lane() == lane and not @can_switch(tick) }

  // Embarrassment is never worked off, and one press never costs more than one switch.
  claim before.embarrassment() <= @embarrassment() <= before.embarrassment() + 70

  // Nothing that has begun to sound is taken back.
  claim every note in before.medley.notes { note.start > tick or @medley.notes.has(note) }

  // The switch is judged by the notes that were heard, and the rest is the new tune, in time.
  claim if is_taken and before.medley.index_at(tick) is some(sounding) {
    seam = before.medley.notes[sounding].end
    count = before.medley.matched(sounding, @tunes[lane])
    @switches == before.switches + [Switch { at: seam, to: lane, matched: count }]
      and every note in @tunes[lane].notes {
        note.end <= seam or @medley.notes.has(Note { ..note, start: max(note.start, seam) })
      }
  }

  if lane == @lane() or not @can_switch(tick) { return }
  last = @medley.index_at(tick) else panic("a note is sounding whenever the band can switch")
  matched = @medley.matched(last, @tunes[lane])
  @switches.push(Switch { at: @medley.notes[last].end, to: lane, matched })
  @medley = @medley.spliced(last, @tunes[lane])
}

// Makes these switches again. A press anywhere in a note makes the same switch, so the last tick
// will do.
pub fn performed(tunes: List<Tune>, switches: [Switch]) -> Performance {
  claim result.tunes == tunes
  claim if unbroken(tunes, switches) is not none { result.switches == switches }

  var band = Performance(tunes)
  for done, change in switches {
    invariant if unbroken(tunes, switches[..done]) is not none { band.switches == switches[..done] }

    band.switch_to(change.to, change.at - 1)
  }

  band
}

// Goes back two bars from the tick `reached`, and returns the tick that the band is then at. Once
// the final chord has begun, it returns none.
pub fn Performance.go_back(edit self, reached: Int) -> Int? {
  spec before = old self
  claim result
    == if reached < before.medley.final_chord() { some(max(reached - 32, -16)) } else { none }
  claim @tunes == before.tunes
  claim if result is some(now) {
    @switches == before.switches.filter(change => change.at <= now)
  }

  // A result is never changed in the final chord, and going back never adds to the embarrassment.
  claim if reached >= before.medley.final_chord() { identical(self, before) }
  claim @embarrassment() <= before.embarrassment()

  if reached >= @medley.final_chord() { return none }
  tick = max(reached - 2 * ticks_per_bar, count_in)
  proof can_stop_at(@tunes, @switches, tick)
  self = performed(@tunes, @switches.filter(change => change.at <= tick))
  tick
}

// The switches up to any tick could have been made without the later ones.
proof fn can_stop_at(tunes: [Tune], switches: [Switch], tick: Int) {
  require unbroken(tunes, switches) is not none
  claim unbroken(tunes, switches.filter(change => change.at <= tick)) is not none

  latest = switches.last() else return
  if latest.at > tick { can_stop_at(tunes, switches[..switches.size - 1], tick) }
}

// A part of the medley that comes from one tune.
pub data Stretch { key start: Int, end: Int, lane: Int }

pub fn Performance.stretches(self) -> List<Stretch> {
  entries = [(0, 0)] + @switches.map(change => (change.at, change.to))
  List.filled_by(entries.size, i => {
    (start, lane) = entries[i]
    Stretch { start, end: @switches.get(i)?.at else @medley.length(), lane }
  })
}
