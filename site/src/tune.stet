// Notes and tunes, and the two things that a switch does with them: comparing and splicing.

// A pitch counts steps of the major scale, so 0 is the keynote and 7 is the octave above it.
pub data Note { key start: Int, end: Int, pitch: Int } where 0 <= start < end

pub fn Note.length(self) -> Int { @end - @start }

pub type Tune { pub readonly notes: List<Note> }
  // Exactly one note sounds at every tick, from 0 to the tune's end.
  claim @notes.is_empty() or @notes[0].start == 0
  claim every i in 1..@notes.size { @notes[i].start == @notes[i - 1].end }
  claim every later in 0..@notes.size {
    every earlier in 0..later { @notes[earlier].end <= @notes[later].start }
  }

pub fn Tune.new() -> Tune { Tune { notes: [] } }

pub fn Tune.length(self) -> Int { @notes.last()?.end else 0 }

// Returns the tick at which the last note begins. The band holds that one as the final chord.
pub fn Tune.final_chord(self) -> Int { @notes.last()?.start else 0 }

pub fn Tune.add(edit self, pitch: Int, length: Int) {
  require length > 0

  start = @length()
  @notes.push(Note { start, end: start + length, pitch })
}

// Returns the position of the note that sounds at this tick.
pub fn Tune.index_at(self, tick: Int) -> Int? {
  claim (result is not none) == (0 <= tick < @length())
  claim if result is some(i) {
    0 <= i < @notes.size and @notes[i].start <= tick < @notes[i].end
  }

  if tick < 0 { return none }
  @notes.find_where(note => tick < note.end)
}

// Counts the notes in a row, going back from the one at `last`, that the other tune has too. Equal
// notes have the same pitch and the same length, and fall at the same moment.
pub fn Tune.matched(self, last: Int, other: Tune) -> Size {
  require 0 <= last < @notes.size
  claim result <= last + 1
  claim every i in (last + 1 - result)..=last { other.notes.has(@notes[i]) }
  claim result == last + 1 or not other.notes.has(@notes[last - result])

  var count = 0
  while count <= last and other.notes.has(@notes[last - count]) { count += 1 }
  count
}

// Returns this tune as far as the note at `last`, and the other one from there on. If the other is
// in the middle of a note just then, what's left of that note is played.
pub fn Tune.spliced(self, last: Int, other: Tune) -> Tune {
  require 0 <= last < @notes.size and other.length() == @length()
  spec seam = @notes[last].end
  claim result.length() == @length()
  claim if seam <= other.final_chord() { result.final_chord() == other.final_chord() }
  claim result.notes.size > last and every i in 0..=last { result.notes[i] == @notes[i] }
  claim every note in other.notes {
    if note.end > seam {
      result.notes.has(Note { ..note, start: max(note.start, seam) })
    }
  }

  at = @notes[last].end
  entry = other.index_at(at) else return self
  first = Note { ..other.notes[entry], start: at }
  Tune { notes: @notes[..last + 1] + [first] + other.notes[entry + 1..] }
}
