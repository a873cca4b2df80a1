// Tunes for the tests of the rules.
import ../tune { Tune }

// There are few pitches and lengths, so that generated tunes often agree.
pub type SamplePitch = Int where 0 <= it <= 1
pub type SampleLength = Int where 1 <= it <= 3
pub type Sketch = List<(SamplePitch, SampleLength)>

// Makes a tune from the pitch and the length of each note.
pub fn tune_of(notes: [(Int, Int)]) -> Tune {
  var made = Tune()
  for (pitch, length) in notes { made.add(pitch, length) }
  made
}

// Makes a tune whose notes each last a beat.
pub fn beats(pitches: [Int]) -> Tune { tune_of(pitches.map(pitch => (pitch, 4))) }

// The same, but the last note is held for a bar, as a ceremony's final chord is.
pub fn anthem(pitches: [Int]) -> Tune {
  var made = beats(pitches[..pitches.size - 1])
  made.add(pitches[pitches.size - 1], 16)
  made
}

// Cuts or pads a sketch to 24 ticks.
pub fn fitted(sketch: Sketch) -> Tune {
  var made = Tune()
  for (pitch, length) in sketch {
    if made.length() + length <= 24 { made.add(pitch, length) }
  }

  while made.length() < 24 { made.add(0, 1) }
  made
}

// Lists the pitch that sounds at each tick.
pub fn pitch_by_tick(melody: Tune) -> List<Int> {
  melody.notes.flat_map(note => List.filled(note.length(), note.pitch))
}
