// Scores a performance for the whole band.
import ./harmony { Chord, semitones }
import ./meter {
  cells_per_bar, cells_per_phrase, count_in, ticks_per_bar, ticks_per_beat, ticks_per_cell,
}
import ./performance { Performance, Switch }
import ./tune { Note }

// A `groan` is a trombone that slides off its note.
pub type Instrument = cornet | euphonium | horn | tuba | groan | bell | snare | bass_drum | cymbal

// Brass is blown for as long as its note lasts, and the rest are struck.
pub fn Instrument.is_brass(self) -> Bool { self is :cornet | :euphonium | :horn | :tuba | :groan }

// `start` and `length` are in ticks, and `height` is in semitones above the keynote.
pub data Sound { instrument: Instrument, start: Int, length: Int, height: Int }

pub fn Sound.new(instrument: Instrument, start: Int, length: Int = 1, height: Int = 0) -> Sound {
  Sound { instrument, start, length, height }
}

pub fn arrange(band: Performance, chords: [Chord]) -> List<Sound> {
  // The cornets have the medley's notes, once each and in order, and nothing else.
  claim cornet_part(result) == as_written(band.medley.notes)

  var sounds = [0, 4, 8, 12, 14, 15].map(tick => Sound(:snare, count_in + tick))
  for done, note in band.medley.notes {
    invariant cornet_part(sounds) == as_written(band.medley.notes[..done])

    sounds.push(Sound(:cornet, note.start, note.length(), semitones(note.pitch)))
    sounds.push(Sound(:euphonium, note.start, note.length(), semitones(note.pitch) - 12))
  }

  for cell in 0..(chords.size - cells_per_bar) { sounds.append(oom_pah(cell, chords[cell])) }

  for change in band.switches {
    invariant cornet_part(sounds) == as_written(band.medley.notes)

    sounds.append(flourish(change))
  }

  sounds + final_chord(band.medley.final_chord(), band.has_arrived())
}

// The score is what's heard and saved. It shows nothing of a switch that was taken back.
pub proof fn only_standing_switches_count(band: Performance, other: Performance, chords: [Chord]) {
  require band.tunes == other.tunes and band.switches == other.switches
  claim band.medley == other.medley and band.verdict() == other.verdict()
  claim band.embarrassment() == other.embarrassment()
  claim arrange(band, chords) == arrange(other, chords)
}

spec fn cornet_part(sounds: [Sound]) -> [Sound] {
  sounds.filter(played => played.instrument == :cornet)
}

spec fn as_written(notes: [Note]) -> [Sound] {
  notes.map(note => Sound(:cornet, note.start, note.length(), semitones(note.pitch)))
}

fn oom_pah(cell: Int, chord: Chord) -> List<Sound> {
  claim cornet_part(result).is_empty()

  oom = cell * ticks_per_cell
  pah = oom + ticks_per_beat
  var sounds: List<Sound> = [Sound(:tuba, oom, 4, semitones(chord.root) - 24), Sound(:snare, pah)]
  for step in [0, 2, 4] {
    sounds.push(Sound(:horn, pah, 3, semitones((chord.root + step) % 7) - 12))
  }

  if cell % cells_per_bar == 0 { sounds.push(Sound(:bass_drum, oom)) }
  if cell % cells_per_bar == 1 { sounds.push(Sound(:snare, pah + 3)) }
  if cell % cells_per_phrase == 0 { sounds.push(Sound(:cymbal, oom)) }
  sounds
}

// The rougher a switch is, the more of the band falls over it.
fn flourish(change: Switch) -> List<Sound> {
  claim cornet_part(result).is_empty()

  // A smooth switch rings the bells and nothing else, and any other brings only trombones.
  claim not result.is_empty()
  claim every played in result {
    played.instrument == if change.matched >= 3 { :bell } else { :groan }
  }

  match change.reaction() {
    :unnoticed => [Sound(:bell, change.at, height: 19), Sound(:bell, change.at + 1, height: 24)]
    :eyebrow => [Sound(:groan, change.at, 2, 6)]
    :murmur => [1, 6].map(height => Sound(:groan, change.at, 4, height))
    :gasp => [-11, 1, 6, 13].map(height => Sound(:groan, change.at, 7, height))
  }
}

pub proof fn rougher_groans_more(rougher: Switch, smoother: Switch) {
  require rougher.matched < smoother.matched < 3
  claim flourish(rougher).size > flourish(smoother).size
  claim every long in flourish(rougher) {
    every short in flourish(smoother) { long.length > short.length }
  }
}

// The chord sags if it ends the wrong anthem.
fn final_chord(start: Int, has_arrived: Bool) -> List<Sound> {
  claim cornet_part(result).is_empty()

  voice = if has_arrived { Instrument.horn } else { Instrument.groan }
  [-8, -5, 0, 4].map(height => Sound(voice, start, ticks_per_bar, height))
    + [Sound(:tuba, start, ticks_per_bar, -24), Sound(:bass_drum, start), Sound(:cymbal, start)]
}
