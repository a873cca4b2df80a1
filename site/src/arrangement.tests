import ./kit/samples { tune_of }
import ./programme { Programme }

fn two_tunes() -> Performance {
  Performance([tune_of([(0, 4), (1, 12), (0, 16)]), tune_of([(4, 8), (6, 8), (7, 16)])])
}

fn part(band: Performance, instrument: Instrument) -> List<(Int, Int, Int)> {
  arrange(band, [:tonic, :dominant, :tonic, :tonic])
    .filter(played => played.instrument == instrument)
    .map(played => (played.start, played.length, played.height))
}

test "the cornets play the medley, and the rhythm section carries on regardless" {
  var band = two_tunes()
  band.switch_to(1, 0)
  expect part(band, :cornet) == [(0, 4, 0), (4, 4, 7), (8, 8, 11), (16, 16, 12)]
  expect part(band, :euphonium) == [(0, 4, -12), (4, 4, -5), (8, 8, -1), (16, 16, 0)]
  expect part(band, :tuba) == [(0, 4, -24), (8, 4, -17), (16, 16, -24)]
  expect part(band, :snare) == part(two_tunes(), :snare)
}

test "the trombones groan at a rough switch, or at the end of the wrong anthem" {
  var band = two_tunes()
  expect part(band, :groan).map(played => played.0) == [16, 16, 16, 16]
  band.switch_to(1, 0)
  expect part(band, :groan).map(played => played.0) == [4, 4, 4, 4]
}

// Names the notes that the horns play at this tick, from the bottom up, in the key of E flat.
fn horns_at(sounds: [Sound], tick: Int) -> Text {
  names = ["E♭", "E", "F", "G♭", "G", "A♭", "A", "B♭", "B", "C", "D♭", "D"]
  sounds
    .filter(played => played.instrument == :horn and played.start == tick)
    .sorted_by(played => played.height)
    .map(played => names[played.height.floor_mod(12)])
    .join(" ")
}

test "the horns play the ceremony's chords, and end on a major one" {
  made = Programme(:courtesy, 1)
  sounds = arrange(made.ceremony.played_at([54, 80]), made.chords)
  expect horns_at(sounds, 4) == "E♭ G B♭" and horns_at(sounds, 20) == "E♭ A♭ C"
  expect horns_at(sounds, 112) == "G B♭ E♭ G"
}

test "the horns have the three notes of every chord" {
  (chord, notes) = each(
    (Chord.tonic, "E♭ G B♭"),
    (Chord.supertonic, "F A♭ C"),
    (Chord.mediant, "G B♭ D"),
    (Chord.subdominant, "E♭ A♭ C"),
    (Chord.dominant, "F B♭ D"),
    (Chord.submediant, "E♭ G C"),
  )
  expect horns_at(arrange(two_tunes(), [:tonic, chord, :tonic, :tonic]), 12) == notes
}
