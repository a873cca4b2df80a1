// All the tunes of a ceremony fit the same chords, so that any medley of them sounds like music.
import random { Rng }

// A chord is named by the pitch of its root.
pub table Chord | root: Int {
  tonic         | 0
  supertonic    | 1
  mediant       | 2
  subdominant   | 3
  dominant      | 4
  submediant    | 5
}

pub fn Chord.has(self, pitch: Int) -> Bool { (pitch - @root).floor_mod(7) is 0 | 2 | 4 }

// Each of these is half a phrase.
const themes: List<List<Chord>> = [
  [:tonic, :tonic, :subdominant, :tonic],
  [:tonic, :dominant, :submediant, :mediant],
  [:tonic, :submediant, :subdominant, :tonic],
  [:tonic, :tonic, :dominant, :tonic],
]

const contrast: List<Chord> = [:subdominant, :subdominant, :tonic, :tonic]
const question: List<Chord> = [:submediant, :supertonic, :dominant, :dominant]
const answer: List<Chord> = [:subdominant, :dominant, :tonic, :tonic]

// Returns a chord for each half bar. Every phrase begins with the same theme, apart from a
// contrast before the last one.
pub fn progression(phrases: Int, edit rng: Rng) -> List<Chord> {
  theme = themes[rng.below(themes.size)]
  var chords = List<Chord>()
  for phrase in 0..phrases {
    is_contrast = phrase > 0 and phrase == phrases - 2
    chords.extend(if is_contrast { contrast } else { theme })
    chords.extend(if is_contrast or phrase == 0 { question } else { answer })
  }

  chords
}

// Returns how many semitones a pitch is above the keynote.
pub fn semitones(pitch: Int) -> Int {
  12 * pitch.floor_div(7) + [0, 2, 4, 5, 7, 9, 11][pitch.floor_mod(7)]
}

expect [-7, -1, 0, 2, 4, 7, 9].map(semitones) == [-12, -1, 0, 4, 7, 12, 16]
expect [-1, 0, 1, 4, 7, 8].filter(pitch => Chord.dominant.has(pitch)) == [-1, 1, 4, 8]
