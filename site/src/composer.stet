// Composes all the tunes of a ceremony together, half a bar at a time. For each half bar it tries
// a handful of figures, and keeps the one that sings best and echoes no other tune by accident.
import random { Rng }
import ./harmony { Chord }
import ./meter { cells_per_bar, cells_per_phrase, ticks_per_bar, ticks_per_beat }
import ./plan { PlannedRun }
import ./tune { Tune }

pub const lowest_pitch = -1
pub const highest_pitch = 9

const figures_tried = 20

// A rhythm is the lengths of the notes in one cell.
type Rhythm = List<Int>

const held: List<Rhythm> = [[8]]
const two_notes: List<Rhythm> = [[4, 4], [6, 2]]
const three_notes: List<Rhythm> = [[3, 1, 4], [2, 2, 4]]

// A tune takes its rhythms from those of a hymn, a march or a folk song.
const manners: List<List<Rhythm>> = [
  [[4, 4], [4, 4], [6, 2], [4, 2, 2]],
  [[4, 3, 1], [3, 1, 4], [4, 4], [6, 2]],
  [[2, 2, 4], [4, 2, 2], [4, 4], [2, 2, 2, 2]],
]

// An outline is the height that a phrase aims for in each of its cells.
const outlines: List<List<Int>> = [
  [0, 1, 3, 4, 5, 4, 2, 1],
  [0, 2, 4, 2, 3, 5, 4, 3],
  [5, 4, 3, 1, 0, 2, 3, 4],
  [4, 5, 4, 2, 3, 2, 1, 0],
  [2, 0, 1, 2, 4, 5, 5, 3],
]

// A figure is the pitch and length of each note in one cell.
type Figure = List<(Int, Int)>

// A tune that's being composed. Its rhythms and its outline come round again in every phrase,
// which is what makes it recognizable.
type Draft {
  rhythms: List<Rhythm>,
  outline: List<Int>,
  figures: List<Figure> = [],
  melody: Tune = Tune(),
}

pub fn compose(count: Int, chords: [Chord], runs: [PlannedRun], edit rng: Rng) -> List<Tune> {
  var drafts = List.filled_by(count, _ => Draft.random(edit rng))
  for cell in 0..(chords.size - cells_per_bar) {
    for lane in 0..count {
      shared = runs.first_where(run => run.covers(cell, lane))
      if shared is none {
        rhythm = drafts[lane].rhythms[cell % cells_per_phrase]
        add_figure(edit drafts, [lane], [rhythm], chords[cell], edit rng)
      } else if shared is some(run) and lane == run.upper {
        lanes = [run.upper, run.lower]
        add_figure(edit drafts, lanes, shared_rhythms(run, cell), chords[cell], edit rng)
      }
    }
  }

  drafts.map(draft => draft.finished())
}

fn shared_rhythms(run: PlannedRun, cell: Int) -> List<Rhythm> {
  match run.kind {
    :tease => two_notes
    :brief => three_notes
    :long if cell == run.cell => two_notes + three_notes
    :long => two_notes + held
  }
}

// Adds the same figure to the drafts in these lanes.
fn add_figure(edit drafts: [Draft], lanes: [Int], rhythms: [Rhythm], chord: Chord, edit rng: Rng) {
  var figures = List.filled_by(figures_tried, _ => {
    random_figure(rhythms[rng.below(rhythms.size)], chord, edit rng)
  })

  if lanes.size == 1 and drafts[lanes[0]].echo() is some(echo) and chord.has(echo[0].0) {
    figures.push(echo)
  }

  best = figures.min_by(figure => {
    lanes.sum(lane => drafts[lane].strain(figure, chord) + likeness(drafts, lane, figure))
  }) else panic("some figures are always tried")

  for lane in lanes { drafts[lane].add(best) }
}

// A figure starts on a note of the chord, and goes on by small steps.
fn random_figure(rhythm: [Int], chord: Chord, edit rng: Rng) -> Figure {
  starts = List
    .filled_by(highest_pitch - lowest_pitch + 1, i => lowest_pitch + i)
    .filter(pitch => chord.has(pitch))
  steps = [-2, -1, -1, 0, 1, 1, 2]
  var pitch = starts[rng.below(starts.size)]
  var figure: Figure = []
  for length in rhythm {
    figure.push((pitch, length))
    pitch = (pitch + steps[rng.below(steps.size)]).clamp(lowest_pitch, highest_pitch)
  }

  figure
}

// Scores how far a figure would make a tune agree with the others that have got as far.
fn likeness(drafts: [Draft], lane: Int, figure: Figure) -> Int {
  var melody = copy drafts[lane].melody
  var score = 0
  for (pitch, length) in figure {
    melody.add(pitch, length)
    score += drafts.sum(other => accident_cost(melody.matched(melody.notes.size - 1, other.melody)))
  }

  score
}

table accident_cost(matched: Size) -> Int {
  0    => 0
  1    => 1
  2    => 6
  else => 1000
}

fn Draft.random(edit rng: Rng) -> Draft {
  manner = manners[rng.below(manners.size)]
  motif = rng.sample(manner, 4)
  floor = rng.between(0, 3)
  Draft {
    rhythms: motif + motif[..3] + held,
    outline: outlines[rng.below(outlines.size)].map(height => floor + height),
  }
}

// Returns the figure that the tune had at this point of the phrase before.
fn Draft.echo(self) -> Figure? { @figures.get(@figures.size - cells_per_phrase) }

fn Draft.last_pitch(self) -> Int { @melody.notes.last()?.pitch else @outline[0] }

// Scores how badly a figure would sing, as the tune's next.
fn Draft.strain(self, figure: Figure, chord: Chord) -> Int {
  var score = 2 * (figure[0].0 - @outline[@figures.size % cells_per_phrase]).abs()
  if @echo() == figure { score -= 6 }
  var previous = @last_pitch()
  for i, (pitch, length) in figure {
    interval = (pitch - previous).abs()
    score += interval_cost(interval)

    // A note outside the chord should be short, and should be left by a step.
    if not chord.has(pitch) and length >= ticks_per_beat { score += 2 }
    if i > 0 and not chord.has(previous) and interval != 1 { score += 4 }
    previous = pitch
  }

  score
}

table interval_cost(steps: Int) -> Int {
  0    => 2
  1    => 0
  2    => 1
  3    => 3
  4    => 6
  5    => 10
  else => 20
}

fn Draft.add(edit self, figure: Figure) {
  @figures.push(figure)
  for (pitch, length) in figure { @melody.add(pitch, length) }
}

// Adds the final chord, which is a whole bar of the nearest keynote.
fn Draft.finished(self) -> Tune {
  var melody = @melody
  melody.add(if @last_pitch() < 4 { 0 } else { 7 }, ticks_per_bar)
  melody
}
