import ./kit/samples { Sketch, beats, fitted, pitch_by_tick, tune_of }

test "a tick belongs to the note that has begun and not yet ended" {
  found = [-1, 0, 3, 4, 7, 8].map(tick => beats([0, 1]).index_at(tick) else -1)
  expect found == [-1, 0, 0, 1, 1, -1]
}

test "only the latest unbroken run of matches counts" {
  (ours, theirs) = (beats([0, 1, 2, 3, 4, 5]), beats([0, 1, 7, 3, 4, 5]))
  expect [0, 1, 2, 3, 4, 5].map(last => ours.matched(last, theirs)) == [1, 2, 0, 1, 2, 3]
}

test "the same pitches in another rhythm don't match" {
  expect beats([0, 1, 2]).matched(2, tune_of([(0, 6), (1, 2), (2, 4)])) == 1
}

test "a splice in the middle of a note plays the rest of it" {
  expect beats([0, 1, 2]).spliced(0, tune_of([(5, 6), (6, 6)])) == tune_of([(0, 4), (5, 2), (6, 6)])
}

// Lists the pitch and length of each note that has begun before a tick, with the latest first.
fn heard_before(melody: Tune, tick: Int) -> List<(Int, Int)> {
  melody.notes.filter(note => note.start < tick).map(note => (note.pitch, note.length())).reversed()
}

test "matching agrees with reading both tunes backward" (a: Sketch, b: Sketch) {
  (ours, theirs) = (fitted(a), fitted(b))
  for last, note in ours.notes {
    (left, right) = (heard_before(ours, note.end), heard_before(theirs, note.end))
    var count = 0
    if theirs.notes.any(other => other.end == note.end) {
      while count < min(left.size, right.size) and left[count] == right[count] { count += 1 }
    }

    expect ours.matched(last, theirs) == count
  }
}

test "a splice sounds like one tune and then the other" (a: Sketch, b: Sketch) {
  (ours, theirs) = (fitted(a), fitted(b))
  for last, note in ours.notes {
    expected = pitch_by_tick(ours)[..note.end] + pitch_by_tick(theirs)[note.end..]
    expect pitch_by_tick(ours.spliced(last, theirs)) == expected
  }
}
