test "a ceremony can be finished without anyone noticing" (occasion: Occasion, number: Number) {
  band = Programme(occasion, number).ceremony.played_perfectly()
  expect band.lane() == occasion.tunes - 1
  expect band.switches.size == occasion.hops and band.embarrassment() == 0
}

test "the tunes stay in range, and end together on the keynote" (
  occasion: Occasion,
  number: Number,
) {
  for anthem in Programme(occasion, number).ceremony.tunes {
    expect anthem.notes.all(note => -1 <= note.pitch <= 9)
    last = anthem.notes[anthem.notes.size - 1]
    expect last.end == occasion.bars * 16 and last.length() == 16
    expect last.pitch is 0 | 7
  }
}

test "another number gives other tunes" {
  expect Programme(:state, 7).ceremony.tunes != Programme(:state, 8).ceremony.tunes
}
