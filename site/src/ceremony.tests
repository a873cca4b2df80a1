import ./samples { anthem, beats }

fn three_tunes() -> List<Tune> {
  [
    anthem([0, 1, 2, 3, 0, 0, 0, 0, 0]),
    anthem([9, 1, 2, 3, 9, 4, 5, 6, 7]),
    anthem([8, 8, 8, 8, 8, 4, 5, 6, 7]),
  ]
}

fn crossing_at(beat: Int, to: Int) -> Crossing {
  notes = three_tunes()[to].notes
  Crossing { to, first: notes[beat], second: notes[beat + 1], third: notes[beat + 2] }
}

test "the route leads through the middle tune to the last" {
  made = Ceremony.of(three_tunes(), [crossing_at(1, 1), crossing_at(5, 2)]) else panic("refused")
  expect made.played_perfectly().medley == anthem([0, 1, 2, 3, 9, 4, 5, 6, 7])
}

test "a route that stops short of the right anthem is refused" {
  expect Ceremony.of(three_tunes(), []) is none
  expect Ceremony.of(three_tunes(), [crossing_at(1, 1)]) is none
}

test "a route with a rough switch is refused" {
  expect Ceremony.of(three_tunes(), [crossing_at(2, 1), crossing_at(5, 2)]) is none
  expect Ceremony.of(three_tunes(), [crossing_at(5, 2)]) is none
}

test "a route that needs the final chord is refused" {
  expect Ceremony.of(three_tunes(), [crossing_at(1, 1), crossing_at(6, 2)]) is none
}

test "a tune whose final chord isn't its whole last bar is refused" {
  var tunes = three_tunes()
  lane = each(0..3)
  tunes[lane] = beats(tunes[lane].notes.map(note => note.pitch) + [0, 0, 0])
  expect tunes[lane].length() == 48
  expect Ceremony.of(tunes, [crossing_at(1, 1), crossing_at(5, 2)]) is none
}
