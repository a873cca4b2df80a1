import ./kit/samples { anthem, beats, tune_of }

fn three_tunes() -> List<Tune> {
  [
    anthem([0, 1, 2, 3, 0, 0, 0, 0, 0]),
    anthem([9, 1, 2, 3, 9, 4, 5, 6, 7]),
    anthem([8, 8, 8, 8, 8, 4, 5, 6, 7]),
  ]
}

fn bridge_at(beat: Int, to: Int, count: Int = 3) -> RouteBridge {
  RouteBridge { to, notes: three_tunes()[to].notes[beat..beat + count] }
}

test "the route leads through the middle tune to the last" {
  made = Ceremony.of(three_tunes(), [bridge_at(1, 1), bridge_at(5, 2)]) else panic("refused")
  expect made.played_perfectly().medley == anthem([0, 1, 2, 3, 9, 4, 5, 6, 7])
}

test "a route that stops short of the right anthem is refused" {
  expect Ceremony.of(three_tunes(), []) is none
  expect Ceremony.of(three_tunes(), [bridge_at(1, 1)]) is none
}

test "a route with a rough switch is refused" {
  expect Ceremony.of(three_tunes(), [bridge_at(2, 1), bridge_at(5, 2)]) is none
  expect Ceremony.of(three_tunes(), [bridge_at(5, 2)]) is none
}

test "a route that needs the final chord is refused" {
  expect Ceremony.of(three_tunes(), [bridge_at(1, 1), bridge_at(6, 2)]) is none
}

test "a tune whose final chord isn't its whole last bar is refused" {
  var tunes = three_tunes()
  lane = each(0..3)
  tunes[lane] = beats(tunes[lane].notes.map(note => note.pitch) + [0, 0, 0])
  expect tunes[lane].length() == 48
  expect Ceremony.of(tunes, [bridge_at(1, 1), bridge_at(5, 2)]) is none
}

test "a bridge that goes on after the tunes part is refused" {
  expect Ceremony.of(three_tunes()[..2], [bridge_at(1, 1)]) is not none
  expect Ceremony.of(three_tunes()[..2], [bridge_at(1, 1, count: 4)]) is none
}

test "a bridge that's open for less than a beat is refused" {
  (third, is_accepted) = each((3, false), (4, true))
  tunes = [0, 9].map(own => tune_of([(own, 4), (1, 4), (2, 4), (3, third), (own, 16)]))
  route = [RouteBridge { to: 1, notes: tunes[1].notes[1..4] }]
  expect (Ceremony.of(tunes, route) is not none) == is_accepted
}
