fn drum_roll() -> List<Sound> { List.filled_by(8, tick => Sound(:snare, tick)) }

test "each sound is booked once, and evenly, however the frames fall" (frames: List<(u8, Bool)>) {
  var schedule = Timetable(0.25, 0), position = 0.0
  var booked = schedule.book(drum_roll(), 0.0, 10.0)
  for (gap, is_late) in frames {
    position += F64(gap) / 256.0
    jitter = if is_late { 0.02 } else { -0.02 }
    booked.append(schedule.book(drum_roll(), position, 10.0 + position / 4.0 + jitter))
  }

  booked.append(schedule.book(drum_roll(), 8.0, 12.0))
  expect booked.map(entry => entry.1) == [10.0, 10.25, 10.5, 10.75, 11.0, 11.25, 11.5, 11.75]
}

test "after a stall, the sound falls in with the picture again" {
  var schedule = Timetable(0.25, 0)
  _ = schedule.book(drum_roll(), 0.0, 10.0)
  expect schedule.book(drum_roll(), 1.0, 15.0) == [(Sound(:snare, 2), 15.25)]
}

test "a switch books again only what it changed, and skips nothing" {
  var schedule = Timetable(0.25, 0)
  changed = drum_roll().map(due => if due.start is 0 | 2 { due } else { Sound(:bell, due.start) })
  expect schedule.revise(drum_roll(), changed, 1) == Revision {}
  _ = schedule.book(drum_roll(), 1.0, 10.25)
  expect schedule.revise(drum_roll(), changed, 1)
    == Revision { dropped: [Sound(:snare, 1)], added: [(Sound(:bell, 1), 10.25)] }
  expect schedule.revise(drum_roll(), changed, 6) == Revision {}
  expect schedule.book(changed, 2.0, 10.5) == [(Sound(:bell, 3), 10.75)]
}
