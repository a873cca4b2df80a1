import ./samples { Sketch, beats, fitted, pitch_by_tick }

fn three_tunes() -> Performance {
  Performance([
    beats([0, 1, 2, 3, 4, 5, 6, 7]),
    beats([9, 1, 2, 3, 8, 8, 8, 0]),
    beats([5, 1, 2, 3, 8, 8, 4, 4]),
  ])
}

fn cost_of_switching_at(tick: Int) -> Int {
  var band = three_tunes()
  band.switch_to(1, tick)
  band.embarrassment()
}

test "embarrassment falls with each matching note, and is back once the tunes part" {
  expect [3, 4, 8, 11, 12, 15, 16].map(cost_of_switching_at) == [70, 40, 15, 15, 0, 0, 70]
}

test "notes that the band never played don't count" {
  var band = three_tunes()
  band.switch_to(1, 16)
  band.switch_to(2, 24)
  expect band.switches.map(change => change.matched) == [0, 0]

  // The last two tunes agree on four notes, but the band joined them for only two.
  band = Performance([beats([0, 0, 0, 0, 0]), beats([1, 2, 3, 4, 5]), beats([1, 2, 3, 4, 6])])
  band.switch_to(1, 4)
  band.switch_to(2, 12)
  expect band.switches.map(change => change.matched) == [0, 2]
  expect band.embarrassment() == 85
}

test "there's no switching before the first note or in the final chord" {
  expect [-1, 0, 27, 28, 32].map(tick => three_tunes().can_switch(tick))
    == [false, true, true, false, false]
}

test "a second order is ignored until the page has been turned" {
  var band = three_tunes()
  band.switch_to(1, 12)
  for tick in 12..20 { band.switch_to(2, tick) }
  expect band.lane() == 1
  band.switch_to(2, 20)
  expect band.medley == beats([0, 1, 2, 3, 8, 8, 4, 4]) and band.embarrassment() == 0
}

type SampleLane = Int where 0 <= it <= 2

test "at every tick, the medley has the pitch of the tune that the band is in" (
  a: Sketch,
  b: Sketch,
  c: Sketch,
  orders: List<SampleLane>,
) {
  var band = Performance([fitted(a), fitted(b), fitted(c)])
  for tick, lane in orders { band.switch_to(lane, tick) }
  expected = List.filled_by(24, tick => {
    lane = band.switches.last_where(change => change.at <= tick)?.to else 0
    pitch_by_tick(band.tunes[lane])[tick]
  })

  expect pitch_by_tick(band.medley) == expected
}

test "the stretches run from switch to switch" {
  var band = three_tunes()
  expect band.stretches() == [Stretch { start: 0, end: 32, lane: 0 }]
  band.switch_to(2, 5)
  expect band.stretches()
    == [Stretch { start: 0, end: 8, lane: 0 }, Stretch { start: 8, end: 32, lane: 2 }]
}
