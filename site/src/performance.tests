import ./kit/samples { Sketch, beats, fitted, pitch_by_tick, tune_of }

fn three_tunes() -> Performance {
  Performance([
    beats([0, 1, 2, 3, 4, 5, 6, 7]),
    beats([9, 1, 2, 3, 8, 8, 8, 0]),
    beats([5, 1, 2, 3, 8, 8, 4, 4]),
  ])
}

fn cost_of_switching_at(tick: Int) -> Int {
  var band = three_tunes()
  band.switch_to(1, tick)
  band.embarrassment()
}

test "embarrassment falls with each matching note, and is back once the tunes part" {
  expect [3, 4, 8, 11, 12, 15, 16].map(cost_of_switching_at) == [70, 40, 15, 15, 0, 0, 70]
}

test "notes that the band never played don't count" {
  var band = three_tunes()
  band.switch_to(1, 16)
  band.switch_to(2, 24)
  expect band.switches.map(change => change.matched) == [0, 0]

  // The last two tunes agree on four notes, but the band joined them for only two.
  band = Performance([beats([0, 0, 0, 0, 0]), beats([1, 2, 3, 4, 5]), beats([1, 2, 3, 4, 6])])
  band.switch_to(1, 4)
  band.switch_to(2, 12)
  expect band.switches.map(change => change.matched) == [0, 2]
  expect band.embarrassment() == 85
}

test "there's no switching before the first note or in the final chord" {
  expect [-1, 0, 27, 28, 32].map(tick => three_tunes().can_switch(tick))
    == [false, true, true, false, false]
}

test "a second order is ignored until the page has been turned" {
  var band = three_tunes()
  band.switch_to(1, 12)
  for tick in 12..20 { band.switch_to(2, tick) }
  expect band.lane() == 1
  band.switch_to(2, 20)
  expect band.medley == beats([0, 1, 2, 3, 8, 8, 4, 4]) and band.embarrassment() == 0
}

type SampleLane = Int where 0 <= it <= 2
type SampleTick = Int where 0 <= it < 24

test "at every tick, the medley has the pitch of the tune that the band is in" (
  a: Sketch,
  b: Sketch,
  c: Sketch,
  orders: List<SampleLane>,
) {
  var band = Performance([fitted(a), fitted(b), fitted(c)])
  for tick, lane in orders { band.switch_to(lane, tick) }
  expected = List.filled_by(24, tick => {
    lane = band.switches.last_where(change => change.at <= tick)?.to else 0
    pitch_by_tick(band.tunes[lane])[tick]
  })

  expect pitch_by_tick(band.medley) == expected
}

test "going back keeps a switch just if the tune had changed by then" {
  start = Performance([beats(List.filled(20, 0)), beats(List.filled(20, 1))])
  var switched = copy start
  switched.switch_to(1, 9)
  (reached, tick, expected) = each(
    (45, 13, switched),
    (44, 12, switched),
    (43, 11, start),
    (17, -15, start),
    (15, -16, start),
  )
  var band = switched
  expect band.go_back(reached) == tick and band == expected
}

test "there's no going back once the final chord has begun" {
  var band = three_tunes()
  band.switch_to(2, 27)
  ended = copy band
  expect band.go_back(each(28, 32)) is none and band == ended
  expect band.go_back(27) == -5 and band == three_tunes()
}

// The plain way is to remember the band as it was before each switch.
test "however often it goes back, the band is as it was before the switches that were taken back" (
  a: Sketch,
  b: Sketch,
  c: Sketch,
  rounds: List<(List<SampleLane>, SampleTick)>,
) {
  var band = Performance([a, b, c].map(sketch => {
    tune_of(fitted(sketch).notes.map(note => (note.pitch, note.length())) + [(0, 32), (0, 16)])
  }))

  var history: List<Performance> = [band]
  var now = 0
  for (orders, target) in rounds {
    for i, lane in orders {
      band.switch_to(lane, now + i)
      if history.last() != band { history.push(band) }
    }

    now = target
    expect band.go_back(now + 32) == now
    history.retain(earlier => (earlier.switches.last()?.at else 0) <= now)
    expect history.last() == band
  }
}

test "the stretches run from switch to switch" {
  var band = three_tunes()
  expect band.stretches() == [Stretch { start: 0, end: 32, lane: 0 }]
  band.switch_to(2, 5)
  expect band.stretches()
    == [Stretch { start: 0, end: 8, lane: 0 }, Stretch { start: 8, end: 32, lane: 2 }]
}
