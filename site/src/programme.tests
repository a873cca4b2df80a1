import ./performance { Performance }
import ./runs { all_bridges, runs_ahead, suggested_lane }

// Follows the route with the button alone, pressing on the first or the last tick of each bridge.
// The pointer is left to itself, and has to be right at every tick in between too.
fn played_by_pointer(made: Ceremony, is_late: Bool) -> Performance? {
  var band = Performance(made.tunes)
  for bridge in made.route {
    ahead = runs_ahead(band)
    for tick in bridge.opens()..bridge.closes() {
      if suggested_lane(band, ahead, tick) != bridge.to { return none }
    }

    band.switch_to(bridge.to, if is_late { bridge.closes() - 1 } else { bridge.opens() })
  }

  band
}

// There are few enough ceremonies to try them all.
test "every ceremony can be won with one button, and none with one switch" {
  set_time_limit(5m)
  occasion = Occasion.all[each(0..Occasion.all.size)]
  for number in 1..=highest_number {
    made = Programme(occasion, number).ceremony
    for is_late in [false, true] {
      ending = played_by_pointer(made, is_late).map(band => (band.lane(), band.embarrassment()))
      expect (number, ending) == (number, some((occasion.tunes - 1, 0)))
    }

    least = if Int(occasion) < 2 { 8 } else { 4 }
    expect made.route.all(bridge => bridge.closes() - bridge.opens() >= least)
    direct = all_bridges(made.tunes).filter(run => run.from == 0 and run.to == made.goal())
    expect (number, direct.size) == (number, 0)
  }
}

test "a ceremony can be finished without anyone noticing" (occasion: Occasion, number: Number) {
  band = Programme(occasion, number).ceremony.played_perfectly()
  expect band.lane() == occasion.tunes - 1
  expect band.switches.size == occasion.hops and band.embarrassment() == 0
}

test "the tunes stay in range, and end together on the keynote" (
  occasion: Occasion,
  number: Number,
) {
  for anthem in Programme(occasion, number).ceremony.tunes {
    expect anthem.notes.all(note => -1 <= note.pitch <= 9)
    last = anthem.notes[anthem.notes.size - 1]
    expect last.end == occasion.bars * 16 and last.length() == 16
    expect last.pitch is 0 | 7
  }
}

test "another number gives other tunes" {
  expect Programme(:state, 7).ceremony.tunes != Programme(:state, 8).ceremony.tunes
}

test "a switch on a bridge is smooth, however the band got there" (
  occasion: Occasion,
  number: Number,
  first_press: u8,
) {
  var band = Performance(Programme(occasion, number).ceremony.tunes)
  band.switch_to(1, first_press)
  for run in runs_ahead(band) {
    opens = run.opens() else continue
    for tick in [opens, run.end() - 1] {
      var crossed = copy band
      crossed.switch_to(run.to, tick)
      expect crossed.embarrassment() == band.embarrassment()
      expect crossed.lane() == run.to
    }
  }
}
