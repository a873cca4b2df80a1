import ./agreement { chances, junctions, suggested_lane }
import ./performance { Performance }

// Follows the route with the button alone, leaving the pointer to itself.
fn played_by_pointer(made: Ceremony) -> Performance {
  var band = Performance(made.tunes)
  for crossing in made.route {
    tick = crossing.third.start
    if suggested_lane(band, chances(band), tick) is some(lane) { band.switch_to(lane, tick) }
  }

  band
}

// There are few enough ceremonies to try them all.
test "every ceremony can be won with one button, and none with one switch" {
  set_time_limit(5m)
  occasion = Occasion.all[each(0..Occasion.all.size)]
  for number in 1..=highest_number {
    made = Programme(occasion, number).ceremony
    band = played_by_pointer(made)
    expect (number, band.lane(), band.embarrassment()) == (number, occasion.tunes - 1, 0)
    direct = junctions(made.tunes).filter(run => run.from == 0 and run.to == made.goal())
    expect (number, direct.size) == (number, 0)
  }
}

test "a ceremony can be finished without anyone noticing" (occasion: Occasion, number: Number) {
  band = Programme(occasion, number).ceremony.played_perfectly()
  expect band.lane() == occasion.tunes - 1
  expect band.switches.size == occasion.hops and band.embarrassment() == 0
}

test "the tunes stay in range, and end together on the keynote" (
  occasion: Occasion,
  number: Number,
) {
  for anthem in Programme(occasion, number).ceremony.tunes {
    expect anthem.notes.all(note => -1 <= note.pitch <= 9)
    last = anthem.notes[anthem.notes.size - 1]
    expect last.end == occasion.bars * 16 and last.length() == 16
    expect last.pitch is 0 | 7
  }
}

test "another number gives other tunes" {
  expect Programme(:state, 7).ceremony.tunes != Programme(:state, 8).ceremony.tunes
}

test "a switch on a bridge is smooth, however the band got there" (
  occasion: Occasion,
  number: Number,
  first_press: u8,
) {
  var band = Performance(Programme(occasion, number).ceremony.tunes)
  band.switch_to(1, first_press)
  for run in chances(band) {
    opens = run.opens() else continue
    for tick in [opens, run.end() - 1] {
      var crossed = copy band
      crossed.switch_to(run.to, tick)
      expect crossed.embarrassment() == band.embarrassment()
      expect crossed.lane() == run.to or not band.can_switch(tick)
    }
  }
}
