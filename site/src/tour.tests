import ./kit/itinerary { scraping_through, smooth, too_rough, toured, wrong_anthem }
import ./performance { Performance, performed }
import ./programme { Programme }

test "six smooth routes complete a tour with no embarrassment" {
  made = toured(smooth)
  expect made.has_ended() and made.stops_won() == 6 and made.total() == 0
}

test "embarrassment carries over, and each stop has the medals for its own" {
  made = toured(scraping_through)
  expect Occasion.all.map(occasion => made.total_before(occasion)) == [0, 15, 55, 95, 95, 95]
  expect made.stops().map(stop => stop.embarrassment()) == [15, 40, 40, 0, 0, 0]
  expect made.stops().map(stop => stop.verdict().medals) == [2, 1, 1, 3, 3, 3]
  expect made.has_ended() and made.stops_won() == 6 and made.total() == 95
}

test "the band is sent home for a total of 100, or for the wrong anthem" {
  (stops, total, won) = each((too_rough, 100, [2, 1]), (wrong_anthem, 0, [3, 0]))
  var made = toured(stops)
  expect made.is_sent_home() and made.stops_won() == 1 and made.total() == total
  expect made.apply(:go_on) and made.stage == :closed
  expect made.stops().map(stop => stop.verdict().medals) == [won[0], won[1]]
}

test "the sixth stop can be lost too" {
  made = toured(smooth[..5] + [[]])
  expect made.is_sent_home() and made.stops_won() == 5
}

test "a stop is decided as its final chord begins, and then takes no more" {
  var made = Tour(1)
  expect made.apply(:take_baton) and made.apply(:reach(111)) and not made.is_decided()
  expect not made.apply(:go_on) and not made.apply(:reach(110))
  expect made.apply(:switch(Switch { at: 112, to: 2, matched: 0 }))
  expect made.apply(:reach(112)) and made.stops_won() == 1
  expect not made.apply(:take_baton)
  expect not made.apply(:switch(Switch { at: 116, to: 1, matched: 0 }))
}

test "a stop's switches give back the very performance that made them" (
  occasion: Occasion,
  number: Number,
  presses: List<(u8, u8)>,
) {
  tunes = Programme(occasion, number).ceremony.tunes
  var band = Performance(tunes), tick = 0
  for (gap, lane) in presses {
    tick += gap % 40
    band.switch_to(Int(lane) % tunes.size, tick)
  }

  stop = Stop { occasion, switches: band.switches }
  expect performed(tunes, stop.switches) == band and stop.verdict() == band.verdict()
}
