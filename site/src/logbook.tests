import ./kit/itinerary { scraping_through, too_rough, toured, wrong_anthem }

test "a tour is kept from its first baton, and a tab that's behind is refused" {
  var book = Logbook {}
  expect book.apply(Tour(1), :go_on, none) is none and book.kept is none
  begun = book.apply(Tour(1), :take_baton, none) else panic("refused")
  expect book.find(1) == begun and book.find(2) == Tour(2)
  expect book.apply(Tour(1), :take_baton, none) is none

  // Taking the baton over is enough to put the other tab behind.
  expect book.apply(begun, :take_baton, none) is not none
  expect book.apply(begun, :reach(0), none) is none
}

test "an unfinished tour is only replaced if it's the one that was given up" {
  var book = Logbook { kept: toured(scraping_through[..1]) }
  expect book.at_stake(8) == 1 and book.at_stake(1) is none
  expect book.apply(Tour(8), :take_baton, none) is none
  expect book.apply(Tour(8), :take_baton, 2) is none
  book.restart(book.find(1))
  expect book.kept?.total() == 15
  expect book.apply(Tour(8), :take_baton, 1) is not none and book.kept?.number == 8
}

test "a tour that has ended can be replaced, or started afresh" {
  var book = Logbook { kept: toured(too_rough) }
  expect book.at_stake(8) is none
  for other in [Tour(8), Tour(1), toured(wrong_anthem)] { book.restart(other) }
  expect book.kept?.total() == 100
  book.restart(toured(too_rough))
  expect book.kept == Tour(1)
}

test "a tour reads back from its text" {
  book = Logbook { kept: toured(scraping_through[..each(1..7)]) }
  expect json.try_decode<Logbook>(json.encode(book)) == book
}

test "a text that no tour could have left is passed over" {
  text = json.encode(Logbook { kept: toured(scraping_through[..2]) })
  (sound, damaged) = each(
    (`"number":1`, `"number":1000`),
    (`"to":3`, `"to":4`),
    (`"to":2`, `"to":1`),
    (`"trade"`, `"state"`),
    (`"decided"`, `"briefing"`),
    (`"reached":176`, `"reached":175`),
  )
  expect text.contains(sound) and json.try_decode<Logbook>(text.replace(sound, damaged)) is none
}
