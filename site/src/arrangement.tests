import ./samples { tune_of }

fn two_tunes() -> Performance {
  Performance([tune_of([(0, 4), (1, 12), (0, 16)]), tune_of([(4, 8), (6, 8), (7, 16)])])
}

fn part(band: Performance, instrument: Instrument) -> List<(Int, Int, Int)> {
  arrange(band, [:tonic, :dominant, :tonic, :tonic])
    .filter(played => played.instrument == instrument)
    .map(played => (played.start, played.length, played.height))
}

test "the cornets play the medley, and the rhythm section carries on regardless" {
  var band = two_tunes()
  band.switch_to(1, 0)
  expect part(band, :cornet) == [(0, 4, 0), (4, 4, 7), (8, 8, 11), (16, 16, 12)]
  expect part(band, :euphonium) == [(0, 4, -12), (4, 4, -5), (8, 8, -1), (16, 16, 0)]
  expect part(band, :tuba) == [(0, 4, -24), (8, 4, -17), (16, 16, -24)]
  expect part(band, :snare) == part(two_tunes(), :snare)
}

test "the trombones groan at a rough switch, or at the end of the wrong anthem" {
  var band = two_tunes()
  expect part(band, :groan).map(played => played.0) == [16, 16, 16, 16]
  band.switch_to(1, 0)
  expect part(band, :groan).map(played => played.0) == [4, 4, 4, 4]
}
