import math { tau }
import test_tabs { becomes_true }
import ./audio { Audio }
import ./playing { Listener, play_through, started }

// Measures how strong a pitch is in some samples, given its semitones above the E flat over middle
// C.
fn strength(samples: [F64], height: Int) -> F64 {
  turn = tau * 440.0 * 2.0.pow(F64(height - 6) / 12.0) / 44_100.0
  var across = 0.0, along = 0.0
  for i, sample in samples {
    across += sample * (turn * F64(i)).sin()
    along += sample * (turn * F64(i)).cos()
  }

  across * across + along * along
}

// A tick of the first ceremony is 7,875 samples long.
fn loudest_pitch(samples: [F64], tick: Int) -> Int {
  strengths =
    List.filled_by(17, height => strength(samples[tick * 7875..(tick + 1) * 7875], height))
  strengths.find_where(one => strengths.all(other => other <= one)) else -1
}

test "the saved file has the medley's pitches, and isn't clipped"
    with test_tabs, Audio = Listener {} {
  set_time_limit(3m)
  tab = started()
  play_through(tab, [54, 80])
  tab.click("Stop the medley")
  tab.click("Save the medley")
  expect becomes_true(2m, () => tab.downloads().size == 1)
  file = tab.downloads()[0]
  expect file.name == "Nearly the anthem of Fjordinary.wav"
  samples = List.filled_by((file.body.size - 44) / 2, i => {
    F64(i16.wrap(file.body.le16(44 + 2 * i) else 0)) / 32768.0
  })

  expect [1, 33, 57, 65, 89, 105, 116].map(tick => loudest_pitch(samples, tick))
    == [7, 12, 7, 0, 4, 7, 12]
  expect samples.any(sample => sample.abs() > 0.3) and samples.all(sample => sample.abs() < 0.99)
}
