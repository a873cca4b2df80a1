// Saves a medley as a file, by having the band play it again where nobody can hear.
import browser
import ./arrangement { Sound }
import ./meter { ticks_per_bar }
import ./synthesizer { Synthesizer }
import ./wav

const samples_per_second = 44_100
const samples_of_echo = 2 * samples_per_second

// The browser works on every booked sound for the whole of a take, so short takes are far quicker.
const ticks_per_take = 2 * ticks_per_bar

// A new limiter starts out closed, and would swallow the first beat of a take.
const ticks_of_warm_up = 4

pub action download(sounds: List<Sound>, seconds_per_tick: F64, name: Text) {
  skip if running

  ticks = sounds.map(played => played.start + played.length).max() else 0
  var samples = List.filled(samples_in(ticks, seconds_per_tick) + samples_of_echo, F32(0.0))
  for first in 0..ticks by ticks_per_take {
    recorded = await record_take(sounds, first, seconds_per_tick)
    offset = samples_in(first, seconds_per_tick)
    for i in 0..min(recorded.size, samples.size - offset) { samples[offset + i] += recorded[i] }
  }

  Files.download(File([Uint8Array(wav.encode(samples, samples_per_second))], "{name}.wav"))
}

fn record_take(sounds: [Sound], first: Int, seconds_per_tick: F64) -> List<F32> {
  size = samples_in(ticks_of_warm_up + ticks_per_take, seconds_per_tick) + samples_of_echo
  studio = OfflineAudioContext(1, size, samples_per_second)
  band = Synthesizer(studio)
  for played in sounds.filter(due => first <= due.start < first + ticks_per_take) {
    at = F64(ticks_of_warm_up + played.start - first) * seconds_per_tick
    _ = band.play(played, at, at + F64(played.length) * seconds_per_tick)
  }

  samples = (await studio.start_rendering()).get_channel_data(0).list()
  samples[samples_in(ticks_of_warm_up, seconds_per_tick)..]
}

fn samples_in(ticks: Int, seconds_per_tick: F64) -> Int {
  (F64(ticks) * seconds_per_tick * F64(samples_per_second)).round().to_int()
    else panic("a medley lasts less than a minute")
}
