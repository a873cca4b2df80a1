// Saves a medley as a file, by having the band play it again where nobody can hear.
import browser
import ./arrangement { Sound }
import ./synthesizer { Synthesizer }
import ./wav

const samples_per_second = 44_100
const seconds_of_echo = 1.5

pub fn download(sounds: [Sound], seconds_per_tick: F64, name: Str) {
  ticks = sounds.map(played => played.start + played.length).max() else 0
  seconds = F64(ticks) * seconds_per_tick + seconds_of_echo
  studio = OfflineAudioContext(1, (seconds * F64(samples_per_second)).ceil(), samples_per_second)
  band = Synthesizer(studio)
  for played in sounds {
    is_count_in = played.start < 0
    if not is_count_in {
      _ = band.play(played, F64(played.start) * seconds_per_tick, seconds_per_tick)
    }
  }

  samples = (await studio.start_rendering()).get_channel_data(0).list()
  Files.download(File([Uint8Array(wav.encode(samples, samples_per_second))], "{name}.wav"))
}
