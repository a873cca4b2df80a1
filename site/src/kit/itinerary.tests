// Ways to play Tour No. 1, stop by stop, to each kind of ending. A press is a country and a tick.
import ../occasion { Occasion }
import ../performance { Performance }
import ../programme { Programme }
import ../tour { Tour }

pub type Presses = List<(Text, Int)>

pub const smooth: List<Presses> = [
  [("Turnipstan", 54), ("Fjordinary", 80)],
  [("Turnipstan", 58), ("Drizzlemark", 106), ("Borschtia", 126)],
  [("Hedgemony", 82), ("Borschtia", 102), ("Blancmange", 130)],
  [("Umbrage", 53), ("Turnipstan", 77), ("Fjordinary", 149), ("Marzipania", 173)],
  [
    ("Umbrage", 29), ("Insomnia Minor", 77), ("Fjordinary", 173), ("Turnipstan", 221),
    ("West Dawdle", 273),
  ],
  [("East Pardon", 30), ("Fjordinary", 101), ("Vaguaria", 173)],
]

// This completes the tour, with 15, 40 and 40 from the first three stops.
pub const scraping_through: List<Presses> = [
  [("Turnipstan", 51), ("Fjordinary", 80)],
  [("Borschtia", 13)],
  [("Blancmange", 218)],
  smooth[3],
  smooth[4],
  smooth[5],
]

// These two are sent home from the second stop: for 30 and 70, and for the wrong anthem.
pub const too_rough: List<Presses> = [[("Turnipstan", 51), ("Fjordinary", 74)], [("Borschtia", 2)]]
pub const wrong_anthem: List<Presses> = [smooth[0], []]

// Plays these stops by the rules alone, as far as the last one's final chord.
pub fn toured(stops: [Presses]) -> Tour {
  var made = Tour(1)
  for i, presses in stops {
    if i > 0 { expect made.apply(:go_on) }
    expect made.apply(:take_baton)
    here = Programme(Occasion.all[i], 1)
    var band = Performance(here.ceremony.tunes)
    for (name, tick) in presses {
      band.switch_to(
        here.countries.find_where(land => land.name == name) else panic("{name}"),
        tick,
      )
      expect made.apply(:reach(tick))
      expect made.apply(:switch(band.switches.last() else panic("no switch")))
    }

    expect made.apply(:reach(here.ceremony.final_chord()))
  }

  made
}
