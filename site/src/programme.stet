// Turns an occasion and a number into a ceremony. The same pair always gives the same one.
import random
import ./ceremony { Ceremony, RouteBridge }
import ./composer { compose }
import ./country { Country, random_countries }
import ./harmony { Chord, progression }
import ./meter { cells_per_bar, cells_per_phrase, ticks_per_cell }
import ./occasion { Occasion }
import ./plan { Plan, PlannedRun }
import ./tune { Tune }

pub const highest_number = 999

pub type Number = Int where 1 <= it <= highest_number

// The bridges and the tunes are as long as the occasion promises, and the accompaniment ends with
// the tunes.
pub data Programme {
  occasion: Occasion,
  number: Number,
  ceremony: Ceremony,
  chords: List<Chord>,
  countries: List<Country>,
}
  where ceremony.route.all(bridge => bridge.closes() - bridge.opens() >= occasion.leeway())
    and ceremony.final_chord() == occasion.final_chord()
    and chords.size * ticks_per_cell == ceremony.length()

pub fn Programme.new(occasion: Occasion, number: Number) -> Programme {
  var rng = random.stream(number, Int(occasion))
  layout = Plan(occasion, edit rng)
  chords = progression(occasion.bars * cells_per_bar / cells_per_phrase, edit rng)
  tunes = compose(occasion.tunes, chords, layout.runs, edit rng)
  ceremony = Ceremony.of(tunes, route_bridges(layout.route, tunes))
    else panic("the composer writes every run of the route into both of its tunes")
  countries = random_countries(occasion.tunes, edit rng)
  Programme { occasion, number, ceremony, chords, countries }
}

// Returns the country whose anthem is the right one.
pub fn Programme.guest(self) -> Country { @countries[@ceremony.goal()] }

// Finds the notes that were composed for each run of a planned route.
fn route_bridges(route: [PlannedRun], tunes: [Tune]) -> List<RouteBridge> {
  var lane = 0
  var found = List<RouteBridge>()
  for run in route {
    lane = if lane == run.upper { run.lower } else { run.upper }
    notes = tunes[lane].notes.filter(note => run.covers(note.start / ticks_per_cell, lane))
    found.push(RouteBridge { to: lane, notes })
  }

  found
}
