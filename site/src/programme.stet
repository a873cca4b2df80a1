// Turns an occasion and a number into a ceremony. The same pair always gives the same one.
import random
import ./ceremony { Ceremony, Crossing }
import ./composer { compose }
import ./country { Country, random_countries }
import ./harmony { Chord, progression }
import ./meter { cells_per_bar, cells_per_phrase, ticks_per_cell }
import ./occasion { Occasion }
import ./plan { Passage, Plan }
import ./tune { Tune }

pub const highest_number = 999

pub type Number = Int where 1 <= it <= highest_number

// The bridges and the tunes are as long as the occasion promises, and the accompaniment ends with
// the tunes.
pub data Programme {
  occasion: Occasion,
  number: Number,
  ceremony: Ceremony,
  chords: List<Chord>,
  countries: List<Country>,
}
  where ceremony.route.all(crossing => crossing.closes() - crossing.opens() >= occasion.leeway())
    and ceremony.final_chord() == occasion.final_chord()
    and chords.size * ticks_per_cell == ceremony.length()

pub fn Programme.new(occasion: Occasion, number: Number) -> Programme {
  var rng = random.stream(number, Int(occasion))
  layout = Plan(occasion, edit rng)
  chords = progression(occasion.bars * cells_per_bar / cells_per_phrase, edit rng)
  tunes = compose(occasion.tunes, chords, layout.passages, edit rng)
  ceremony = Ceremony.of(tunes, crossings(layout.route, tunes))
    else panic("the composer writes every passage of the route into both of its tunes")
  countries = random_countries(occasion.tunes, edit rng)
  Programme { occasion, number, ceremony, chords, countries }
}

// Returns the country whose anthem is the right one.
pub fn Programme.guest(self) -> Country { @countries[@ceremony.goal()] }

// Finds the notes of each passage along a route.
fn crossings(route: [Passage], tunes: [Tune]) -> List<Crossing> {
  var lane = 0
  var found = List<Crossing>()
  for passage in route {
    lane = if lane == passage.upper { passage.lower } else { passage.upper }
    notes = tunes[lane].notes.filter(note => passage.covers(note.start / ticks_per_cell, lane))
    found.push(Crossing { to: lane, notes })
  }

  found
}
