// Gives the player the medals, and the best tour, that they've earned.
import ./best_tour
import ./career
import ./embarrassment { Verdict }
import ./game
import ./occasion { Occasion }
import ./tour { Tour }

// Once the result can't change, the player has its medals, whatever they do next.
tested claim if game.is_final_chord {
  career.best(game.programme.occasion) >= game.attempt.band.verdict().medals
}

// Call this once the ceremony that's showing is decided, with its tour if it's on one. It can be
// done any number of times.
pub fn award(on_tour: Tour?) {
  for (occasion, verdict) in results(on_tour) { career.award(occasion, verdict.medals) }
  if on_tour is some(played) and played.has_ended() { best_tour.consider(played) }
}

fn results(on_tour: Tour?) -> List<(Occasion, Verdict)> {
  played = on_tour else return [(game.programme.occasion, game.verdict)]
  played.stops().map(stop => (stop.occasion, stop.verdict()))
}
