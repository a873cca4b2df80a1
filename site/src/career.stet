// The most medals that the player has won at each occasion, which the browser keeps.
import json { Json }
import storage
import ./embarrassment { Medals }
import ./occasion { Occasion }

data Career { medals: Map<Text, Medals> = Map() }
Career is Json

fn Career.best(self, name: Str) -> Medals { @medals.get(name) else 0 }

// A result can only raise the best for its own occasion.
fn Career.award(edit self, name: Str, won: Medals) {
  claim @best(name) == max(won, old @best(name))
  claim every other, kept in old @medals { @best(other) >= kept }
  claim every other, _ in @medals { other == name or @best(other) == old @best(other) }

  @medals[name] = max(won, @best(name))
}

// This area outlasts a browser that's killed.
live saved = storage.slot("medals", Career {}, area: :unsent)

// Earlier versions of the page kept the medals here, and one may still be open in another tab.
live inherited = storage.slot("career", Career {})

task carry_over {
  restart on @inherited.value, @saved.value

  for occasion in Occasion.all {
    if best(occasion) > @saved.value.best(occasion.name) { award(occasion, best(occasion)) }
  }
}

// The first ceremony is chosen before anything has been carried over.
pub fn best(occasion: Occasion) -> Medals {
  max(@saved.value.best(occasion.name), @inherited.value.best(occasion.name))
}

pub fn award(occasion: Occasion, won: Medals) { @saved.change(it => it.award(occasion.name, won)) }

// Returns the easiest occasion among those with the fewest medals.
pub fn next_engagement() -> Occasion {
  Occasion.all.min_by(occasion => best(occasion)) else :courtesy
}
