// The most medals that the player has won at each occasion, which the browser keeps.
import json { Json }
import storage
import ./embarrassment { Medals }
import ./occasion { Occasion }

data Career { medals: Map<Text, Medals> = Map() }
Career is Json

live saved = storage.slot("career", Career {})

pub fn best(occasion: Occasion) -> Medals { @saved.value.medals.get(occasion.name) else 0 }

pub fn award(occasion: Occasion, won: Medals) {
  @saved.change(it => it.medals[occasion.name] = max(won, it.medals.get(occasion.name) else 0))
}

// Returns the easiest occasion among those with the fewest medals.
pub fn next_engagement() -> Occasion {
  Occasion.all.min_by(occasion => best(occasion)) else :courtesy
}
