// The six kinds of ceremony, from the easiest to the hardest.
import ./meter { ticks_per_bar, ticks_per_beat }

// `hops` is how many smooth switches it takes to reach the right anthem, and `detours` is how many
// other runs of shared notes the plan tries to add. `brevity` is the chance that a run is brief.
pub table Occasion | title: Str | tunes: Int | bars: Int | tempo: Int | hops: Int | detours: Int
    | brevity: F64 {
  courtesy | "Courtesy Call"    | 3 | 8  | 84  | 2 | 0  | 0.0
  trade    | "Trade Mission"    | 4 | 12 | 92  | 3 | 2  | 0.0
  state    | "State Visit"      | 5 | 16 | 100 | 3 | 7  | 0.3
  wedding  | "Royal Wedding"    | 5 | 16 | 112 | 4 | 8  | 0.6
  summit   | "Peace Summit"     | 6 | 20 | 126 | 5 | 12 | 0.9
  midnight | "Midnight Arrival" | 4 | 16 | 92  | 3 | 5  | 0.2
}

// Each bridge of the route stays open for at least this many ticks.
pub fn Occasion.leeway(self) -> Int {
  if self is :courtesy | :trade { 2 * ticks_per_beat } else { ticks_per_beat }
}

// However quick the march, that's long enough for a person: 450 milliseconds, and 1.3 seconds for
// a beginner. A tick lasts for 15,000 milliseconds divided by the tempo.
claim every occasion: Occasion {
  occasion.leeway() * 15_000 / occasion.tempo >= if Int(occasion) < 2 { 1300 } else { 450 }
}

// At midnight the bridges aren't marked during play, so the player has to learn the map
// in the briefing, and then spot them.
pub fn Occasion.is_marked(self) -> Bool { self != :midnight }

pub fn Occasion.final_chord(self) -> Int { (@bars - 1) * ticks_per_bar }

pub fn Occasion.next(self) -> Occasion? { Occasion.all.get(Int(self) + 1) }

pub fn Occasion.seconds_per_tick(self) -> F64 { 15.0 / F64(@tempo) }
