// The six kinds of ceremony, from the easiest to the hardest.

// `hops` is how many smooth switches it takes to reach the right anthem, and `detours` is how many
// other shared passages the plan tries to add. `brevity` is the chance that a passage is a short
// one.
pub table Occasion | title: Str | tunes: Int | bars: Int | tempo: Int | hops: Int | detours: Int
    | brevity: F64 {
  courtesy | "Courtesy Call"    | 3 | 8  | 84  | 2 | 0  | 0.0
  trade    | "Trade Mission"    | 4 | 12 | 92  | 3 | 2  | 0.0
  state    | "State Visit"      | 5 | 16 | 100 | 3 | 7  | 0.3
  wedding  | "Royal Wedding"    | 5 | 16 | 112 | 4 | 8  | 0.6
  summit   | "Peace Summit"     | 6 | 20 | 126 | 5 | 12 | 0.9
  midnight | "Midnight Arrival" | 4 | 16 | 92  | 3 | 5  | 0.2
}

// At midnight the shared passages aren't marked, so the player has to spot them.
pub fn Occasion.is_marked(self) -> Bool { self != :midnight }

pub fn Occasion.next(self) -> Occasion? { Occasion.all.get(Int(self) + 1) }

pub fn Occasion.seconds_per_tick(self) -> F64 { 15.0 / F64(@tempo) }
