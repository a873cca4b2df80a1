// Decides where the tunes will agree, before a note of them is composed.
import random { Rng }
import ./meter { cells_per_bar }
import ./occasion { Occasion }

// A long run leaves at least two beats in which to switch, and a brief one leaves one. A tease
// has only two notes, which is one too few.
pub table Kind | cells: Int {
  long         | 2
  brief        | 1
  tease        | 1
}

// The tunes in two lanes are to share their notes, starting at `cell`. Unless it's a tease, that
// will make a bridge.
pub data PlannedRun { cell: Int, upper: Int, lower: Int, kind: Kind }

pub fn PlannedRun.covers(self, cell: Int, lane: Int) -> Bool {
  @cell <= cell < @cell + @kind.cells and (lane == @upper or lane == @lower)
}

// `route` leads from the first lane to the last. `runs` has the route's, and all the others.
pub data Plan { route: List<PlannedRun>, runs: List<PlannedRun> }

pub fn Plan.new(occasion: Occasion, edit rng: Rng) -> Plan {
  route = random_route(occasion, edit rng)
  var runs = copy route
  for _ in 0..(occasion.detours * 20) {
    if runs.size == route.size + occasion.detours { break }
    detour = random_detour(occasion, edit rng)
    if fits(detour, runs, occasion) { runs.push(detour) }
  }

  Plan { route, runs }
}

// A run can start only at every third cell, which leaves a breath between one and the next.
const slot_spacing = 3

fn slots(occasion: Occasion) -> List<Int> {
  last_start = (occasion.bars - 1) * cells_per_bar - Kind.long.cells
  List.filled_by(last_start / slot_spacing, slot => (slot + 1) * slot_spacing)
}

// Each hop gets its own stretch of the ceremony, so that the route lasts until near the end.
fn random_route(occasion: Occasion, edit rng: Rng) -> List<PlannedRun> {
  between = List.filled_by(occasion.tunes - 2, lane => lane + 1)
  lanes = [0] + rng.sample(between, occasion.hops - 1) + [occasion.tunes - 1]
  cells = slots(occasion)
  List.filled_by(occasion.hops, hop => {
    first = hop * cells.size / occasion.hops
    last = (hop + 1) * cells.size / occasion.hops - 1
    cell = cells[rng.between(first, last)]
    joining(lanes[hop], lanes[hop + 1], cell, random_kind(occasion, edit rng))
  })
}

fn random_detour(occasion: Occasion, edit rng: Rng) -> PlannedRun {
  cells = slots(occasion)
  lanes = rng.sample(List.filled_by(occasion.tunes, lane => lane), 2)
  kind = if rng.chance(0.2) { Kind.tease } else { random_kind(occasion, edit rng) }
  joining(lanes[0], lanes[1], cells[rng.below(cells.size)], kind)
}

fn random_kind(occasion: Occasion, edit rng: Rng) -> Kind {
  if rng.chance(occasion.brevity) { :brief } else { :long }
}

fn joining(a: Int, b: Int, cell: Int, kind: Kind) -> PlannedRun {
  PlannedRun { cell, upper: min(a, b), lower: max(a, b), kind }
}

// A detour mustn't be a shortcut, and it's dull for two tunes to meet more than twice.
fn fits(detour: PlannedRun, runs: [PlannedRun], occasion: Occasion) -> Bool {
  runs.all(other => are_apart(detour, other))
    and runs.count(other => other.upper == detour.upper and other.lower == detour.lower) < 2
    and fewest_switches(runs + [detour], occasion.tunes) == occasion.hops
}

// Runs at the same moment mustn't share a tune, or overlap on the map.
fn are_apart(a: PlannedRun, b: PlannedRun) -> Bool {
  a.cell != b.cell or a.lower < b.upper or b.lower < a.upper
}

// Returns the fewest smooth switches that reach the last lane, or `lanes` if none do. A tease
// counts too, since the note before it may happen to match.
fn fewest_switches(runs: [PlannedRun], lanes: Int) -> Int {
  var fewest = List.filled(lanes, lanes)
  fewest[0] = 0
  for run in runs.sorted_by(run => run.cell) {
    across = min(fewest[run.upper], fewest[run.lower]) + 1
    fewest[run.upper] = min(fewest[run.upper], across)
    fewest[run.lower] = min(fewest[run.lower], across)
  }

  fewest[lanes - 1]
}
