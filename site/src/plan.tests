test "runs are only of use in the order that they come" {
  expect fewest_switches([joining(1, 2, 6, :long), joining(0, 1, 3, :brief)], 3) == 2
  expect fewest_switches([joining(0, 1, 6, :long), joining(1, 2, 3, :long)], 3) == 3
  expect fewest_switches([joining(0, 2, 3, :tease)], 3) == 1
}

test "a plan has no shortcut, and never asks two things of a tune" (occasion: Occasion, seed: u32) {
  var rng = random.new(seed)
  made = Plan(occasion, edit rng)
  expect fewest_switches(made.route, occasion.tunes) == occasion.hops
  expect fewest_switches(made.runs, occasion.tunes) == occasion.hops
  for cell in 0..(occasion.bars * 2) {
    most = if cell / 2 == occasion.bars - 1 { 0 } else { 1 }
    for lane in 0..occasion.tunes {
      expect made.runs.count(run => run.covers(cell, lane)) <= most
    }
  }
}
