// What the delegation makes of a switch, and of the whole ceremony.

// A switch goes unnoticed if at least this many notes in a row matched.
pub const smooth_run = 3

// This much embarrassment is a diplomatic incident.
pub const incident = 100

pub table Reaction | embarrassment: Size | label: Str {
  unnoticed        | 0                   | "Nobody noticed"
  eyebrow          | 15                  | "An eyebrow rose"
  murmur           | 40                  | "The guests murmured"
  gasp             | 70                  | "Everybody gasped"
}

pub table reaction_to(matched: Size) -> Reaction {
  0    => :gasp
  1    => :murmur
  2    => :eyebrow
  else => :unnoticed
}

pub proof fn matching_more_embarrasses_less(fewer: Size, more: Size) {
  require fewer < more
  claim (reaction_to(fewer).embarrassment == 0) == (fewer >= smooth_run)
  claim fewer >= smooth_run or reaction_to(more).embarrassment < reaction_to(fewer).embarrassment
}

pub type Medals = Int where 0 <= it <= 3

pub table Verdict | medals: Medals {
  flawless        | 3
  passable        | 2
  awkward         | 1
  scandal         | 0
  wrong_anthem    | 0
}

pub fn verdict(has_arrived: Bool, embarrassment: Int) -> Verdict {
  proved require embarrassment >= 0

  // The figures are written out, so that a change to a constant can't move these lines unnoticed.
  claim (result.medals == 3) == (has_arrived and embarrassment == 0)
  claim (result.medals == 2) == (has_arrived and 0 < embarrassment < 40)
  claim (result.medals == 1) == (has_arrived and 40 <= embarrassment < 100)
  claim (result.medals == 0) == (not has_arrived or embarrassment >= 100)
  claim (result == :wrong_anthem) == not has_arrived

  if not has_arrived { return :wrong_anthem }
  if embarrassment == 0 { return :flawless }
  if embarrassment < Reaction.murmur.embarrassment { return :passable }
  if embarrassment < incident { :awkward } else { :scandal }
}

pub proof fn doing_better_never_wins_less(has_arrived: Bool, less: Int, more: Int) {
  require 0 <= less <= more
  claim verdict(has_arrived, less).medals >= verdict(has_arrived, more).medals
  claim verdict(true, more).medals >= verdict(false, less).medals
}

expect [0, 15, 30, 40, 95, 100].map(total => verdict(true, total).medals) == [3, 2, 2, 1, 1, 0]
