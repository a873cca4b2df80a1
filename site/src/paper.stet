// The sheet of paper that lies over the ribbons, with a briefing, a report or a special edition.

// This counts the times that a ceremony or a tour has been opened, so that each gets a fresh sheet,
// and not one that's scrolled to where the last was left.
pub var sheet = 0

// The paper can be put aside, to watch the ribbons under it. Each new one is opened.
pub var is_aside = false

pub fn turn_to_new_sheet() {
  @sheet += 1
  @is_aside = false
}

pub fn toggle() { @is_aside = not @is_aside }
