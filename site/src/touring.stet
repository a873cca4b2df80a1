// The tour that this tab is showing, which is kept in step with the logbook and the other tabs.
import ./address
import ./game
import ./honors
import ./logbook
import ./paper
import ./programme { Number }
import ./tour { Step, Tour }

// This is none in a single ceremony.
pub var shown: Tour? = none

// What the gauge reads, which on a tour takes in the earlier stops.
pub live total_embarrassment = @carried_over + game.embarrassment
live carried_over = @shown?.total_before(game.programme.occasion) else 0

// What the band has played at a stop is what the tour has kept, and only an open stop can change.
tested claim if @shown is some(shown) {
  game.programme.number == shown.number
    and game.attempt.band.switches == shown.stops()[Int(game.programme.occasion)].switches
    and (not game.can_switch or (shown.stage == :under_way and game.tick == shown.reached))
}

task open_linked_tour {
  if address.linked_tour() is some(number) { open(number) }
}

task follow_other_tabs {
  restart on logbook.kept

  seen = @shown else return
  latest = logbook.find(seen.number)
  if latest != seen { show(latest) }
}

pub fn open(number: Number) {
  show(logbook.find(number))
  address.link_to_tour(number)
}

pub fn leave() { @shown = none }

// Shows a tour where it has got to, with the band silent.
pub fn show(latest: Tour) {
  @shown = latest
  stop = latest.current
  game.load(stop.occasion, latest.number, switches: stop.switches, paused_at: latest.reached)
  match latest.stage {
    :briefing => game.stop_at(:briefing, 0)
    :under_way => game.stop_at(:paused, latest.reached)
    :decided | :closed => game.stop_at(:finished, game.length)
  }

  paper.turn_to_new_sheet()

  // The browser may have kept the tour and lost what it had earned.
  if latest.is_decided() { honors.award(@shown) }
}

// Another tab has got there first, and `latest` is the tour as it now is.
pub data Overtaken { latest: Tour }

// On a tour, a step only counts once it's in the logbook, and this fails with Overtaken if that
// refuses it. A single ceremony has nothing to record.
pub fn record(step: Step, given_up: Number? = none) {
  seen = @shown else return
  next = logbook.apply(seen, step, given_up)
    else fail Overtaken { latest: logbook.find(seen.number) }
  @shown = next
}

// Leads on from a stop's paper.
pub fn go_on() {
  record(:go_on) catch overtaken { return show(overtaken.latest) }
  if @shown is some(next) { show(next) }
}

pub fn start_again(ended: Tour) {
  logbook.restart(ended)
  open(ended.number)
}
