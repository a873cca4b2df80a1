// The one tour that the browser keeps, for all of its tabs.
import json { Json }
import storage
import ./programme { Number }
import ./tour { Step, Tour, follows }

data Logbook { kept: Tour? = none }
Logbook is Json

// Any tour but the kept one is at its first briefing.
fn Logbook.find(self, number: Number) -> Tour {
  if @kept is some(kept) and kept.number == number { kept } else { Tour(number) }
}

// Returns the number of the unfinished tour that beginning this one would replace.
fn Logbook.at_stake(self, number: Number) -> Number? {
  other = try @kept
  if other.number == number or other.has_ended() { none } else { other.number }
}

// Takes a step from `seen`, which is the tour as one tab has it, and returns the tour after that. A
// tab that has fallen behind is refused, since it would be playing a copy.
fn Logbook.apply(edit self, seen: Tour, step: Step, given_up: Number?) -> Tour? {
  claim if result is none { identical(self, old self) } else { @kept == result }
  claim if result is some(now) { seen == (old self).find(seen.number) and follows(now, seen) }

  // A tab that's up to date can always take the baton for an open stop, unless that needs asking.
  spec needs_asking = old @kept is some(other)
    and other.number != seen.number
    and not other.has_ended()
    and given_up != other.number
  claim if step == :take_baton and seen == (old self).find(seen.number) {
    (result is none) == (seen.is_decided() or needs_asking)
  }

  // A tour is only replaced by taking the baton in another, once it has ended or been given up.
  claim if result is some(now) and old @kept is some(was) {
    if now.number == was.number {
      follows(now, was)
    } else {
      step == :take_baton and (was.has_ended() or given_up == was.number)
    }
  }

  if seen != @find(seen.number) { return none }
  if @at_stake(seen.number) is some(number) and given_up != number { return none }
  var next = copy seen
  if not next.apply(step) { return none }
  @kept = next
  next
}

// Only a tour that has ended can be started afresh, and only if it's the one that the player saw.
fn Logbook.restart(edit self, seen: Tour) {
  spec may = old @kept is some(was) and was == seen and was.has_ended()
  claim if may { @kept == Tour(seen.number) } else { identical(self, old self) }

  if @kept == seen and seen.has_ended() { @kept = Tour(seen.number) }
}

// This area outlasts a browser that's killed, which would otherwise take back a minute of play.
live saved = storage.slot("tour", Logbook {}, area: :unsent)
pub live kept = @saved.value.kept

pub fn find(number: Number) -> Tour { @saved.value.find(number) }

// A tab that was frozen may not have heard of the latest save.
pub fn at_stake(number: Number) -> Number? {
  @saved.read_again()
  @saved.value.at_stake(number)
}

pub fn apply(seen: Tour, step: Step, given_up: Number?) -> Tour? {
  @saved.change(it => it.apply(seen, step, given_up))
}

pub fn restart(seen: Tour) { @saved.change(it => it.restart(seen)) }
