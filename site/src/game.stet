// The ceremony that's showing, and how far the band has got with it. This knows nothing of tours,
// so the views ask conductor.stet for anything that a tour has a say in.
import ./address
import ./arrangement { arrange }
import ./career
import ./meter { count_in, ticks_per_beat }
import ./occasion { Occasion }
import ./performance { Performance, Switch, embarrassment_of, lane_after, performed }
import ./programme { Number, Programme, highest_number }
import ./runs { all_bridges, runs_ahead, runs_taken }
import ./speaker

// After a performance, the player's medley is replayed, and a smooth route can be demonstrated.
pub type Phase = briefing | performing | paused | replaying | demonstrating | finished

// The player's go at a ceremony. Loading one, or going back, replaces the whole of it.
pub data Attempt {
  band: Performance,

  // After a pause the band takes a run-up, and can't be switched until it's back at this tick.
  paused_at: Int = count_in,

  // The lane that the player has moved the pointer to, since the last switch.
  aim: Int? = none,
}

const reaction_time = 3 * ticks_per_beat
const run_up = 2 * ticks_per_beat

pub var programme = address.linked_programme() else suggested_programme()
pub var attempt = Attempt { band: Performance(@programme.ceremony.tunes) }

// These say what the music is doing, and how far it has got, in ticks.
pub var phase = Phase.briefing
pub var position = 0.0

pub live length = @programme.ceremony.length()
pub live goal = @programme.ceremony.goal()
pub live bridges = all_bridges(@programme.ceremony.tunes)
pub live tick = @position.floor().to_int_clamped(count_in, @length)
pub live is_final_chord = @tick >= @programme.ceremony.final_chord()
pub live is_over = @phase is :replaying | :demonstrating | :finished
pub live has_paper = @phase is :replaying | :finished
pub live is_marked = @is_over or @programme.occasion.is_marked()

// How far the band has got. During a run-up, that's the tick that it leads to.
pub live reached = max(@attempt.paused_at, @tick)

// The performance that's being seen and heard.
pub live band = if @phase == :demonstrating {
  @programme.ceremony.played_perfectly()
} else {
  @attempt.band
}

pub live sounds = arrange(@band, @programme.chords)
pub live verdict = @band.verdict()
pub live runs = if @is_over { runs_taken(@band) } else { runs_ahead(@band) }

// A switch shows as soon as it's ordered, but in a playback it waits for its turn.
live switches_so_far = @band.switches.filter(change => not @is_over or change.at <= @tick)
pub live lane = lane_after(@switches_so_far)
pub live embarrassment = embarrassment_of(@switches_so_far)

// The latest switch, for as long as the delegation is reacting to it.
pub live fresh_switch: Switch? =
  @switches_so_far.last_where(change => @tick < change.at + reaction_time)

pub live can_switch =
  @phase == :performing and @tick >= @attempt.paused_at and @attempt.band.can_switch(@tick)

// What's proved of a ceremony holds on the page only while the band has that ceremony's tunes.
tested claim @attempt.band.tunes == @programme.ceremony.tunes
tested claim not (@can_switch and @is_final_chord)

// A newcomer always gets the same gentle ceremony.
fn suggested_programme() -> Programme {
  if career.best(:courtesy) == 0 { return Programme(:courtesy, 1) }
  Programme(career.next_engagement(), 1 + Random.below(highest_number))
}

// Gives the band a ceremony, with these switches already made.
pub fn load(
  occasion: Occasion,
  number: Number,
  switches: [Switch] = [],
  paused_at: Int = count_in,
) {
  if (@programme.occasion, @programme.number) != (occasion, number) {
    @programme = Programme(occasion, number)
  }

  @attempt = Attempt { band: performed(@programme.ceremony.tunes, switches), paused_at }
}

fn move_to(next: Phase, at: Int) {
  @phase = next
  @position = F64(at)
}

pub fn play_from(next: Phase, at: Int) {
  move_to(next, at)
  speaker.start(@programme.occasion.seconds_per_tick(), at)
}

pub fn stop_at(next: Phase, at: Int) {
  move_to(next, at)
  speaker.hush()
}

// This lets the final chord ring on.
pub fn finish() { move_to(:finished, @length) }

pub fn advance(seconds: F64) {
  @position = min(@position + seconds / @programme.occasion.seconds_per_tick(), F64(@length))
}

pub fn pause() {
  if @phase != :performing { return }
  @phase = :paused
  @attempt.paused_at = @reached
  speaker.hush()
}

pub fn take_run_up() {
  play_from(:performing, max(@attempt.paused_at - run_up, count_in))
}

pub fn rewind() {
  var rewound = @attempt.band
  paused_at = rewound.go_back(@reached) else panic("the final chord hasn't begun")
  @attempt = Attempt { band: rewound, paused_at }
  stop_at(:paused, paused_at)
}

pub fn aim_at(target: Int) { @attempt.aim = target }

// Returns none if the band can't make this switch just now.
pub fn order_switch(target: Int) -> Switch? {
  if not @can_switch or target == @lane { return none }
  @attempt.band.switch_to(target, @tick)
  @attempt.aim = none
  @attempt.band.switches.last()
}

pub fn replay() { play_from(:replaying, count_in) }

pub fn demonstrate() { play_from(:demonstrating, count_in) }
