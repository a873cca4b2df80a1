// The state of the page, and everything that changes it.
import ./address
import ./arrangement { arrange }
import ./best_tour
import ./career
import ./logbook
import ./meter { count_in, ticks_per_beat }
import ./occasion { Occasion }
import ./paper
import ./performance { Performance, Switch, embarrassment_of, lane_after, performed }
import ./programme { Number, Programme, highest_number }
import ./runs { all_bridges, runs_ahead, runs_taken, suggested_lane }
import ./speaker
import ./tour { Step, Stop, Tour }

// After a performance, the player's medley is replayed, and a smooth route can be demonstrated.
pub type Phase = briefing | performing | paused | replaying | demonstrating | finished

const reaction_time = 3 * ticks_per_beat
const run_up = 2 * ticks_per_beat

pub var programme = address.linked_programme() else suggested_programme()
pub var phase = Phase.briefing
var attempt = Performance(@programme.ceremony.tunes)

// The tour that's showing, if this ceremony is one of its stops.
pub var tour: Tour? = none

// How far the music has got, in ticks.
pub var position = 0.0

// The lane that the player has moved the pointer to, since the last switch.
var aim: Int? = none

// After a pause the band takes a run-up, and can't be switched until it's back at this tick.
var paused_at = count_in

pub live length = @programme.ceremony.length()
pub live goal = @programme.ceremony.goal()
pub live bridges = all_bridges(@programme.ceremony.tunes)
pub live tick = @position.floor().to_int_clamped(count_in, @length)
pub live is_final_chord = @tick >= @programme.ceremony.final_chord()
live is_over = @phase is :replaying | :demonstrating | :finished
pub live has_paper = @phase is :replaying | :finished
pub live is_marked = @is_over or @programme.occasion.is_marked()

// The performance that's being seen and heard.
pub live band = if @phase == :demonstrating {
  @programme.ceremony.played_perfectly()
} else {
  @attempt
}

pub live sounds = arrange(@band, @programme.chords)
pub live verdict = @band.verdict()
pub live runs = if @is_over { runs_taken(@band) } else { runs_ahead(@band) }

// A switch shows as soon as it's ordered, but in a playback it waits for its turn.
live switches_so_far = @band.switches.filter(change => not @is_over or change.at <= @tick)
pub live lane = lane_after(@switches_so_far)
live carried_over = @tour?.total_before(@programme.occasion) else 0
pub live embarrassment = @carried_over + embarrassment_of(@switches_so_far)

// The latest switch, for as long as the delegation is reacting to it.
pub live fresh_switch: Switch? =
  @switches_so_far.last_where(change => @tick < change.at + reaction_time)

pub live can_switch = @phase == :performing and @tick >= @paused_at and @attempt.can_switch(@tick)
pub live pointer = pointed_lane()

// How far the band has got. During a run-up, that's the tick that it leads to.
live reached = max(@paused_at, @tick)

// A tour has one go at each stop, and never takes back a switch.
pub live can_go_back =
  @phase is :performing | :paused and @tour is none and @reached < @programme.ceremony.final_chord()

// What's proved of a ceremony holds on the page only while the band has that ceremony's tunes.
tested claim @attempt.tunes == @programme.ceremony.tunes
tested claim not (@can_switch and @is_final_chord)
tested claim not (@can_go_back and (@is_final_chord or @tour is not none))

// Once the result can't change, the player has its medals, whatever they do next.
tested claim if @is_final_chord {
  career.best(@programme.occasion) >= @attempt.verdict().medals
}

// What the band has played at a stop is what the tour has kept, and only an open stop can change.
tested claim if @tour is some(shown) {
  @programme.number == shown.number
    and @attempt.switches == shown.stops()[Int(@programme.occasion)].switches
    and (not @can_switch or (shown.stage == :under_way and @tick == shown.reached))
}

fn pointed_lane() -> Int? {
  if @is_over { return none }
  if @aim is none { suggested_lane(@band, @runs, @tick) } else { @aim }
}

// How many notes would have matched, if the player pressed now.
pub live matching = matched_now() else 0

fn matched_now() -> Size? {
  @band.medley.matched(try @band.medley.index_at(@tick), @band.tunes[try @pointer])
}

// A newcomer always gets the same gentle ceremony.
fn suggested_programme() -> Programme {
  if career.best(:courtesy) == 0 { return Programme(:courtesy, 1) }
  Programme(career.next_engagement(), 1 + Random.below(highest_number))
}

// Opens any ceremony of this kind but the one that's showing.
pub fn open_new(occasion: Occasion) {
  @programme =
    Programme(occasion, 1 + (@programme.number + Random.below(highest_number - 1)) % highest_number)
  start_afresh()
  @phase = :briefing
  @position = 0.0
  speaker.hush()
}

fn start_afresh() {
  @tour = none
  @attempt = Performance(@programme.ceremony.tunes)
  @aim = none
  @paused_at = count_in
  paper.turn_to_new_sheet()
  address.link_to_programme(@programme)
}

pub fn begin() {
  start_afresh()
  play_from_top(:performing)
}

task open_linked_tour {
  if address.linked_tour() is some(number) { open_tour(number) }
}

pub fn open_tour(number: Number) {
  show_tour(logbook.find(number))
  address.link_to_tour(number)
}

task follow_other_tabs {
  restart on logbook.kept

  seen = @tour else return
  latest = logbook.find(seen.number)
  if latest != seen { show_tour(latest) }
}

// Shows a tour where it has got to, with the band silent.
fn show_tour(shown: Tour) {
  @tour = shown
  show_stop(shown.number, shown.current)
  (@phase, @position) = match shown.stage {
    :briefing => (Phase.briefing, 0.0)
    :under_way => (Phase.paused, F64(shown.reached))
    :decided | :closed => (Phase.finished, F64(@length))
  }

  @aim = none
  @paused_at = shown.reached
  paper.turn_to_new_sheet()
  speaker.hush()
  honor(shown)
}

fn show_stop(number: Number, stop: Stop) {
  if (@programme.occasion, @programme.number) != (stop.occasion, number) {
    @programme = Programme(stop.occasion, number)
  }

  @attempt = performed(@programme.ceremony.tunes, stop.switches)
}

// This can be done any number of times. It's done again whenever a paper is shown, in case the
// browser kept the tour and lost what it had earned.
fn honor(shown: Tour) {
  if not shown.is_decided() { return }
  for stop in shown.stops() { career.award(stop.occasion, stop.verdict().medals) }
  if shown.has_ended() { best_tour.consider(shown) }
}

// On a tour, a step only counts once it's in the logbook. If that refuses it, another tab has got
// there first, so this shows the tour as it now is, and returns false.
fn log(step: Step, given_up: Number? = none) -> Bool {
  seen = @tour else return true
  next = logbook.apply(seen, step, given_up) else {
    show_tour(logbook.find(seen.number))
    return false
  }

  @tour = next
  honor(next)
  true
}

pub fn begin_stop(given_up: Number?) {
  if @phase == :briefing and log(:take_baton, given_up) { play_from_top(:performing) }
}

// Leads on from a stop's paper.
pub fn go_on() {
  if log(:go_on) and @tour is some(next) { show_tour(next) }
}

pub fn tour_again(ended: Tour) {
  logbook.restart(ended)
  open_tour(ended.number)
}

// Plays a medley from the special edition, on its own ribbons.
pub fn replay_stop(stop: Stop) {
  show_stop(@programme.number, stop)
  replay()
}

pub fn replay() { play_from_top(:replaying) }

pub fn demonstrate() { play_from_top(:demonstrating) }

pub fn stop_playback() {
  finish_playback()
  speaker.hush()
}

// After an earlier stop's medley, the gauge and the map go back to where the tour ended.
fn finish_playback() {
  if @tour is some(shown) { show_stop(shown.number, shown.current) }
  @phase = :finished
  @position = F64(@length)
}

fn play_from_top(next: Phase) {
  @position = F64(count_in)
  play(next)
}

fn play(next: Phase) {
  @phase = next
  speaker.start(@programme.occasion.seconds_per_tick(), @tick)
}

pub fn pause() {
  if @phase != :performing { return }
  @phase = :paused
  @paused_at = @reached
  speaker.hush()
}

pub fn resume() {
  if @phase != :paused { return }
  if @tour?.stage == :under_way and not log(:take_baton) { return }
  @position = F64(max(@paused_at - run_up, count_in))
  play(:performing)
}

pub fn go_back() {
  if not @can_go_back { return }
  pause()
  @paused_at = @attempt.go_back(@reached) else panic("the final chord hasn't begun")
  @position = F64(@paused_at)
  @aim = none
}

// Moves the pointer up or down by one ribbon, passing over the one that's being played.
pub fn move_pointer(step: Int) {
  count = @band.tunes.size
  next = ((@pointer else @lane) + step).floor_mod(count)
  @aim = if next == @lane { (next + step).floor_mod(count) } else { next }
}

pub fn press() {
  if @pointer is some(target) { switch_to(target) }
}

pub fn switch_to(target: Int) {
  if not @can_switch or target == @lane { return }
  before = @sounds
  @attempt.switch_to(target, @tick)
  @aim = none
  if @attempt.switches.last() is some(made) and log(:switch(made)) {
    speaker.revise(before, @sounds, made.at)
  }
}

task keep_time {
  run while @phase is :performing | :replaying | :demonstrating

  var last_frame = await Window.next_frame()
  loop {
    now = await Window.next_frame()

    // If the page stalls, the band waits for it, so that no bridge slips by unseen.
    seconds = min(now - last_frame, 250.0) / 1000.0
    last_frame = now
    advance(seconds)
  }
}

fn advance(seconds: F64) {
  was_undecided = @phase == :performing and not @is_final_chord
  @position = min(@position + seconds / @programme.occasion.seconds_per_tick(), F64(@length))
  if @tour is some(shown) and shown.stage == :under_way and @tick > shown.reached {
    if not log(:reach(@tick)) { return }
  }

  if was_undecided and @is_final_chord { career.award(@programme.occasion, @verdict.medals) }
  speaker.follow(@sounds, @position)
  if @tick == @length { reach_end() }
}

fn reach_end() {
  if @phase == :performing { replay() } else { finish_playback() }
}

task pause_when_hidden {
  loop {
    await Window.wait_for(["visibilitychange"])

    // A playback has been waiting for frames while its notes ran out, so it has to come back in.
    if Window.is_visible() { speaker.hush() } else { pause() }
  }
}
