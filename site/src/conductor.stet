// What the player asks of the band, wherever a tour has a say in it.
import ./address
import ./game
import ./meter { count_in }
import ./occasion { Occasion }
import ./paper
import ./pointer
import ./programme { Number, highest_number }
import ./speaker
import ./tour { Stop }
import ./touring

// A tour has one go at each stop, and never takes back a switch.
pub live can_go_back = game.phase is :performing | :paused
  and touring.shown is none
  and game.reached < game.programme.ceremony.final_chord()

tested claim not (@can_go_back and (game.is_final_chord or touring.shown is not none))

fn open_single(occasion: Occasion, number: Number) {
  touring.leave()
  game.load(occasion, number)
  paper.turn_to_new_sheet()
  address.link_to_programme(game.programme)
}

// Opens any ceremony of this kind but the one that's showing.
pub fn open_new(occasion: Occasion) {
  number = 1 + (game.programme.number + Random.below(highest_number - 1)) % highest_number
  open_single(occasion, number)
  game.stop_at(:briefing, 0)
}

// Plays the single ceremony that's showing, from the top.
pub fn begin() {
  open_single(game.programme.occasion, game.programme.number)
  game.play_from(:performing, count_in)
}

pub fn begin_stop(given_up: Number?) {
  if game.phase != :briefing { return }
  touring.record(:take_baton, given_up) catch overtaken { return touring.show(overtaken.latest) }
  game.play_from(:performing, count_in)
}

pub fn resume() {
  if game.phase != :paused { return }

  // A stop that's paused in its final chord is already decided, and has no baton to take.
  if touring.shown?.stage == :under_way {
    touring.record(:take_baton) catch overtaken { return touring.show(overtaken.latest) }
  }

  game.take_run_up()
}

pub fn go_back() {
  if @can_go_back { game.rewind() }
}

pub fn press() {
  if pointer.lane is some(target) { switch_to(target) }
}

pub fn switch_to(target: Int) {
  before = game.sounds
  made = game.order_switch(target) else return
  touring.record(:switch(made)) catch overtaken { return touring.show(overtaken.latest) }
  speaker.revise(before, game.sounds, made.at)
}

// Plays a medley from the special edition, on its own ribbons.
pub fn replay_stop(stop: Stop) {
  load_stop(stop)
  game.replay()
}

pub fn stop_playback() {
  finish_playback()
  speaker.hush()
}

// After an earlier stop's medley, the gauge and the map go back to where the tour ended.
pub fn finish_playback() {
  if touring.shown is some(shown) { load_stop(shown.current) }
  game.finish()
}

fn load_stop(stop: Stop) {
  game.load(stop.occasion, game.programme.number, switches: stop.switches)
}
