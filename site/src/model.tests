// Plays whole ceremonies on the page, beside a model that's written from README.md's rules. The
// model shares nothing with the game but the tunes.
import random
import test_tabs { css, open_tab, wait }
import ./audio { Audio }
import ./kit/listener { Listener, seconds_now }
import ./kit/playing {
  frames_a_second, play_to, play_to_paper, reload_in_play, seconds_a_frame, seconds_a_tick,
}
import ./kit/reading { buttons, embarrassment, now_playing, paper_medals, text_of }
import ./occasion { Occasion }
import ./programme { Number, Programme }
import ./tune { Note }

with test_tabs, Audio = Listener {}

type Model {
  tunes: List<List<Note>>,
  medley: List<Note>,
  lane: Int = 0,
  cost: Int = 0,
  ready_at: Int = 0,
}

// The final chord is the last 16 ticks.
fn Model.tap(edit self, lane: Int, tick: Int) {
  if lane == @lane or tick < @ready_at or tick >= @medley[@medley.size - 1].end - 16 { return }
  begun = @medley.filter(note => note.start <= tick)
  matched = begun.reversed().find_where(note => not @tunes[lane].has(note)) else begun.size
  seam = begun[begun.size - 1].end
  rest = @tunes[lane].filter(note => note.end > seam)
  @medley = begun + rest.map(note => Note { ..note, start: max(note.start, seam) })
  @cost += [70, 40, 15, 0][min(matched, 3)]
  @lane = lane
  @ready_at = seam + 4
}

fn Model.medals(self) -> Int {
  if @lane == @tunes.size - 1 {
    [@cost == 0, @cost < 40, @cost < 100].count(is_won => is_won)
  } else {
    0
  }
}

// The band plays from the tick `first`, which falls at the time `began`, until it's stopped.
type Spell { first: Int, began: F64 }

// Waits until the page is in the middle of a tick.
fn Spell.reach(self, tick: Int) {
  due = @began + (F64(tick - @first) + 0.5) * seconds_a_tick + seconds_a_frame
  wait(Duration.from_float_seconds(max(due - seconds_now(), 0.0)) else panic("not a time"))
}

// The cornet has to have played just the notes that sound from `first` to `last`, each in its time.
fn Spell.expect_heard(self, medley: [Note], last: Int) {
  notes = medley.filter(note => @first < note.end and note.start <= last)
  var heard = Audio.aloud.filter(
    one => one.played.instrument == :cornet and @began <= one.at <= seconds_now()
  )
  heard.sort_with((a, b) => a.at < b.at)
  scale = [-1, 0, 2, 4, 5, 7, 9, 11, 12, 14, 16]
  expect heard.map(one => (one.played.start, one.played.length, one.played.height))
    == notes.map(note => (note.start, note.end - note.start, scale[note.pitch + 1]))

  // The band sets off at the next frame, and a note that sounds on the very first tick waits for
  // one more. Every other start, and every end, keeps exactly the same time.
  var lags = List<F64>()
  for i, note in notes {
    lag = heard[i].at - @began - F64(max(note.start - @first, 0)) * seconds_a_tick
    expect -0.001 < lag < 2.0 * seconds_a_frame + 0.001
    if note.start > @first { lags.push(lag) }
    lags.push(heard[i].until - @began - F64(note.end - @first) * seconds_a_tick)
  }

  expect lags.all(lag => -0.001 < lag < seconds_a_frame + 0.001 and (lag - lags[0]).abs() < 0.001)
}

type Move = tap(lane: Int) | rest | back

// Each move comes with the number of ticks to wait before it.
fn play_beside_model(number: Number, moves: [(Int, Move)]) {
  made = Programme(:courtesy, number)
  tunes = made.ceremony.tunes.map(anthem => anthem.notes)
  var model = Model { tunes, medley: tunes[0] }

  // This has the model as it was before each switch, with the tick at which the tune then changed.
  var history = List<(Int, Model)>()
  tab = open_tab("/?occasion=courtesy&no={number}")
  tab.set_frame_rate(frames_a_second)
  var spell = Spell { first: -16, began: seconds_now() }
  tab.click("Take the baton")
  var tick = -16, furthest = -16
  for (gap, move) in moves {
    tick = min(tick + gap, 126)
    furthest = max(furthest, tick)
    spell.reach(tick)
    match move {
      :tap(lane) => {
        tab.click("Ribbon of {made.countries[lane].name}")
        before = copy model
        model.tap(lane, tick)
        if model.lane != before.lane { history.push((model.ready_at - 4, before)) }
      }
      :back if furthest >= 112 => tab.press("backspace")
      :back => {
        spell.expect_heard(model.medley, tick)
        tab.press("backspace")
        wait(1s)
        expect Audio.aloud.all(one => one.until <= seconds_now() - 0.999)
        furthest = max(furthest - 32, -16)
        if history.first_where(past => past.0 > furthest) is some(past) { model = copy past.1 }
        history.retain(past => past.0 <= furthest)
        model.ready_at = max(furthest, if history.last() is some((seam, _)) { seam + 4 } else { 0 })
        tick = max(furthest - 8, -16)
        spell = Spell { first: tick, began: seconds_now() }
        tab.click("Play on")
      }
      :rest => {
        spell.expect_heard(model.medley, tick)
        tab.press("escape")
        wait(1s)
        expect Audio.aloud.all(one => one.until <= seconds_now() - 0.999)
        model.ready_at = max(model.ready_at, furthest)
        tick = max(furthest - 8, -16)
        spell = Spell { first: tick, began: seconds_now() }
        tab.click("Play on")
      }
    }

    expect now_playing(tab) == made.countries[model.lane].name
    expect embarrassment(tab) == "{model.cost}"
  }

  spell.reach(127)
  spell.expect_heard(model.medley, 127)
  expect tab.count(css(".newspaper")) == 0
  spell.reach(128)
  expect text_of(tab, ".total") == "Embarrassment in all: {model.cost}"
  expect paper_medals(tab) == model.medals()
}

// A game takes seconds to run, so there are thirteen, and not the 200 that parameters would bring.
// In game 102, a switch books a note after one that sounds later.
test "the page follows the rules, whenever the player taps or pauses" {
  set_time_limit(2m)
  var rng = random.new(each(1, 2, 3, 4, 5, 6, 7, 8, 9, 10, 11, 12, 102))
  count = rng.between(2, 16)
  moves = List.filled_by(count, _ => {
    (rng.below(300 / count), if rng.chance(0.3) { Move.rest } else { Move.tap(rng.below(3)) })
  })

  play_beside_model(rng.between(1, 999), moves)
}

test "the page follows the rules, however often the player goes back" {
  set_time_limit(2m)
  var rng = random.new(each(1..=8))
  moves = List.filled_by(30, _ => {
    move = match rng.below(10) {
      0..=1 => Move.back
      2 => Move.rest
      else => Move.tap(rng.below(3))
    }

    (rng.below(24), move)
  })

  play_beside_model(rng.between(1, 999), moves)
}

test "the page follows the rules through a smooth route, with a pause on each bridge" {
  set_time_limit(2m)
  play_beside_model(1, [
    (40, :rest),
    (38, :rest),
    (7, :tap(1)),
    (1, :tap(1)),
    (0, :rest),
    (8, :tap(2)),
    (30, :rest),
    (8, :tap(2)),
    (40, :rest),
  ])
}

test "the page follows the rules for a player who taps at every tick" {
  set_time_limit(2m)
  play_beside_model(2, List.filled_by(142, i => (1, :tap(i % 3))))
}

// The player aims at each bridge of the route, and is sometimes early. After any tap they may
// reload, move to the other tab, or visit a single ceremony, and none of that is in the model.
test "a tour follows the rules, however it's interrupted" {
  set_time_limit(4m)
  var rng = random.new(each(1..=4))
  number = rng.between(1, 999)
  tabs = [open_tab("/?tour={number}"), open_tab("/?tour={number}")]
  var tab = tabs[0], total = 0, stops_won = 0
  for occasion in Occasion.all {
    made = Programme(occasion, number)
    tunes = made.ceremony.tunes.map(anthem => anthem.notes)
    var model = Model { tunes, medley: tunes[0] }
    tab.click("Take the baton")
    for bridge in made.ceremony.route {
      tick = bridge.opens() - if rng.chance(0.2) { rng.between(1, 8) } else { 0 }
      play_to(tab, occasion, tick)
      tab.click("Ribbon of {made.countries[bridge.to].name}")
      model.tap(bridge.to, tick)
      match rng.below(6) {
        0 => reload_in_play(tab)
        1 => tab = tabs[if tab == tabs[0] { 1 } else { 0 }]
        2 => for part in [
          "header button:not(.icon)",
          ".diary button:first-child",
          "header button:not(.icon)",
          ".tours button:last-child",
        ] {
          tab.click(css(part))
        }
        else => tab.click("Pause")
      }

      for one in tabs {
        expect now_playing(one) == made.countries[model.lane].name
        expect embarrassment(one) == "{total + model.cost}"
      }

      expect buttons(tab) == "Play on"
      tab.click("Play on")
      expect tabs.count(one => buttons(one) == "Play on") == 1
    }

    play_to_paper(tab, occasion)
    total += model.cost
    for one in tabs {
      expect text_of(one, ".total") == "Embarrassment here: {model.cost} Tour total: {total}"
      expect paper_medals(one) == model.medals()
    }

    tab.click(css("#baton"))
    if model.lane != tunes.size - 1 or total >= 100 { break }
    stops_won += 1
  }

  for one in tabs {
    expect text_of(one, ".figures")
      == "Tour No. {number} Stops won: {stops_won} of 6 Total: {total}"
  }
}
