// The one big button, which always offers the next thing to do.
import ./calendar
import ./conductor
import ./embarrassment { reaction_to, smooth_run }
import ./game
import ./pointer
import ./tour { Tour }
import ./tour_questions
import ./touring

pub view BigButton() {
  match game.phase {
    :briefing if touring.shown is none => <Baton on.click={conductor.begin()}>
      "Take the baton"
    </Baton>
    :briefing => <Baton on.click={tour_questions.ask_to_begin()}>"Take the baton"</Baton>
    :performing => <SwitchButton/>
    :paused => <Baton on.click={conductor.resume()}>"Play on"</Baton>
    :finished | :replaying => if touring.shown is some(shown) {
      <AfterStop shown={shown}/>
    } else {
      <AfterCeremony/>
    }
    :demonstrating => <Baton on.click={conductor.stop_playback()}>"Back to the paper"</Baton>
  }
}

// Each job gets a new one of these, so that Stet drops the rest of a double click that has changed
// the job. It takes the focus as it appears, unless there's a paper to read first.
view Baton(children: view(), ...button) {
  <button id="baton" autofocus={not game.has_paper} ...>children()</button>
}

view AfterCeremony() {
  if game.verdict.medals == 0 {
    <Baton on.click={conductor.begin()}>"Try again"</Baton>
  } else if game.programme.occasion.next() is some(next) {
    <Baton on.click={conductor.open_new(next)}>"Next: {next.title}"</Baton>
  } else {
    <TodaysTour/>
  }
}

view TodaysTour() {
  live todays_tour = calendar.todays_tour()

  <Baton on.click={touring.open(@todays_tour.number)}>
    "Today’s tour: No. {@todays_tour.number}"
  </Baton>
}

view AfterStop(shown: Tour) {
  if shown.next_occasion() is some(next) {
    <Baton on.click={touring.go_on()}>"Next: {next.title}"</Baton>
  } else if shown.stage == :decided {
    <Baton on.click={touring.go_on()}>"Special edition"</Baton>
  } else {
    // The class has style.css keep the question's yes away from here, so that no run of taps
    // agrees.
    <Baton class="again" on.click={tour_questions.ask_to_tour_again(shown)}>"Tour again"</Baton>
  }
}

// Timing matters, so a pointer acts as it goes down. A click with no count is from the keyboard.
view SwitchButton() {
  <Baton
    class="switch"
    class.smooth={game.can_switch and pointer.matching >= smooth_run}
    on.pointerdown={if event.button == 0 { conductor.press() }}
    on.click={if event.click_count == 0 { conductor.press() }}
  >
    if pointer.lane is some(lane) {
      <span>"Switch to {game.programme.countries[lane].name}"</span>
      <small>
        if game.can_switch { {price(pointer.matching)} } else { "Not now" }
      </small>
    } else {
      <span>"Hold steady"</span>
      <small>"This is the right anthem"</small>
    }
  </Baton>
}

fn price(matching: Size) -> Text {
  cost = reaction_to(matching).embarrassment
  if cost == 0 { "Now! Nobody will notice" } else { "Would cost {cost} embarrassment" }
}
