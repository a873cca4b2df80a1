// The bar under the ribbons, with the gauges and the one big button.
import icons { Icon }
import widgets/dialog
import ./calendar
import ./embarrassment { incident, reaction_to, smooth_run }
import ./game
import ./logbook
import ./tour { Tour }

pub view Controls() {
  <div class="controls">
    <Embarrassment/>
    match game.phase {
      :briefing if game.tour is not none => <button id="baton" autofocus on.click={ask_to_begin()}>
        "Take the baton"
      </button>
      :briefing => {
        <button id="baton" autofocus on.click={game.begin()}>"Take the baton"</button>
        <div class="beside"><NewAnthems/></div>
      }
      :performing => {
        <SwitchButton/>
        <div class="beside">
          <Matching/>
          <button class="icon" aria-label="Pause" on.click={game.pause()}>
            <Icon name={icons.pause}/>
          </button>
        </div>
      }
      :paused => {
        <button id="baton" autofocus on.click={game.resume()}>"Play on"</button>
        if game.tour is none {
          <div class="beside">
            if game.can_go_back { <BackButton/> }
            <button on.click={game.begin()}>"Start again"</button>
          </div>
        }
      }
      :finished | :replaying => if game.tour is some(shown) {
        <Onward shown={shown}/>
      } else {
        <Afterward/>
      }
      :demonstrating => <button id="baton" autofocus on.click={game.stop_playback()}>
        "Back to the paper"
      </button>
    }
  </div>
}

// Holding Enter would otherwise click the button again and again.
view BackButton() {
  <button
    on.click={game.go_back()}
    on.keydown={if event.key == "Enter" and event.repeat { event.prevent_default() }}
  >
    "Back two bars"
  </button>
}

view Afterward() {
  live has_won = game.verdict.medals > 0

  if not @has_won {
    <button id="baton" on.click={game.begin()}>"Try again"</button>
  } else if game.today.occasion.next() is some(next) {
    <button id="baton" on.click={game.open_new(next)}>"Next: {next.title}"</button>
  } else {
    <TodaysTour/>
  }
  <div class="beside">
    if @has_won { <button on.click={game.begin()}>"Try again"</button> }
    <NewAnthems/>
  </div>
}

view TodaysTour() {
  live today = calendar.todays_tour()

  <button id="baton" on.click={game.open_tour(@today.number)}>
    "Today’s tour: No. {@today.number}"
  </button>
}

action ask_to_begin() {
  skip if running

  seen = game.tour else return
  at_stake = logbook.at_stake(seen.number)
  if at_stake is some(number) {
    is_given_up = await dialog.confirm(
      "Give up Tour No. {number}?",
      detail: "It’s unfinished, and taking the baton in Tour No. {seen.number} replaces it.",
      accept: "Yes, give it up",
      decline: "No, keep it",
      is_destructive: true,
    )
    if not is_given_up or game.tour != seen { return }
  }

  game.begin_stop(at_stake)
}

view Onward(shown: Tour) {
  if shown.next_occasion() is some(next) {
    <button id="baton" on.click={game.go_on()}>"Next: {next.title}"</button>
  } else if shown.stage == :decided {
    <button id="baton" on.click={game.go_on()}>"Special edition"</button>
  } else {
    <button id="baton" class="again" on.click={ask_to_tour_again(shown)}>"Tour again"</button>
  }
}

action ask_to_tour_again(ended: Tour) {
  skip if running

  is_agreed = await dialog.confirm(
    "Start Tour No. {ended.number} again?",
    detail: "This special edition and its medleys will be lost. Your medals and best tour are kept.",
    accept: "Yes, start again",
    decline: "No, keep it",
    is_destructive: true,
  )
  if is_agreed { game.tour_again(ended) }
}

// Once another tab has changed the kept tour, the question is about an edition that has gone.
task withdraw_question {
  restart on logbook.kept

  ask_to_tour_again.stop()
}

view NewAnthems() {
  <button on.click={game.open_new(game.today.occasion)}>"New anthems"</button>
}

view Embarrassment() {
  live total = game.embarrassment

  <div class="gauge">
    <p class="embarrassment">"Embarrassment " <strong>"{@total}"</strong></p>
    <div class="tube"><div style.width="{min(100 * @total / incident, 100)}%"></div></div>
  </div>
}

// Timing matters, so a pointer acts as it goes down. A click with no count is from the keyboard.
view SwitchButton() {
  <button
    id="baton"
    class="switch"
    class.smooth={game.can_switch and game.matching >= smooth_run}
    autofocus
    on.pointerdown={if event.button == 0 { game.press() }}
    on.click={if event.click_count == 0 { game.press() }}
  >
    if game.pointer is some(lane) {
      <span>"Switch to {game.today.countries[lane].name}"</span>
      <small>
        if game.can_switch { {price(game.matching)} } else { "Not now" }
      </small>
    } else {
      <span>"Hold steady"</span>
      <small>"This is the right anthem"</small>
    }
  </button>
}

fn price(matching: Size) -> Text {
  cost = reaction_to(matching).embarrassment
  if cost == 0 { "Now! Nobody will notice" } else { "Would cost {cost} embarrassment" }
}

view Matching() {
  <div class="gauge">
    <p class="matching">"Notes matched " <strong>"{game.matching}"</strong></p>
    <div class="lamps">
      for lamp in 0..smooth_run { <div class.lit={lamp < game.matching}></div> }
    </div>
  </div>
}
