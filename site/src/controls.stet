// The bar under the map, with the gauges and the buttons.
import icons { Icon }
import ./big_button { BigButton }
import ./conductor
import ./embarrassment { incident, smooth_run }
import ./game
import ./pointer
import ./touring

pub view Controls() {
  <div class="controls">
    <Embarrassment/>
    <BigButton/>
    if game.phase == :performing {
      <div class="beside">
        <Matching/>
        <button class="icon" aria-label="Pause" on.click={game.pause()}>
          <Icon name={icons.pause}/>
        </button>
      </div>
    } else if touring.shown is none and game.phase != :demonstrating {
      <div class="beside"><OtherGoes/></div>
    }
  </div>
}

// A tour has one go at each stop, so only a single ceremony has these.
view OtherGoes() {
  if game.phase == :briefing {
    <NewAnthems/>
  } else if game.phase == :paused {
    if conductor.can_go_back {
      <button on.click={conductor.go_back()}>"Back two bars"</button>
    }
    <button on.click={conductor.begin()}>"Start again"</button>
  } else if game.has_paper {
    if game.verdict.medals > 0 { <button on.click={conductor.begin()}>"Try again"</button> }
    <NewAnthems/>
  }
}

view NewAnthems() {
  <button on.click={conductor.open_new(game.programme.occasion)}>"New anthems"</button>
}

view Embarrassment() {
  live total = touring.total_embarrassment

  <div class="gauge">
    <p class="embarrassment">"Embarrassment " <strong>"{@total}"</strong></p>
    <div class="tube"><div style.width="{min(100 * @total / incident, 100)}%"></div></div>
  </div>
}

view Matching() {
  <div class="gauge">
    <p class="matching">"Notes matched " <strong>"{pointer.matching}"</strong></p>
    <div class="lamps">
      for lamp in 0..smooth_run { <div class.lit={lamp < pointer.matching}></div> }
    </div>
  </div>
}
