// The dialog in which the player picks a tour or an occasion.
import widgets/dialog
import ./best_tour
import ./calendar
import ./career
import ./conductor
import ./game
import ./logbook
import ./medals { MedalRow }
import ./occasion { Occasion }
import ./programme { Number }
import ./touring

pub view Engagements(on.close) {
  live todays_tour = calendar.todays_tour()

  fn accept(occasion: Occasion) {
    conductor.open_new(occasion)
    on.close()
  }

  <dialog.Dialog aria-label="The band’s engagements" on.close={on.close()}>
    <h2>"The band’s engagements"</h2>
    <div class="tours">
      <TourOffer title="Today’s tour" number={@todays_tour.number} on.accept={on.close()}/>
      if logbook.kept is some(kept) and kept.number != @todays_tour.number {
        <TourOffer title="Your tour" number={kept.number} on.accept={on.close()}/>
      }
    </div>
    if best_tour.best is some(best) {
      <p class="best">"Best tour: No. {best.number}, with {outcome(best.stops_won, best.total)}"</p>
    }
    <div class="diary">
      for occasion in Occasion.all {
        <button
          class="plain"
          aria-current={if touring.shown is none and occasion == game.programme.occasion { "true" }}
          on.click={accept(occasion)}
        >
          <span>
            <strong>{occasion.title}</strong>
            <small>
              "{occasion.tunes} anthems, {occasion.tempo} beats a minute"
              if not occasion.is_marked() { ", no markings in play" }
            </small>
          </span>
          <MedalRow won={career.best(occasion)}/>
        </button>
      }
    </div>
    <footer><button on.click={on.close()}>"Close"</button></footer>
  </dialog.Dialog>
}

view TourOffer(title: Str, number: Number, on.accept) {
  fn accept() {
    touring.open(number)
    on.accept()
  }

  <button
    class="plain"
    aria-current={if touring.shown?.number == number { "true" }}
    on.click={accept()}
  >
    <span><strong>"{title}: Tour No. {number}"</strong><small>{progress(number)}</small></span>
  </button>
}

fn progress(number: Number) -> Text {
  kept = logbook.kept else return invitation
  if kept.number != number { return invitation }
  if kept.next_occasion() is some(next) {
    state = if kept.stage == :under_way { "paused" } else { "unplayed" }
    return "At stop {Int(next) + 1} of {Occasion.all.size}, {state}, with a total of {kept.total()}"
  }

  ending = if kept.is_sent_home() { "Sent home" } else { "Complete" }
  "{ending}, with {outcome(kept.stops_won(), kept.total())}"
}

const invitation = "Six stops, one go at each, and embarrassment carries over"

fn outcome(stops_won: Int, total: Int) -> Text {
  "{stops_won.with_noun("stop", "stops")} won and a total of {total}"
}
