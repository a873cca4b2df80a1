// The dialog in which the player picks an occasion.
import widgets/dialog
import ./best_tour
import ./career
import ./game
import ./medals { MedalRow }
import ./occasion { Occasion }

pub view Engagements(on.close) {
  fn accept(occasion: Occasion) {
    game.open_new(occasion)
    on.close()
  }

  <dialog.Dialog aria-label="The band’s engagements" on.close={on.close()}>
    <h2>"The band’s engagements"</h2>
    if best_tour.best is some(best) {
      <p class="best">"Best tour: No. {best.number}, with {best.stops_won.with_noun("stop", "stops")} won and a total of {best.total}"</p>
    }
    <div class="diary">
      for occasion in Occasion.all {
        <button
          class="plain"
          aria-current={if occasion == game.today.occasion { "true" }}
          on.click={accept(occasion)}
        >
          <span>
            <strong>{occasion.title}</strong>
            <small>
              "{occasion.tunes} anthems, {occasion.tempo} beats a minute"
              if not occasion.is_marked() { ", no markings in play" }
            </small>
          </span>
          <MedalRow won={career.best(occasion)}/>
        </button>
      }
    </div>
    <footer><button on.click={on.close()}>"Close"</button></footer>
  </dialog.Dialog>
}
