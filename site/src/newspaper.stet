// The evening paper's report of a ceremony, which shows while the medley is played back, and its
// special edition about a tour.
import icons { Icon }
import ./arrangement { arrange }
import ./conductor
import ./country { Country }
import ./embarrassment { Verdict, incident }
import ./flag { Flag }
import ./game
import ./medals { MedalRow }
import ./meter { ticks_per_bar }
import ./occasion { Occasion }
import ./paper
import ./performance { Performance, Switch, performed }
import ./programme { Number, Programme }
import ./recording
import ./tour { Stop, Tour }
import ./touring

fn headline(verdict: Verdict, guest: Country, last: Country) -> Text {
  match verdict {
    :flawless => "Ambassador of {guest.name} weeps at faultless anthem"
    :passable => "“A bold arrangement,” says {guest.name}"
    :awkward => "Band finds anthem of {guest.name}, eventually"
    :scandal => "{guest.name} recalls its ambassador"
    :wrong_anthem => "{guest.name} welcomed with anthem of {last.name}"
  }
}

fn dismissal(ended: Tour, guest: Country, last: Country) -> Text {
  if ended.current.has_arrived() {
    "Band sent home as embarrassment reaches {ended.total()}"
  } else {
    "Band sent home for welcoming {guest.name} with the anthem of {last.name}"
  }
}

fn dismissal_story(ended: Tour) -> Text {
  if ended.total() < incident { return story(:wrong_anthem) }
  "A total of {incident} is a diplomatic incident, and the tour’s has reached {ended.total()}."
}

table story(verdict: Verdict) -> Str {
  :flawless     => "“It seemed longer than I remember,” he said, “and more beautiful.”"
  :passable     => "The palace puts any irregularity down to a change in the wind."
  :awkward      => "Lunch was eaten in silence. The conductor has been offered a post at a lighthouse."
  :scandal      => "The right tune was reached at last, but by then the delegation was in its cars."
  :wrong_anthem => "“Sorry,” said the conductor. Both countries have asked for an explanation."
}

pub view Newspaper() {
  live lands = game.programme.countries

  <article class="paper newspaper" aria-labelledby="headline" tabindex="-1" autofocus>
    <p class="masthead">"The Evening Protocol"</p>
    <div class="report">
      (guest, last) = (game.programme.guest(), @lands[game.band.lane()])
      if touring.shown is some(ended) and ended.is_sent_home() {
        <h2 id="headline">{dismissal(ended, guest, last)}</h2>
        <p class="story">{dismissal_story(ended)}</p>
      } else {
        <h2 id="headline">{headline(game.verdict, guest, last)}</h2>
        <p class="story">{story(game.verdict)}</p>
      }
      <p class="score">
        <MedalRow won={game.verdict.medals}/>
        if touring.shown is some(shown) {
          <span class="total">
            <span>"Embarrassment here: {shown.current.embarrassment()}"</span>
            " "
            <span>"Tour total: {shown.total()}"</span>
          </span>
        } else {
          <span class="total">"Embarrassment in all: {game.band.embarrassment()}"</span>
        }
      </p>
    </div>
    <ol aria-label="The medley" tabindex="0">
      <li><Flag land={@lands[0]}/><b>{@lands[0].name}</b>" "<small>"from the top"</small></li>
      for change in game.band.switches { <Entry change={change} land={@lands[change.to]}/> }
    </ol>
    <Playback/>
  </article>
}

pub view PaperToggle() {
  <button class="small toggle" on.click={paper.toggle()}>
    <Icon name={icons.newspaper}/>
    if paper.is_aside { "Bring the paper back" } else { "Put the paper aside" }
  </button>
}

view Entry(change: Switch, land: Country) {
  live cost = change.reaction().embarrassment

  <li>
    <Flag land={land}/>
    <b>{land.name}</b>
    " "
    <small>"bar {change.at / ticks_per_bar + 1}, {change.matched} matched"</small>
    " "
    <em class.rough={@cost > 0}>
      if @cost > 0 { "+{@cost}" } else { "✓" }
    </em>
  </li>
}

fn save_medley(made: Programme, band: Performance) {
  name = "Nearly the anthem of {made.guest().name}"
  recording.download(arrange(band, made.chords), made.occasion.seconds_per_tick(), name)
}

view Playback() {
  live is_playing = game.phase == :replaying

  <footer>
    <button
      class="small"
      on.click={if @is_playing { conductor.stop_playback() } else { game.replay() }}
    >
      if @is_playing {
        <Icon name={icons.square}/> "Stop the medley"
      } else {
        <Icon name={icons.play}/> "Hear the medley"
      }
    </button>
    <button class="small" on.click={save_medley(game.programme, game.band)}>
      <Icon name={icons.download}/> if recording.download.running {
        "Recording…"
      } else {
        "Save the medley"
      }
    </button>
    <button class="small" on.click={game.demonstrate()}>
      <Icon name={icons.route}/>"Hear a smooth route"
    </button>
  </footer>
}

fn tour_headline(ended: Tour) -> Str {
  if not ended.current.has_arrived() { return "Wrong anthem sends the band home" }
  if ended.is_sent_home() { return "Band sent home, too embarrassed to go on" }
  if ended.total() > 0 { return "Band completes Grand Tour, a little pink" }
  "Grand Tour completed, and nobody noticed a thing"
}

pub view SpecialEdition(ended: Tour) {
  <article class="paper newspaper edition" aria-labelledby="headline" tabindex="-1" autofocus>
    <p class="masthead">"The Evening Protocol · Special edition"</p>
    <h2 id="headline">{tour_headline(ended)}</h2>
    <p class="figures">
      <span>"Tour No. {ended.number}"</span>
      " "
      <span>"Stops won: {ended.stops_won()} of {Occasion.all.size}"</span>
      " "
      <span>"Total: {ended.total()}"</span>
    </p>
    <ol aria-label="The stops">
      for stop in ended.stops() { <StopEntry number={ended.number} stop={stop}/> }
    </ol>
  </article>
}

view StopEntry(number: Number, stop: Stop) {
  live made = Programme(stop.occasion, number)
  live guest = @made.guest()
  live is_playing = game.phase == :replaying and game.programme.occasion == stop.occasion

  // Only one medley can be recorded at a time, and this says whether the latest was this one.
  var is_saving = false

  task forget_saving {
    restart on recording.download.running

    if not recording.download.running { @is_saving = false }
  }

  fn save() {
    @is_saving = true
    save_medley(@made, performed(@made.ceremony.tunes, stop.switches))
  }

  <li>
    <Flag land={@guest}/>
    <span class="visit"><b>{@guest.name}</b>" "<small>{stop.occasion.title}</small></span>
    <span class="won"><MedalRow won={stop.verdict().medals}/></span>
    " "
    <em class.rough={stop.embarrassment() > 0}>
      <span class="sr-only">"Embarrassment "</span>"{stop.embarrassment()}"
    </em>
    <button
      class="small icon"
      aria-label="{if @is_playing { "Stop" } else { "Hear" }} the {stop.occasion.title} medley"
      on.click={if @is_playing { conductor.stop_playback() } else { conductor.replay_stop(stop) }}
    >
      if @is_playing { <Icon name={icons.square}/> } else { <Icon name={icons.play}/> }
    </button>
    <button
      class="small icon"
      aria-label="Save the {stop.occasion.title} medley"
      aria-busy={@is_saving}
      disabled={recording.download.running and not @is_saving}
      on.click={save()}
    >
      <Icon name={icons.download}/>
    </button>
  </li>
}
