// The note that's passed to the conductor before a ceremony.
import ./embarrassment { incident }
import ./flag { Flag }
import ./game
import ./occasion { Occasion }
import ./touring

table advice(occasion: Occasion) -> Str {
  :courtesy => "There’s no direct way, so you’ll have to go through a third country."
  :trade    => "Not every bridge leads onward. Trace a way to the ★ on the map first."
  :state    => "The pointer offers every bridge, even the dead ends. Let those go by."
  :wedding  => "The band has been at the champagne. Some bridges last only a beat."
  :summit   => "Six nations, one quick march, and the peace depends on it."
  :midnight => "Learn the map before the lamps go out. Then look for notes of the same shape."
}

pub view Briefing() {
  live wrong = game.programme.countries[0]
  live guest = game.programme.guest()

  <article class="paper briefing" tabindex="0">
    <p class="dateline">"Urgent · {game.programme.occasion.title} No. {game.programme.number}"</p>
    if touring.shown is some(shown) {
      <p class="progress">
        "Tour No. {shown.number}, stop {shown.stops().size} of {Occasion.all.size}. "
        "Total so far: {shown.total()}"
      </p>
    }
    <h2>
      "That’s the anthem of " <span><Flag land={@wrong}/> " {@wrong.name}."</span>
      " Our guests are from " <span><Flag land={@guest}/> " {@guest.name}!"</span>
    </h2>
    <p>
      "The band can’t stop. Slip it from tune to tune, and reach theirs before the final chord. "
      "Nobody notices a switch " <strong>"if the last three notes matched"</strong>
      if game.programme.occasion.is_marked() {
        ", so press while a " <mark>"gold bridge"</mark> " crosses the line"
      }
      "."
    </p>
    <p class="advice">{advice(game.programme.occasion)}</p>
    if touring.shown is not none {
      <p>
        "There’s one go at each stop. A wrong anthem, or a total of {incident}, sends the band home."
      </p>
    }
    <p class="keys">
      <span class="keyboard">
        <kbd>"Space"</kbd> " switches to the pointer’s tune. "
        <kbd>"↑"</kbd> " " <kbd>"↓"</kbd> " move the pointer. "
        if touring.shown is none { <kbd>"Backspace"</kbd> " goes back two bars. " }
      </span>
      "Tapping a ribbon switches to it."
    </p>
  </article>
}
