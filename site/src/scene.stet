// The picture above the ribbons, in which everyone reacts to what the band does.
import ./backdrop { Backdrop }
import ./bandstand { Band }
import ./delegation { Delegation }
import ./embarrassment { Reaction, incident }
import ./flag { Cloth }
import ./game
import ./meter { ticks_per_beat }
import ./people { Mood }
import ./performance { Switch }
import ./touring

table mood_after(reaction: Reaction) -> Mood {
  :unnoticed => :pleased
  :eyebrow   => :puzzled
  :murmur    => :uneasy
  :gasp      => :aghast
}

fn current_mood() -> Mood {
  if game.fresh_switch is some(change) { return mood_after(change.reaction()) }
  if game.is_final_chord {
    return if game.verdict.medals > 0 and touring.total_embarrassment < incident {
      :pleased
    } else {
      :aghast
    }
  }

  if touring.total_embarrassment >= incident { :uneasy } else { :solemn }
}

// The children go beside the caption.
pub view Scene(children: view()) {
  live guest = game.programme.guest()
  live mood = current_mood()
  live blush = min(F64(touring.total_embarrassment) / F64(incident), 1.0)

  <div class="scene tint-{@guest.hue.name}">
    <svg
      viewBox="-1100 0 2200 260"
      preserveAspectRatio="xMidYMax slice"
      role="img"
      aria-label="A brass band, and a delegation that looks {@mood.name}"
    >
      <Backdrop occasion={game.programme.occasion} guest={@guest}/>
      <Flagpole/>
      <Band beat={game.position / F64(ticks_per_beat)} mood={@mood} blush={@blush}/>
      <Delegation mood={@mood} blush={@blush}/>
      if game.is_final_chord and game.verdict == :flawless { <Confetti/> }
    </svg>
    if game.fresh_switch is some(change) { <p class="remark" key={change.at}>{remark(change)}</p> }
  </div>
  <div class="strip">
    <p class="caption" role="status"><Caption/></p>
    children()
  </div>
}

// Somebody is doing their best to fly the flag of whatever the band is playing.
view Flagpole() {
  <path d="M18 246V44" stroke="#f4efe4" stroke-width="4"/>
  <circle cx="18" cy="42" r="5" fill="#f7c948"/>
  <g class="hoisted" key={game.lane}>
    <g transform="translate(20 50) scale(2.2)">
      <Cloth land={game.programme.countries[game.lane]}/>
    </g>
  </g>
}

view Confetti() {
  for i in 0..70 {
    <rect
      class="confetti"
      x={i * 18 - 630}
      y="-12"
      width="7"
      height="10"
      fill="hsl({i * 47} 90% 65%)"
      style.animation-delay="{i * i * 379 % 2600}ms"
    />
  }
}

view Caption() {
  live land = game.programme.countries[game.lane]

  if game.fresh_switch is some(change) {
    <strong class.rough={change.reaction() != :unnoticed}>"{change.reaction().label}."</strong>
    " {change.matched.with_noun("note", "notes")} matched."
  } else {
    "“{@land.anthem}”, the anthem of {@land.name}. "
    if game.lane == game.goal {
      <strong>"That’s the one."</strong>
    } else {
      <strong class="rough">"Wrong."</strong>
    }
  }
}

fn remark(change: Switch) -> Str {
  remarks = match change.reaction() {
    :unnoticed => [
      "Ah, the second verse.",
      "Just as Mother sang it.",
      "How very stirring.",
      "They’ve been practicing.",
      "One forgets how it goes.",
    ]
    :eyebrow => [
      "Hm.",
      "A regional version?",
      "Was that bit always there?",
      "Curious acoustics.",
      "Must be the wind.",
    ]
    :murmur => [
      "Is this… jazz?",
      "General, did you hear that?",
      "That is not how it goes.",
      "Is the tuba unwell?",
      "Make a note of that.",
    ]
    :gasp => [
      "Good heavens!",
      "Fetch the motorcar!",
      "My hat!",
      "Wars have begun for less!",
      "I shall write a letter!",
    ]
  }

  remarks[(change.at / ticks_per_beat + change.to) % remarks.size]
}
