// The tunes as ribbons, which scroll past a fixed line. Style variables give each thing's place in
// ticks and lanes, and ribbons.css turns those into pixels to suit the screen.
import ./composer { highest_pitch, lowest_pitch }
import ./conductor
import ./flag { Flag }
import ./game
import ./meter { ticks_per_beat }
import ./pointer
import ./runs { Run }
import ./tune { Note, Tune }

// A lane is measured in steps of the scale, with room above the notes for their numbers.
const headroom = 4
const lane_height = headroom + highest_pitch - lowest_pitch + 2

fn depth(note: Note) -> Int { headroom + highest_pitch - note.pitch }

// During the briefing the first bridge is brought into view, to show what the note means.
fn scroll() -> F64 {
  if game.phase != :briefing or not game.is_marked { return game.position }
  first = game.runs.first_where(run => run.is_bridge()) else return game.position
  F64(first.start() - ticks_per_beat)
}

pub view Ribbons() {
  <div class="ribbons" style.--lanes={game.band.tunes.size} style.--length={game.length}>
    <div class="roll" style.translate="{-100.0 * scroll() / F64(game.length)}%" aria-hidden="true">
      for lane, anthem in game.band.tunes key lane { <Ribbon lane={lane} anthem={anthem}/> }
      if game.is_marked {
        for run in game.runs key (run.to, run.start()) {
          if run.matched() > 1 { <MarkedRun run={run}/> }
        }
      }
      <div class="final-chord"><span>"Final chord"</span></div>
    </div>
    <div class="past"></div>
    for lane in 0..game.band.tunes.size { <LaneButton lane={lane}/> }
    if game.phase != :briefing { <Bead/> }
    if pointer.lane is some(lane) { <div class="pointer" style.--lane={lane}></div> }
  </div>
}

view Ribbon(lane: Int, anthem: Tune) {
  <svg
    class="ribbon tint-{game.programme.countries[lane].hue.name}"
    class.played={lane == game.lane}
    viewBox="0 0 {anthem.length()} {lane_height}"
    preserveAspectRatio="none"
  >
    <path class="silk" d={silk_path(anthem.notes)}/>
    <path class="notes" d={notes_path(anthem.notes)}/>
  </svg>
}

// The ribbon runs level along each note, and curves from one to the next.
fn silk_path(notes: [Note]) -> Text {
  var path = "M0 {depth(notes[0])}"
  for i, note in notes {
    next = notes.get(i + 1) else note
    path.add("H{F64(note.end) - 0.5}C{note.end} {depth(note)} {note.end} {depth(next)} ")
    path.add("{F64(note.end) + 0.5} {depth(next)}")
  }

  path
}

// Each stroke stops short, to leave room for its round ends.
fn notes_path(notes: [Note]) -> Text {
  notes.map(note => "M{note.start}.4 {depth(note)}H{note.end - 1}.6").join("")
}

// Marks shared notes on both ribbons, with a bridge for as long as a switch would be smooth.
view MarkedRun(run: Run) {
  if run.opens() is some(opens) {
    <div
      class="bridge"
      class.upward={run.to < run.from}
      class.open={run.is_open(game.tick)}
      style.--start={opens}
      style.--end={run.end()}
      style.--lane={min(run.from, run.to)}
      style.--span={(run.to - run.from).abs() + 1}
    ></div>
  }
  <SharedNotes run={run} lane={run.from}/>
  <SharedNotes run={run} lane={run.to}/>
}

view SharedNotes(run: Run, lane: Int) {
  <div
    class="shared"
    class.smooth={run.is_bridge()}
    style.--start={run.start()}
    style.--end={run.end()}
    style.--lane={lane}
  >
    <svg
      viewBox="{run.start()} 0 {run.end() - run.start()} {lane_height}"
      preserveAspectRatio="none"
    >
      <path class="notes" d={notes_path(run.notes)}/>
    </svg>
    for i, note in run.notes {
      <b
        style.--middle={F64(note.start + note.end) / 2.0 - F64(run.start())}
        style.top="{100 * depth(note) / lane_height}%"
      >
        "{run.earlier + i + 1}"
      </b>
    }
  </div>
}

// Timing matters, so a pointer acts as it goes down. A click with no count is from the keyboard.
view LaneButton(lane: Int) {
  live land = game.programme.countries[lane]

  <button
    class="plain lane tint-{@land.hue.name}"
    aria-label="Ribbon of {@land.name}"
    aria-current={if lane == game.lane { "true" }}
    disabled={game.phase != :performing}
    on.pointerdown={if event.button == 0 { conductor.switch_to(lane) }}
    on.click={if event.click_count == 0 { conductor.switch_to(lane) }}
  >
    <span class="name">
      <Flag land={@land}/>
      <strong>{@land.name}</strong>
      if lane == game.goal { <small>"★"<span>" The right one"</span></small> }
    </span>
  </button>
}

// A bead that rides on the note that the band is playing.
view Bead() {
  live anthem = game.band.tunes[game.lane]

  if @anthem.index_at(game.tick.clamp(0, game.length - 1)) is some(i) {
    <div
      class="bead"
      style.--lane={F64(game.lane) + F64(depth(@anthem.notes[i])) / F64(lane_height)}
    ></div>
  }
}

expect notes_path([Note { start: 0, end: 3, pitch: 9 }, Note { start: 3, end: 4, pitch: -1 }])
  == "M0.4 4H2.6M3.4 14H3.6"
