// The whole ceremony at a glance, so that the player can see which bridges lead anywhere.
import ./flag { Cloth }
import ./game
import ./performance { Stretch }

const lane_gap = 14

fn level(lane: Int) -> Int { lane * lane_gap + lane_gap / 2 }

fn percent(tick: F64, length: Int) -> Text { "{(100.0 * tick / F64(length)).to_fixed(2)}%" }

pub view RouteMap() {
  live lands = game.programme.countries
  live now = percent(max(game.position, 0.0), game.length)
  live finish = across(game.programme.ceremony.final_chord())

  <div class="route-map">
    <span>"The whole ceremony"</span>
    <svg height={@lands.size * lane_gap} role="img" aria-label="A map of the whole ceremony">
      for lane, land in @lands key lane {
        <g transform="translate(-24 {level(lane) - 6}) scale(0.6)"><Cloth land={land}/></g>
        <line
          class="track tint-{land.hue.name}"
          x1="0"
          x2="100%"
          y1={level(lane)}
          y2={level(lane)}
        />
      }
      if game.is_marked or game.phase == :briefing { <Bridges/> }
      <Trail stretches={game.band.stretches()}/>
      <line class="finish" x1={@finish} x2={@finish} y1="0" y2="100%"/>
      <text x="100%" dx="4" y={level(game.goal) + 5}>"★"</text>
      <line class="now" x1={@now} x2={@now} y1="0" y2="100%"/>
    </svg>
  </div>
}

fn across(tick: Int) -> Text { percent(F64(tick), game.length) }

// As on the ribbons, a bridge is as wide as the time in which it can be crossed.
view Bridges() {
  for run in game.bridges key (run.from, run.to, run.end()) {
    opens = run.opens() else continue
    (left, right) = (across(opens), across(run.end()))
    (top, bottom) = (level(run.from), level(run.to))
    <g class="map-bridge" class.gone={run.end() <= game.tick}>
      <rect x={left} y={top} width={across(run.end() - opens)} height={bottom - top}/>
      <line x1={left} x2={right} y1={top} y2={top}/>
      <line x1={left} x2={right} y1={bottom} y2={bottom}/>
    </g>
  }
}

view Trail(stretches: List<Stretch>) {
  for i, stretch in stretches {
    (x, y) = (across(stretch.end), level(stretch.lane))
    hue = game.programme.countries[stretch.lane].hue
    <line class="trail tint-{hue.name}" x1={across(stretch.start)} x2={x} y1={y} y2={y}/>
    if stretches.get(i + 1) is some(next) {
      <line class="leap" x1={x} x2={x} y1={y} y2={level(next.lane)}/>
    }
  }
}
