// The state of the page, and everything that changes it.
import ./agreement { suggested_lane }
import ./arrangement { arrange, count_in }
import ./performance { Performance, Switch }
import ./programme { Programme }
import ./speaker
import ./tune { ticks_per_bar, ticks_per_beat }

pub type Phase = briefing | performing | paused | finished

const reaction_time = 3 * ticks_per_beat

pub var today = Programme(:courtesy, 1)
pub var phase = Phase.briefing
pub var band = Performance(@today.ceremony.tunes)

// How far the music has got, in ticks.
pub var position = 0.0

// The lane that the player has moved the pointer to, since the last switch.
var aim: Int? = none

pub live length = @today.ceremony.length()
pub live goal = @today.ceremony.goal()
pub live tick = @position.floor().to_int_clamped(-ticks_per_bar, @length)
pub live lane = @band.lane()
pub live junctions = agreement.junctions(@today.ceremony.tunes)
pub live sounds = arrange(@band, @today.chords)
pub live chances = agreement.chances(@band)
pub live pointer = if @aim is none { suggested_lane(@band, @chances, @tick) } else { @aim }

pub live embarrassment = @band.embarrassment()
pub live verdict = @band.verdict()
pub live is_final_chord = @tick >= @length - ticks_per_bar

// The latest switch, for as long as the delegation is reacting to it.
pub live fresh_switch: Switch? =
  @band.switches.last_where(change => @tick < change.at + reaction_time)

// How many notes would have matched, if the player pressed now.
pub live matching = matched_now() else 0

fn matched_now() -> Size? {
  @band.medley.matched(try @band.medley.index_at(@tick), @band.tunes[try @pointer])
}

pub fn begin() {
  @band = Performance(@today.ceremony.tunes)
  @aim = none
  @position = F64(count_in)
  play(:performing)
}

fn play(next: Phase) {
  @phase = next
  speaker.start(@today.occasion.seconds_per_tick(), @tick)
}

pub fn pause() {
  if @phase != :performing { return }
  @phase = :paused
  speaker.hush()
}

pub fn resume() {
  if @phase == :paused { play(:performing) }
}

// Moves the pointer up or down by one ribbon, passing over the one that's being played.
pub fn move_pointer(step: Int) {
  count = @band.tunes.size
  next = ((@pointer else @lane) + step).floor_mod(count)
  @aim = if next == @lane { (next + step).floor_mod(count) } else { next }
}

pub fn press() {
  if @pointer is some(target) { switch_to(target) }
}

pub fn switch_to(target: Int) {
  if @phase != :performing or target == @lane or not @band.can_switch(@tick) { return }
  @band.switch_to(target, @tick)
  @aim = none
  if @band.switches.last() is some(made) { speaker.rebook_from(made.at) }
}

task keep_time {
  run while @phase == :performing

  var last_frame = await Window.next_frame()
  while @tick < @length {
    now = await Window.next_frame()

    // If the page stalls, the band waits for it, so that no chance slips by unseen.
    seconds = min(now - last_frame, 250.0) / 1000.0
    last_frame = now
    @position = min(@position + seconds / @today.occasion.seconds_per_tick(), F64(@length))
    speaker.follow(@sounds, @position)
  }

  @phase = :finished
}

task pause_when_hidden {
  loop {
    await Window.wait_for(["visibilitychange"])
    if not Window.is_visible() { pause() }
  }
}
