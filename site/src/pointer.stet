// The pointer, which shows the tune that a press would switch to.
import ./game
import ./runs { suggested_lane }

pub live lane = pointed_lane()

fn pointed_lane() -> Int? {
  if game.is_over { return none }
  if game.attempt.aim is some(aim) { return aim }
  suggested_lane(game.band, game.runs, game.tick)
}

// How many notes would have matched, if the player pressed now.
pub live matching = matched_now() else 0

fn matched_now() -> Size? {
  game.band.medley.matched(try game.band.medley.index_at(game.tick), game.band.tunes[try @lane])
}

// Moves the pointer up or down by one ribbon, passing over the one that's being played.
pub fn move(step: Int) {
  count = game.band.tunes.size
  next = ((@lane else game.lane) + step).floor_mod(count)
  game.aim_at(if next == game.lane { (next + step).floor_mod(count) } else { next })
}
