// Moves the music on at each of the browser's frames.
import ./conductor
import ./game
import ./honors
import ./speaker
import ./touring

task keep_time {
  run while game.phase is :performing | :replaying | :demonstrating

  var last_frame = await Window.next_frame()
  loop {
    now = await Window.next_frame()

    // If the page stalls, the band waits for it, so that no bridge slips by unseen.
    seconds = min(now - last_frame, 250.0) / 1000.0
    last_frame = now
    play_for(seconds)
  }
}

fn play_for(seconds: F64) {
  was_undecided = game.phase == :performing and not game.is_final_chord
  game.advance(seconds)
  if touring.shown is some(shown) and shown.stage == :under_way and game.tick > shown.reached {
    touring.record(:reach(game.tick)) catch overtaken { return touring.show(overtaken.latest) }
  }

  if was_undecided and game.is_final_chord { honors.award(touring.shown) }
  speaker.follow(game.sounds, game.position)
  if game.tick == game.length { reach_end() }
}

fn reach_end() {
  if game.phase == :performing { game.replay() } else { conductor.finish_playback() }
}

task pause_when_hidden {
  loop {
    await Window.wait_for(["visibilitychange"])

    // A playback has been waiting for frames while its notes ran out, so it has to come back in.
    if Window.is_visible() { speaker.hush() } else { game.pause() }
  }
}
