// The game's keys, which work wherever the focus is, except in a dialog.
import ./conductor
import ./game
import ./pointer

// A key that has no job just now is left to the browser, so that Space can click a button and the
// arrows can scroll a paper. Enter needs nothing here, since Stet has a held one click only once.
pub fn handle(event: KeyEvent) {
  if event.ctrl or event.alt or event.meta { return }
  is_performing = game.phase == :performing
  match event.key {
    "Backspace" if conductor.can_go_back => if not event.repeat { conductor.go_back() }
    " " if is_performing => if not event.repeat { conductor.press() }
    "ArrowUp" if is_performing => pointer.move(-1)
    "ArrowDown" if is_performing => pointer.move(1)
    "Escape" if is_performing => game.pause()
    else => return
  }

  event.prevent_default()
}
