// These use the browser's real audio. Chromium can't call a fake from a page that's unloading, so
// a test that reloads while the band plays belongs here.
import test_tabs
import ./playing { started, wait_ticks }

with test_tabs

test "the page can be reloaded while the band plays" {
  set_time_limit(2m)
  tab = started()
  tab.press("space")
  wait_ticks(8)
  tab.reload()
  expect tab.is_visible("Take the baton")
}

test "nothing that a player does makes the page panic" {
  set_time_limit(3m)
  started().run_random_steps(120)
}
