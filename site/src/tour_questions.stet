// The two questions that are asked before a kept tour is lost.
import widgets/dialog
import ./conductor
import ./logbook
import ./tour { Tour }
import ./touring

pub action ask_to_begin() {
  skip if running

  seen = touring.shown else return
  at_stake = logbook.at_stake(seen.number)
  if at_stake is some(number) {
    is_given_up = await dialog.confirm(
      "Give up Tour No. {number}?",
      detail: "It’s unfinished, and taking the baton in Tour No. {seen.number} replaces it.",
      accept: "Yes, give it up",
      decline: "No, keep it",
      is_destructive: true,
    )
    if not is_given_up or touring.shown != seen { return }
  }

  conductor.begin_stop(at_stake)
}

pub action ask_to_tour_again(ended: Tour) {
  skip if running

  is_agreed = await dialog.confirm(
    "Start Tour No. {ended.number} again?",
    detail: "This special edition and its medleys will be lost. Your medals and best tour are kept.",
    accept: "Yes, start again",
    decline: "No, keep it",
    is_destructive: true,
  )
  if is_agreed { touring.start_again(ended) }
}

// Once another tab has changed the kept tour, the question is about an edition that has gone.
task withdraw_question {
  restart on logbook.kept

  ask_to_tour_again.stop()
}
