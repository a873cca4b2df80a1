// The best tour that has ended, which the browser keeps.
import json { Json }
import storage
import ./programme { Number }
import ./tour { Tour }

pub data Standing { number: Number, stops_won: Int, total: Int }
  where 0 <= stops_won <= 6 and total >= 0

data Record { best: Standing? = none }
Record is Json

fn Record.consider(edit self, played: Tour) {
  spec offered = (played.number, played.stops_won(), played.total())

  // The best tour never gets worse.
  claim if old @best is some(was) {
    @best is some(now)
      and (now == was
        or now.stops_won > was.stops_won
        or (now.stops_won == was.stops_won and now.total < was.total))
  }

  // No tour that has ended is better than it, and no other can become it.
  claim if played.has_ended() {
    @best is some(now)
      and now.stops_won >= played.stops_won()
      and (now.stops_won > played.stops_won() or now.total <= played.total())
  }

  claim @best == old @best
    or (played.has_ended()
      and @best is some(now)
      and (now.number, now.stops_won, now.total) == offered)

  if not played.has_ended() { return }
  next = Standing { number: played.number, stops_won: played.stops_won(), total: played.total() }
  if @best is some(held) and (-held.stops_won, held.total) <= (-next.stops_won, next.total) {
    return
  }

  @best = next
}

// It has a slot of its own, so that nothing which befalls the kept tour can touch it.
live saved = storage.slot("best-tour", Record {}, area: :unsent)
pub live best = @saved.value.best

pub fn consider(played: Tour) { @saved.change(it => it.consider(played)) }
