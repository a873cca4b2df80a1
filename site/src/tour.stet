// A Grand Tour is one ceremony of each occasion, each played once, and its embarrassment adds up.
import json { Json }
import ./embarrassment { Verdict, incident, verdict }
import ./meter { count_in }
import ./occasion { Occasion }
import ./performance { Switch, bill_for, embarrassment_of, lane_after }
import ./programme { Number }

pub data Stop { key occasion: Occasion, switches: List<Switch> = [] }
  where switches.all(change => 0 <= change.to < occasion.tunes)

pub fn Stop.has_arrived(self) -> Bool { lane_after(@switches) == @occasion.tunes - 1 }

pub fn Stop.embarrassment(self) -> Int { embarrassment_of(@switches) }

// A stop's medals go by its own switches alone.
pub fn Stop.verdict(self) -> Verdict {
  spec is_right_anthem = (@switches.last()?.to else 0) == @occasion.tunes - 1
  claim result == verdict(is_right_anthem, bill_for(@switches))

  verdict(@has_arrived(), @embarrassment())
}

// How far the current stop has got. A tour is closed by opening its special edition.
pub type Stage = briefing | under_way | decided | closed

// All that can happen in a tour. The baton is taken to begin a stop, and again after each pause.
pub type Step = take_baton | reach(tick: Int) | switch(Switch) | go_on

// `reached` is the furthest tick that the current stop has been played to. `batons` counts the
// times that the baton was taken, so that a tab can tell when another has taken over.
pub type Tour {
  pub readonly number: Number,
  pub readonly earlier: List<Stop> = [],
  pub readonly current: Stop = Stop { occasion: :courtesy },
  pub readonly stage: Stage = :briefing,
  pub readonly reached: Int = count_in,
  batons: Int = 0,
}
  // The stops come in their usual order, and the band only goes on from one that it has won.
  claim every i, stop in @earlier { Int(stop.occasion) == i and stop.has_arrived() }
  claim Int(@current.occasion) == @earlier.size
  claim @earlier.sum(stop => stop.embarrassment()) < 100
  // A stop is decided just as its final chord begins.
  claim (@stage is :decided | :closed) == (@reached >= @current.occasion.final_chord())
  claim @reached >= count_in
  claim if @stage == :briefing { @current.switches.is_empty() and @reached == count_in }
  claim every method { follows(self, old self) }

pub Tour is Json

pub fn Tour.new(number: Number) -> Tour {
  claim result.number == number and result.earlier.is_empty() and result.stage == :briefing

  Tour { number }
}

pub fn Tour.stops(self) -> List<Stop> { @earlier + [@current] }

pub fn Tour.total(self) -> Int {
  claim result == @earlier.sum(stop => bill_for(stop.switches)) + bill_for(@current.switches)

  @total_before(@current.occasion) + @current.embarrassment()
}

// Returns what the gauge reads as this stop begins.
pub fn Tour.total_before(self, occasion: Occasion) -> Int {
  require Int(occasion) <= @earlier.size
  claim result == @earlier[..Int(occasion)].sum(stop => bill_for(stop.switches))

  @earlier[..Int(occasion)].sum(stop => stop.embarrassment())
}

pub fn Tour.is_decided(self) -> Bool { @stage is :decided | :closed }

pub fn Tour.is_sent_home(self) -> Bool {
  spec is_right_anthem = (@current.switches.last()?.to else 0) == @current.occasion.tunes - 1
  claim result == (@is_decided() and not (is_right_anthem and @total() < 100))

  @is_decided() and (not @current.has_arrived() or @total() >= incident)
}

pub fn Tour.stops_won(self) -> Int {
  claim result == Int(@current.occasion) + if @is_decided() and not @is_sent_home() { 1 } else { 0 }
  claim (result == 6) == (@has_ended() and not @is_sent_home())

  @earlier.size + if @is_decided() and not @is_sent_home() { 1 } else { 0 }
}

pub fn Tour.has_ended(self) -> Bool {
  claim result
    == (@reached >= @current.occasion.final_chord() and (@is_sent_home() or @earlier.size == 5))

  @is_sent_home() or (@is_decided() and @current.occasion.next() is none)
}

// Nothing that was played is taken back, and no part of a stop is played a second time.
pub spec fn follows(now: Tour, was: Tour) -> Bool {
  now.number == was.number
    and if now.earlier.size == was.earlier.size {
      now.earlier == was.earlier
        and now.reached >= was.reached
        and Int(now.stage) >= Int(was.stage)
        and (now.current == was.current or (was.stage == :under_way and has_one_more(now, was)))
    } else {
      now.earlier == was.earlier + [was.current] and was.is_decided() and not was.has_ended()
    }
}

spec fn has_one_more(now: Tour, was: Tour) -> Bool {
  now.current.switches.last() is some(made)
    and now.current.switches == was.current.switches + [made]
    and made.at > was.reached
}

// Returns false if it isn't the time for this step.
pub fn Tour.apply(edit self, step: Step) -> Bool {
  spec was = old self
  claim follows(self, was)
  claim result or identical(self, was)

  // A switch adds just its own price to the total, and nothing else changes that.
  claim @total()
    == was.total() + if result and step is :switch(made) { bill_for([made]) } else { 0 }

  // The band plays on whatever the total, and goes on just from a stop that it has won.
  claim match step {
    :take_baton => result == not was.is_decided() and (not result or @stage == :under_way)
    :reach(tick) => result == (was.stage == :under_way and tick > was.reached)
      and (not result or @reached == tick)
    :switch(made) => result
      == (was.stage == :under_way
        and made.at > was.reached
        and 0 <= made.to < was.current.occasion.tunes)
    :go_on => result == (was.stage == :decided)
      and (not result or @stage == if was.has_ended() { :closed } else { :briefing })
  }

  match step {
    :take_baton if not @is_decided() => {
      @stage = :under_way
      @batons += 1
    }
    :reach(tick) if @stage == :under_way and tick > @reached => {
      @reached = tick
      if tick >= @current.occasion.final_chord() { @stage = :decided }
    }
    :switch(made) if @stage == :under_way and made.at > @reached => {
      if not (0 <= made.to < @current.occasion.tunes) { return false }
      @current = Stop { ..@current, switches: @current.switches + [made] }
    }
    :go_on if @stage == :decided => if @next_occasion() is some(occasion) {
      @earlier.push(replace(edit @current, Stop { occasion }))
      @stage = :briefing
      @reached = count_in
    } else {
      @stage = :closed
    }
    else => return false
  }

  true
}

// Returns the occasion that's being played, or is to be played next, until the tour has ended.
pub fn Tour.next_occasion(self) -> Occasion? {
  claim (result is none) == @has_ended()

  if not @is_decided() { return @current.occasion }
  if @is_sent_home() { none } else { @current.occasion.next() }
}
