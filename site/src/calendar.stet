// Which tour is today's.
import ./programme { Number, highest_number }

const ms_a_day = 86_400_000

// 1 January 2027 is this many days after the start of 1970.
const first_day = 20_819

fn tour_at(now: Moment) -> Number {
  // It's No. 1 all through the first day, by UTC.
  claim if 1_798_761_600_000 <= now.ms() < 1_798_848_000_000 { result == 1 }

  1 + (now.ms().floor_div(ms_a_day) - first_day).floor_mod(highest_number)
}

pub proof fn goes_up_daily(today: Moment, tomorrow: Moment) {
  require tomorrow.ms() - today.ms() == 86_400_000
  claim tour_at(tomorrow) == if tour_at(today) == 999 { 1 } else { tour_at(today) + 1 }
}

// This looks at the clock every second, since a long sleep would overrun if the device slept too.
pub helper todays_tour() {
  pub var number = tour_at(Clock.now())

  task watch_the_date {
    loop {
      await sleep(1s)
      @number = tour_at(Clock.now())
    }
  }
}
