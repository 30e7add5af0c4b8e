// The date and the hour, by this device's clock.
import locale
import time
import ../rules/hours { LocalTime }

pub var now = read_clock()

fn read_clock() -> LocalTime {
  moment = Clock.now()
  local = moment + (locale.utc_offset(moment) else panic("this device has no time zone"))
  LocalTime { date: time.date(local), hour: time.time_of_day(local).hour }
}

// Brings `now` up to date, and returns it.
pub fn read_again() -> ignorable LocalTime {
  @now = read_clock()
  @now
}

task keep_time {
  loop {
    await sleep(1m)
    read_again()
  }
}
