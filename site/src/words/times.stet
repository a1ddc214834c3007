// The board's minutes, as the device's own clock and calendar show them.
import locale
import time { Date, TimeOfDay }
import ../rules/treatments { Minute }
import ./phrases { say }

const ms_per_minute = 60_000
const midnight = TimeOfDay.from_ms_since_midnight(0)

pub fn minute_of(moment: Moment) -> Minute { moment.ms() / ms_per_minute }

fn moment_of(minute: Minute) -> Moment {
  Moment.checked_from_ms(minute * ms_per_minute) else panic("a Minute is within the calendar")
}

pub fn day_of(minute: Minute) -> Date {
  locale.local_date(moment_of(minute)) else panic("a device knows its own zone")
}

pub fn minute_at(day: Date, of_day: TimeOfDay) -> Int {
  (locale.moment_at(day, of_day) else panic("a device knows its own zone")).ms() / ms_per_minute
}

// The first minute of a day, and the first after it.
pub fn bounds_of(day: Date) -> (Int, Int) {
  (minute_at(day, midnight), minute_at(day.plus_days(1) else day, midnight))
}

pub fn time_of_day(minute: Minute) -> TimeOfDay {
  offset = locale.utc_offset(moment_of(minute)) else panic("a device knows its own zone")
  midnight.plus(Duration.from_ms(minute * ms_per_minute) + offset)
}

// The 24-hour clock is the usual one in Vietnam, and the shorter one to hear.
pub fn clock(minute: Minute) -> Text {
  local = time_of_day(minute)
  "{local.hour}:{local.minute.zero_pad(2)}"
}

// A time, with its date if that isn't today's, and its year if that isn't this one.
pub fn when(minute: Minute, now: Minute) -> Text {
  (day, today) = (day_of(minute), day_of(now))
  if day == today { return clock(minute) }
  date = locale.date(day, if day.year == today.year { :month_and_day } else { :medium })
  say(:time_on_day(clock(minute), date))
}
