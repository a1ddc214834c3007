import messages

with Intl = messages.English { offset: 7h }

// The diary looks back, and a booking can be a year and a day ahead.
type Days = Int where -366 <= it <= 366

test "no other day's time is said in the same words" (now_days: Days, days: Days) {
  now = 30_064_860 + now_days * 24 * 60
  said = when(now + days * 24 * 60, now)
  for other in [days - 366, days - 365, days - 1, days + 1, days + 365, days + 366] {
    if other.abs() <= 366 { expect when(now + other * 24 * 60, now) != said }
  }
}
