import messages

with Intl = messages.English { offset: 7h }

// Two times of which one is up to a year behind or ahead, as in the diary and the bookings.
type Days = Int where -366 <= it <= 366

test "no other day's time is said in the same words" (now_days: Days, days: Days) {
  now = 30_064_860 + now_days * 24 * 60
  said = when(now + days * 24 * 60, now)
  for other in [days - 366, days - 365, days - 1, days + 1, days + 365, days + 366] {
    if other.abs() <= 366 { expect when(now + other * 24 * 60, now) != said }
  }
}
