// What time alone does to the board.
part of board

// Makes the changes that come with time alone.
pub fn Board.tick(edit self, now: Minute) -> List<Event> {
  claim has_same_order(old @line, @line)
  claim every place, before in old @line { keeps_rest(before, @line[place], now) }
  claim identical(self, Board { ..old self, line: @line })

  // Time only ends rests and drops the bookings that have lapsed, and each of those is reported.
  claim every place, before in old @line { ends_only_rests(before, @line[place], result, now) }
  claim every place, before in old @line { drops_only_lapsed(before, @line[place], result, now) }

  // And nothing is reported that didn't happen.
  claim every event in result {
    any place, before in old @line { came_with_time(event, before, @line[place]) }
  }

  // No booking is given up while any of the time that was booked is still to come.
  claim every place, before in old @line {
    every booking in before.bookings {
      booking.slot.start + booking.slot.order.minutes <= now or @line[place].bookings.has(booking)
    }
  }

  var events = List<Event>()
  for edit therapist in @line { events.append(tick_card(edit therapist, now)) }
  events
}

fn tick_card(edit therapist: Therapist, now: Minute) -> List<Event> {
  spec before = old therapist
  claim drops_only_lapsed(before, therapist, result, now)
  claim every event in result { came_with_time(event, before, therapist) }

  var events = List<Event>()
  if therapist.wake(now) { events.push(:rest_ended(therapist.person())) }
  loop {
    invariant every kept in therapist.bookings { before.bookings.has(kept) }

    booking = therapist.drop_missed_booking(now) else return events
    events.push(:booking_missed(therapist.person(), booking))
  }
}
