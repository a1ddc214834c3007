// Who has the next turn, and what leaves an available therapist no room for a walk-in.
part of board

// The first in line who could take some new walk-in now. A waiting party counts only for those who
// are kept for it, and other waiting clients don't.
pub fn Board.next_in_turn(self, now: Minute) -> read Therapist? {
  spec keeping = keeping_on(self, now)

  // Whoever is named could take a half-hour walk-in of any treatment that they give.
  claim if result is some(next) {
    not next.skills.is_empty() and every client: Client {
      if client.asked_for is none
          and client.order.minutes == 30
          and next.skills.has(client.order.treatment) {
        can_serve(next, client, now, @house.rest, keeping)
      }
    }
  }

  // Nobody ahead of them could start any walk-in. If nobody is named, nobody at all could.
  claim if result is some(next) {
    any place, therapist in @line {
      therapist == next and none_can_start(@line[..place], now, @house.rest, keeping)
    }
  } else {
    none_can_start(@line, now, @house.rest, keeping)
  }

  kept = keeping_on(self, now)
  @line.first_where(therapist => {
    not therapist.skills.is_empty()
      and therapist.why_not_free(now) is none
      and @booking_that_holds(therapist, now) is none
      and not @is_kept(therapist, kept, now)
  })
}

spec fn none_can_start(
  therapists: [Therapist],
  now: Minute,
  rest: Rest,
  keeping: Keeping?,
) -> Bool {
  every therapist in therapists {
    every client: Client {
      is_new = if keeping is some(kept) { kept.last_ticket < client.ticket } else { true }
      if is_new and usual_lengths.has(client.order.minutes) {
        not can_serve(therapist, client, now, rest, keeping)
      }
    }
  }
}

// When someone would have finished and rested, if they took the shortest walk-in now.
fn Board.rested_after_shortest(self, now: Minute) -> Int { now + shortest_length + @house.rest }

// A therapist's earliest booking, if it leaves no room for even the shortest walk-in and its rest.
pub fn Board.booking_that_holds(self, therapist: Therapist, now: Minute) -> Booking? {
  spec rested = now + shortest_length + @house.rest
  claim (result is none) == every booking in therapist.bookings { rested <= booking.slot.start }
  claim if result is some(earliest) {
    therapist.bookings.has(earliest)
      and every booking in therapist.bookings { earliest.slot.start <= booking.slot.start }
  }

  therapist.booking_before(@rested_after_shortest(now))
}

// Whether being kept for a party leaves no such room.
fn Board.is_kept(self, therapist: Therapist, keeping: Keeping?, now: Minute) -> Bool {
  keeping is some(kept) and kept.is_before(therapist.id, @rested_after_shortest(now))
}

// Whether that's the reason to give for this therapist. Their lane, or a booking, comes first.
pub fn Board.is_called_kept(self, therapist: Therapist, keeping: Keeping?, now: Minute) -> Bool {
  // Nobody is called kept who could take a new walk-in.
  claim if result { none_can_start([therapist], now, @house.rest, keeping) }

  therapist.state == :available
    and @booking_that_holds(therapist, now) is none
    and @is_kept(therapist, keeping, now)
}
