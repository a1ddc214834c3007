// Changes to one therapist's card: moves, finishes, added minutes and bookings.
part of board

// A browser gives a page about 5 MB, and this much takes under a fifth of that.
pub const max_work_kept = 3000

pub fn Board.move_card(edit self, place: Size, move: CardMove, now: Minute) -> Event {
  spec step = Step.move_card(old @line[place].id, move)
  claim if succeeds {
    every before in old @line {
      every after in @line {
        before.id != after.id or keeps_bookings(before, after, step, result)
      }
    }
  }

  claim every before in old @line {
    every after in @line {
      if before.id == after.id and before.state is :with_client(_) {
        after.state == before.state or ends_treatment(step, before.id)
      }
    }
  }

  edit therapist = @line[place]
  person = therapist.person()
  match move {
    :come_back => therapist.come_back(now)
    :take_break => therapist.take_break(now, @house.rest)
    :go_away => therapist.go_away()
    :begin_booking => {
      booking = therapist.begin_booking(now)
      return :booking_begun(person, booking, now + booking.slot.order.minutes)
    }
    :finish | :cut_short | :end_as_chosen(_, _) => {
      pay = pay_for(therapist, move, now)
      work = work_of(person, therapist.finish(now), now, pay)
      if @work.size >= max_work_kept {
        @latest_forgotten = max(@work.remove(0).slot.start, @latest_forgotten else 0)
      }

      @work.push(work)
      return :finished(work, therapist.rested_at)
    }
  }

  match therapist.state {
    :resting(until) => :began_rest(person, until)
    :away => :went_away(person)
    else => :came_back(person)
  }
}

// A finish before half of the time may be a slip, so someone has to choose what it pays.
fn pay_for(therapist: Therapist, ending: CardMove, now: Minute) -> Pay {
  if ending is :end_as_chosen(session, chosen) {
    :with_client(current) = therapist.state else fail Refusal.not_under_way
    if current == session { return chosen }

    // Another tab has changed the length since the question gave it, or begun another treatment.
    var resized = session
    resized.slot.order.minutes = current.slot.order.minutes
    fail if resized == current { Refusal.length_changed } else { Refusal.not_under_way }
  }

  if ending == :cut_short { return :minutes_worked }
  if therapist.state is :with_client(session)
      and now < session.slot.start + session.slot.order.minutes.ceil_div(2) {
    fail Refusal.too_early(therapist.id, session)
  }

  :in_full
}

fn Board.add_minutes(edit self, place: Size, now: Minute) -> Event {
  spec before = old @line[place]
  claim succeeds == may_add_minutes(before, keeping_on(old self, now), old @last_ticket)
  claim identical(self, Board { ..old self, line: @line })
  claim if fails { identical(self, old self) }
  claim if succeeds {
    result is :minutes_added(person, longer)
      and person == before.person()
      and @line[place] == before.with_client(longer)
  }

  claim if succeeds { is_lengthened(before, @line[place]) }
  claim @line.size == old @line.size
    and every at, was in old @line { at == place or @line[at] == was }

  kept_at = @kept_ahead_of_client(@line[place], now)
  edit therapist = @line[place]
  :minutes_added(therapist.person(), therapist.add_minutes(kept_at))
}

// The minute that this therapist is kept for, if their client walked in after that party. A ticket
// above the last one was given before the tickets started again, and so before any who are waiting.
fn Board.kept_ahead_of_client(self, therapist: Therapist, now: Minute) -> Minute? {
  :with_client(session) = therapist.state else return none
  (ticket, kept) = (try session.known_ticket(), try keeping_on(self, now))
  is_later = kept.last_ticket < ticket <= @last_ticket
  if is_later and kept.therapists.has(therapist.id) { kept.at } else { none }
}

fn Board.book(
  edit self,
  place: Size,
  client: Str,
  order: Order,
  start: Minute,
  now: Minute,
) -> Event {
  booking = Booking { id: @last_id + 1, client, slot: Slot { order, start, rest: @house.rest } }
  @line[place].book(booking, now)
  @last_id += 1
  :booked(@line[place].person(), booking)
}

fn Board.cancel_booking(edit self, place: Size, booking_id: Int) -> Event {
  spec step = Step.cancel_booking(old @line[place].id, booking_id)
  claim if succeeds {
    every before in old @line {
      every after in @line {
        before.id != after.id or keeps_bookings(before, after, step, result)
      }
    }
  }

  booking = @line[place].cancel_booking(booking_id)
  :booking_canceled(@line[place].person(), booking)
}
