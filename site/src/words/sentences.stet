// Puts events, reasons and refusals into words.
import locale
import unicode
import ../rules/board { Board }
import ../rules/events { Event }
import ../rules/parties { Share }
import ../rules/refusals { Refusal }
import ../rules/therapists { Called, Person, Session, Therapist }
import ../rules/treatments { Minute, Order, Treatment, extra_minutes, longest_length }
import ../rules/turns { Client, Skip, Turn }
import ./phrases { Phrase, say }
import ./times { clock, when }

pub fn capitalized(text: Str) -> Text {
  for first in text.chars {
    letter = "{first}"
    return unicode.upper(letter) + text[letter.size..]
  }

  ""
}

pub fn treatment_name(treatment: Treatment) -> Text {
  say(match treatment {
    :body => :body
    :foot => :foot
    :shoulders => :shoulders
    :acupressure => :acupressure
    :hot_stone => :hot_stone
    :cupping => :cupping
  })
}

pub fn order_text(order: Order) -> Text {
  "{treatment_name(order.treatment)}, {say(:minutes(order.minutes))}"
}

pub fn called_text(called: Called) -> Text {
  match called {
    :name(name) => name
    :ticket(number) => say(:ticket(number))
  }
}

pub fn client_name(client: Client) -> Text { called_text(client.called()) }

pub fn client_names(clients: [Client]) -> Text { locale.list(clients.map(client_name)) }

pub fn event_text(event: Event, now: Minute) -> Text {
  phrase: Phrase = match event {
    :turn_taken(turn) => return with_turn_note(takes_text(turn), turn)
    :client_queued(client) => queued_phrase(client)
    :client_left(client) => :client_left(client_name(client))
    :party_started(shares) => return party_text(shares)
    :party_queued(party) => :queued_together(client_names(party))
    :party_split(party) => :split(client_names(party))
    :came_back(person) => :came_back(person.name)
    :began_rest(person, until) => :began_rest(person.name, clock(until))
    :went_away(person) => :went_away(person.name)
    :minutes_added(person, session) => added_phrase(person, session)
    :finished(work, until) => :finished(work.person.name, work.paid_minutes, clock(until))
    :rest_ended(person) => :rest_ended(person.name)
    :booked(person, booking) => {
      :booked(
        person.name,
        booking.client,
        when(booking.slot.start, now),
        order_text(booking.slot.order),
      )
    }
    :booking_begun(person, booking, until) => {
      :booking_begun(person.name, booking.client, order_text(booking.slot.order), clock(until))
    }
    :booking_canceled(person, booking) => {
      :booking_canceled(person.name, booking.client, when(booking.slot.start, now))
    }
    :booking_missed(person, booking) => {
      :booking_missed(person.name, booking.client, when(booking.slot.start, now))
    }
    :joined(person) => :joined(person.name)
    :revised(person) => :revised(person.name)
    :left_team(person) => :left_team(person.name)
    :put_in_line(person, place) => :put_in_line(person.name, place + 1)
    :house_changed(house) if house.is_request_a_turn => :house_counts_requests(house.rest)
    :house_changed(house) => :house_spares_requests(house.rest)
  }

  capitalized(say(phrase))
}

// Where a card is now, for when there's no event to say how it got there.
pub fn state_text(therapist: Therapist) -> Text {
  name = therapist.name
  capitalized(say(match therapist.state {
    :available => :came_back(name)
    :with_client(session) => :is_with_client(name, clock(session.slot.end()))
    :resting(until) => :began_rest(name, clock(until))
    :away => :went_away(name)
  }))
}

fn queued_phrase(client: Client) -> Phrase {
  (name, order) = (client_name(client), order_text(client.order))
  if client.asked_for is some(person) {
    :queued_for(name, person.name, order)
  } else {
    :queued(name, order)
  }
}

fn added_phrase(person: Person, session: Session) -> Phrase {
  (order, end) = (order_text(session.slot.order), clock(session.slot.end()))
  if session.client is some(called) {
    :adds_for(person.name, extra_minutes, called_text(called), order, end)
  } else {
    :adds(person.name, extra_minutes, order, end)
  }
}

fn takes_text(turn: Turn) -> Text {
  (client, order) = (client_name(turn.client), order_text(turn.slot.order))
  say(:takes(turn.taker.name, client, order, clock(turn.slot.end())))
}

fn party_text(shares: [Share]) -> Text {
  each = shares.map(share => with_request(takes_text(share.turn), share.turn))
  with_party_note(say(:together(each.join(" "))), shares)
}

pub fn with_turn_note(sentence: Str, turn: Turn) -> Text {
  with_passed_over(with_request(sentence, turn), turn.passed_over())
}

pub fn with_party_note(sentence: Str, shares: [Share]) -> Text {
  with_passed_over(sentence, shares.sorted_by(it => it.place).flat_map(it => it.turn.passed_over()))
}

pub fn with_request(sentence: Str, turn: Turn) -> Text {
  if not turn.is_request() { return sentence }
  "{sentence} {say(if turn.went_to_back { :request_uses_turn } else { :request_keeps_place })}"
}

// Names those who were passed over while available, and leaves the reasons until someone asks.
fn with_passed_over(sentence: Str, skips: [Skip]) -> Text {
  names = skips.filter(skip => skip.was_available).map(skip => skip.person.name)
  if names.is_empty() { return sentence }
  "{sentence} {say(:passed_over(locale.list(names)))}"
}

// The bookings that have fallen due since `before`, and the treatments whose time is up, unless
// `told` has that end for their therapist. It's only a person who ends one or begins the other.
pub fn reminders(board: Board, told: Map<Int, Int>, before: Minute, now: Minute) -> List<Text> {
  var due = List<Text>()
  for therapist in board.line {
    if therapist.overdue_since(now) is some(end) and told.get(therapist.id) != end {
      due.push(say(:time_is_up(therapist.name)))
    }

    for booking in therapist.bookings {
      if before < booking.slot.start <= now {
        due.push(say(:booking_due(therapist.name, booking.client)))
      }
    }
  }

  due
}

pub fn skip_text(skip: Skip) -> Text {
  name = skip.person.name
  say(match skip.reason {
    :not_asked_for => :was_not_asked_for(name)
    :lacks_skill => :lacks_skill(name)
    :away => :was_away(name)
    :with_client => :was_with_client(name)
    :resting(until) => :was_resting(name, clock(until))
    :booked(at) => :was_booked(name, clock(at))
    :kept(at) => :was_kept(name, clock(at))
  })
}

// `name` is that of the therapist whom the refused change was about.
pub fn refusal_text(refusal: Refusal, name: Str, now: Minute) -> Text {
  say(match refusal {
    :blocked(:not_asked_for) => :was_not_asked_for(name)
    :blocked(:lacks_skill) => :lacks_skill(name)
    :blocked(:away) => :went_away(name)
    :blocked(:with_client) => :must_finish(name)
    :blocked(:resting(until)) => :must_rest(name, clock(until))
    :blocked(:booked(at)) => :clashes(name, when(at, now))
    :blocked(:kept(at)) => :is_kept(name, clock(at))
    :already_there => :already_there(name)
    :has_no_client => :has_no_client(name)
    :too_early(_, session) => {
      :has_worked(name, max(now - session.slot.start, 0), session.slot.order.minutes)
    }
    :not_under_way => :not_under_way
    :length_changed => :length_changed
    :too_long => :too_long(longest_length)
    :no_booking_due => :no_booking_due(name)
    :in_the_past => :in_the_past
    :too_far_ahead => :too_far_ahead
    :busy(until) => :busy(name, clock(until))
    :nobody_can_start => :nobody_can_start
    :not_offered => :not_offered
    :not_together => :not_together
    :name_taken => :name_taken
    :details_changed => :details_changed(name)
    :needed_for_booking(at) => :needed_for_booking(name, when(at, now))
    :asked_for => :is_asked_for(name)
    :only_giver => :only_giver(name)
    :needed_by_party => :needed_by_party(name)
    :gone => :gone
  })
}
