// The terms in which the board's claims are stated. Some say when a step is allowed, and others
// what it has to change or leave alone. They're written apart from the code that they check, so
// keep them apart.
import unicode
import ./board { Board, CardMove, Step }
import ./events { Event }
import ./keeping { Keeping }
import ./parties { Arrival, Share, can_take_together, is_alone, party_of, way_for }
import ./pay { Work }
import ./refusals { Obstacle }
import ./therapists { Booking, Person, Session, Therapist }
import ./treatments { Minute, Order, Rest, Slot, Treatment }
import ./turns { Client, Turn, can_serve }

pub spec fn has_same_order(before: [Therapist], after: [Therapist]) -> Bool {
  after.size == before.size
    and every place in 0..before.size { after[place].id == before[place].id }
}

// A rest is never shortened, no treatment begins inside one, and none ends without one.
pub spec fn keeps_rest(before: Therapist, after: Therapist, now: Minute) -> Bool {
  if before.state is :with_client(session) {
    after.rested_at >= before.rested_at
      and (after.state == before.state
        or is_lengthened(before, after)
        or after.rested_at >= now + session.slot.rest)
  } else {
    after.rested_at == before.rested_at
      and (after.state is not :with_client(_) or before.rested_at <= now)
  }
}

// It's the same treatment, with the same client, start and rest, and is 15 minutes longer.
pub spec fn is_lengthened(before: Therapist, after: Therapist) -> Bool {
  before.state is :with_client(was)
    and after.state is :with_client(longer)
    and longer.slot.order.minutes == was.slot.order.minutes + 15
    and longer.slot.order.treatment == was.slot.order.treatment
    and longer.slot == Slot { ..was.slot, order: longer.slot.order }
    and after == before.with_client(Session { ..was, slot: longer.slot })
}

// It would last at most 180 minutes, and they'd have rested before each of their bookings, and
// before any party that they're kept for and that their client came after.
pub spec fn may_add_minutes(therapist: Therapist, keeping: Keeping?, last_ticket: Int) -> Bool {
  opaque
  :with_client(session) = therapist.state else return false
  minutes = session.slot.order.minutes + 15
  rested = session.slot.start + minutes + session.slot.rest
  minutes <= 180
    and (every booking in therapist.bookings { rested <= booking.slot.start })
    and if keeping is some(kept) and kept.therapists.has(therapist.id) and kept.at < rested {
      not has_ticket_between(session, kept.last_ticket, last_ticket)
    }
}

spec fn has_ticket_between(session: Session, after: Int, last: Int) -> Bool {
  if session.ticket is some(ticket) { return after < ticket <= last }
  session.client is some(:ticket(number)) and after < number <= last
}

pub spec fn changes_line_by_hand(step: Step) -> Bool {
  step is :add_therapist(_, _) | :remove_therapist(_) | :put_in_line(_, _)
}

pub spec fn keeps_order_by_hand(before: [Therapist], after: [Therapist], step: Step) -> Bool {
  match step {
    :add_therapist(name, skills) => {
      after.last() is some(newcomer)
        and after == before + [newcomer]
        and newcomer.name == name
        and newcomer.skills == skills
        and newcomer.state == :away
        and newcomer.bookings.is_empty()
    }
    :remove_therapist(id) => any place, leaver in before {
      leaver.id == id and after == before.without(place)
    }
    :put_in_line(id, to) => any from, moved in before {
      place = min(to, before.size - 1)
      moved.id == id
        and after.size == before.size
        and after[place] == moved
        and after.without(place) == before.without(from)
    }
    else => true
  }
}

pub spec fn goes_to_first_who_can(
  before: Board,
  turn: Turn,
  now: Minute,
  keeping: Keeping?,
) -> Bool {
  place = turn.skips.size
  turn.slot == Slot { order: turn.client.order, start: now, rest: before.house.rest }
    and place < before.line.size
    and turn.taker == person_of(before.line[place])
    and can_serve(before.line[place], turn.client, now, before.house.rest, keeping)
    and every ahead, skip in turn.skips {
      skip.person == person_of(before.line[ahead])
        and skip.was_available == (before.line[ahead].state == :available)
        and is_true_reason(skip.reason, before.line[ahead], turn, keeping)
    }
}

spec fn is_true_reason(
  reason: Obstacle,
  therapist: Therapist,
  turn: Turn,
  keeping: Keeping?,
) -> Bool {
  match reason {
    :not_asked_for => turn.client.asked_for is some(wanted) and wanted.id != therapist.id
    :kept(at) => {
      keeping is some(kept)
        and kept.therapists.has(therapist.id)
        and kept.last_ticket < turn.client.ticket
        and kept.at == at < turn.slot.start + turn.slot.order.minutes + turn.slot.rest
    }
    else => therapist.really_has(reason, turn.slot)
  }
}

pub spec fn moves_only_the_taker(before: Board, after: Board, turn: Turn) -> Bool {
  is_request = turn.client.asked_for is not none
  from = turn.skips.size
  to = if turn.went_to_back { before.line.size - 1 } else { from }
  turn.went_to_back == (not is_request or before.house.is_request_a_turn)
    and from < before.line.size == after.line.size
    and after.line[to].id == turn.taker.id
    and after.line[to].state == :with_client(session_of(turn))
    and after.line.without(to) == before.line.without(from)
}

pub spec fn starts_together(
  before: Board,
  shares: [Share],
  now: Minute,
  keeping: Keeping?,
) -> Bool {
  opaque
  every member, share in shares {
    is_fair_share(before, share, shares.map(it => it.place), now, keeping)
      and every earlier in 0..member { shares[earlier].place != share.place }
  }
}

// It's a turn by the same rules as any other, and it passes over nobody who was chosen.
pub spec fn is_fair_share(
  before: Board,
  share: Share,
  chosen: [Size],
  now: Minute,
  keeping: Keeping?,
) -> Bool {
  turn = share.turn
  share.place < before.line.size
    and turn.taker == person_of(before.line[share.place])
    and turn.slot == Slot { order: turn.client.order, start: now, rest: before.house.rest }
    and can_serve(before.line[share.place], turn.client, now, before.house.rest, keeping)
    and turn.went_to_back == (turn.client.asked_for is none or before.house.is_request_a_turn)
    and every skip in turn.skips {
      any ahead in 0..share.place {
        not chosen.has(ahead)
          and skip.person == person_of(before.line[ahead])
          and skip.was_available == (before.line[ahead].state == :available)
          and is_true_reason(skip.reason, before.line[ahead], turn, keeping)
      }
    }
}

pub spec fn moves_only_the_takers(
  before: [Therapist],
  after: [Therapist],
  shares: [Share],
) -> Bool {
  opaque
  ids = before.map(it => it.id)
  in_order = ids.filter(id => not uses_turn(id, shares)) + ids.filter(id => uses_turn(id, shares))
  after.map(it => it.id) == in_order and every was in before {
    every now in after { was.id != now.id or changes_by_its_turn(was, now, shares) }
  }
}

pub spec fn uses_turn(id: Int, shares: [Share]) -> Bool {
  any share in shares { share.turn.taker.id == id and share.turn.went_to_back }
}

pub spec fn changes_by_its_turn(before: Therapist, after: Therapist, shares: [Share]) -> Bool {
  (before == after or any share in shares { share.turn.taker.id == before.id })
    and every share in shares {
      if share.turn.taker.id == before.id { after == before.with_client(session_of(share.turn)) }
    }
}

// All that a start promises of the line, whether it's of one client or of a party.
pub spec fn is_fair_start(
  before: Board,
  after: Board,
  event: Event,
  now: Minute,
  keeping: Keeping?,
) -> Bool {
  only_starts_clients(before.line, after.line, event, now) and match event {
    :turn_taken(turn) => goes_to_first_who_can(before, turn, now, keeping)
      and moves_only_the_taker(before, after, turn)
    :party_started(shares) => starts_together(before, shares, now, keeping)
      and moves_only_the_takers(before.line, after.line, shares)
    else => false
  }
}

pub spec fn is_in_time(turn: Turn, kept: Keeping) -> Bool {
  if kept.therapists.has(turn.taker.id) {
    turn.slot.start + turn.slot.order.minutes + turn.slot.rest <= kept.at
  }
}

// Only an available card changes, and only in its state.
pub spec fn only_starts_clients(
  before: [Therapist],
  after: [Therapist],
  event: Event,
  now: Minute,
) -> Bool {
  has_same_skills(before, after) and every was in before {
    every card in after {
      if was.id == card.id {
        tells_of_move(was, card, event)
          and (card.name, card.skills, card.bookings, card.rested_at)
            == (was.name, was.skills, was.bookings, was.rested_at)
          and (card.state == was.state or (was.state == :available and was.rested_at <= now))
      }
    }
  }
}

pub spec fn are_the_party(clients: [Client], arrivals: [Arrival]) -> Bool {
  clients.size == arrivals.size and every member, client in clients {
    client.name == arrivals[member].name
      and client.order == arrivals[member].order
      and client.asked_for?.id == arrivals[member].asked_for
      and client.party == clients[0].ticket
      and client.ticket == clients[0].ticket + member
  }
}

// Each has a different place in line, where there's someone whom they'd accept and who gives their
// treatment.
pub spec fn could_share_out(way: [Size], line: [Therapist], arrivals: [Arrival]) -> Bool {
  way.size == arrivals.size and every member, place in way {
    place < line.size
      and line[place].skills.has(arrivals[member].order.treatment)
      and (arrivals[member].asked_for is none or arrivals[member].asked_for == line[place].id)
      and every earlier in 0..member { way[earlier] != place }
  }
}

spec fn session_of(turn: Turn) -> Session {
  client = turn.client
  Session {
    slot: turn.slot,
    source: if client.asked_for is none { :in_turn } else { :by_name },
    client: if client.name == "" { :ticket(client.ticket) } else { :name(client.name) },
    ticket: client.ticket,
  }
}

pub spec fn can_be_had(line: [Therapist], order: Order, asked_for: Int?) -> Bool {
  any therapist in line {
    therapist.skills.has(order.treatment) and (asked_for is none or asked_for == therapist.id)
  }
}

// A board that an earlier version saved may have a client whom nobody can take already, so this
// can't be a claim on Board itself, which would make that board unreadable.
pub spec fn is_stranded(client: Client, before: [Therapist], after: [Therapist]) -> Bool {
  can_be_had(before, client.order, client.asked_for?.id)
    and not can_be_had(after, client.order, client.asked_for?.id)
}

pub spec fn serves_every_party(team: [Therapist], waiting: [Client]) -> Bool {
  opaque
  every client in waiting {
    is_alone(waiting, client) or can_take_together(team, party_of(waiting, client))
  }
}

pub spec fn could_start(board: Board, client: Client, now: Minute, keeping: Keeping?) -> Bool {
  if is_alone(board.waiting, client) {
    any therapist in board.line { can_serve(therapist, client, now, board.house.rest, keeping) }
  } else {
    way_for(board.line, party_of(board.waiting, client), now, board.house.rest, keeping) is not none
  }
}

// A newcomer joins at the back, and the one who starts is the earliest who could.
pub spec fn keeps_queue(
  before: Board,
  after: Board,
  step: Step,
  event: Event,
  now: Minute,
  keeping: Keeping?,
) -> Bool {
  match step {
    :walk_in(name, order, asked_for) if event is :client_queued(client) => {
      after.waiting == before.waiting + [client]
        and client.name == name
        and client.order == order
        and client.asked_for?.id == asked_for
    }
    :walk_in_together(_) if event is :party_queued(party) => after.waiting == before.waiting + party
    :start_waiting_client => any position in 0..before.waiting.size {
      leaves_queue(before.waiting, after.waiting, position, event)
        and every earlier in 0..position {
          not could_start(before, before.waiting[earlier], now, keeping)
        }
    }
    :remove_client(ticket) => any position, client in before.waiting {
      client.ticket == ticket and after.waiting == before.waiting.without(position)
    }
    :split_party(party) => {
      after.waiting.size == before.waiting.size and every position, client in before.waiting {
        after.waiting[position]
          == if client.party == party { Client { ..client, party: none } } else { client }
      }
    }
    else => after.waiting == before.waiting
  }
}

// A client starts alone only if nobody is waiting with them, and otherwise their whole party does.
pub spec fn leaves_queue(before: [Client], after: [Client], position: Int, event: Event) -> Bool {
  client = before[position]
  match event {
    :turn_taken(turn) => {
      turn.client == client and is_alone(before, client) and after == before.without(position)
    }
    :party_started(shares) => {
      not is_alone(before, client)
        and shares.map(it => it.turn.client) == before.filter(it => it.is_with(client))
        and after == before.filter(it => not it.is_with(client))
    }
    else => false
  }
}

// A therapist's bookings change only by the one that's made, begun or canceled.
pub spec fn keeps_bookings(before: Therapist, after: Therapist, step: Step, event: Event) -> Bool {
  match step {
    :book(id, _, _, _) if id == before.id => {
      event is :booked(_, made) and after.bookings == before.bookings + [made]
    }
    :move_card(id, :begin_booking) if id == before.id => {
      event is :booking_begun(_, begun, _) and loses_only(before, after, begun)
    }
    :cancel_booking(id, booking_id) if id == before.id => {
      event is :booking_canceled(_, canceled)
        and canceled.id == booking_id
        and loses_only(before, after, canceled)
    }
    else => after.bookings == before.bookings
  }
}

pub spec fn has_same_bookings(before: [Therapist], after: [Therapist]) -> Bool {
  every was in before {
    every now in after { was.id != now.id or now.bookings == was.bookings }
  }
}

pub spec fn has_same_skills(before: [Therapist], after: [Therapist]) -> Bool {
  every was in before {
    any now in after { now.id == was.id and now.skills == was.skills }
  }
}

spec fn loses_only(before: Therapist, after: Therapist, lost: Booking) -> Bool {
  before.bookings.has(lost) and after.bookings == before.bookings.filter(it => it.id != lost.id)
}

// It's their earliest booking, at most 30 minutes early, and it has its whole length and rest.
pub spec fn begins_in_full(
  before: Therapist,
  after: Therapist,
  begun: Booking,
  now: Minute,
) -> Bool {
  whole = Slot { order: begun.slot.order, start: now, rest: begun.slot.rest }
  begun.slot.start - 30 <= now
    and after.state
      == :with_client(Session { slot: whole, source: :booked, client: :name(begun.client) })
    and every booking in before.bookings { begun.slot.start <= booking.slot.start }
}

pub spec fn may_begin_booking(therapist: Therapist, now: Minute) -> Bool {
  therapist.state == :available
    and therapist.rested_at <= now
    and any booking in therapist.bookings { booking.slot.start - 30 <= now }
}

// It's for one of their skills, within a year and a day, and clear of their clients and rests.
pub spec fn may_book(therapist: Therapist, slot: Slot, now: Minute) -> Bool {
  therapist.skills.has(slot.order.treatment)
    and max(now, therapist.rested_at) <= slot.start <= now + 366 * 24 * 60
    and (if therapist.state is :with_client(session) {
      max(now, session.slot.start + session.slot.order.minutes) + session.slot.rest <= slot.start
    })
    and every booking in therapist.bookings {
      not slot.holds(booking.slot.start) and not booking.slot.holds(slot.start)
    }
}

pub spec fn tells_of_move(before: Therapist, after: Therapist, event: Event) -> Bool {
  if after.state == before.state { return not event.moved_cards().has(before.id) }
  person = person_of(before)
  if is_lengthened(before, after) {
    return event is :minutes_added(told, longer)
      and told == person
      and after.state == :with_client(longer)
  }

  event.moved_cards().has(before.id) and match after.state {
    :available => event == :came_back(person)
    :away => event == :went_away(person)
    :resting(until) => {
      event == :began_rest(person, until)
        or (event is :finished(work, rested) and work.person == person and rested == until)
    }
    :with_client(_) => {
      (event is :turn_taken(turn) and turn.taker == person)
        or (event is :party_started(shares) and any share in shares { share.turn.taker == person })
        or (event is :booking_begun(taker, _, _) and taker == person)
    }
  }
}

pub spec fn tells_of_change(before: Board, after: Board, step: Step, event: Event) -> Bool {
  match step {
    :walk_in(_, _, _) | :walk_in_together(_) | :start_waiting_client | :move_card(_, _) => true
    :remove_client(ticket) => {
      event is :client_left(client) and client.ticket == ticket and before.waiting.has(client)
    }
    :split_party(party) => event == :party_split(before.waiting.filter(it => it.party == party))
    :add_minutes(id) => event is :minutes_added(person, _) and is_named(person, id, before.line)
    :book(id, _, _, _) => event is :booked(person, _) and is_named(person, id, before.line)
    :cancel_booking(id, _) => {
      event is :booking_canceled(person, _) and is_named(person, id, before.line)
    }
    :add_therapist(_, _) => {
      after.line.last() is some(newcomer) and event == :joined(person_of(newcomer))
    }
    :revise_therapist(seen, name, _) => event == :revised(Person { id: seen.id, name })
    :remove_therapist(id) => event is :left_team(person) and is_named(person, id, before.line)
    :put_in_line(id, to) => {
      event is :put_in_line(person, place)
        and place == min(to, before.line.size - 1)
        and is_named(person, id, before.line)
    }
    :set_house_rules(house) => event == :house_changed(house)
  }
}

spec fn is_named(person: Person, id: Int, line: [Therapist]) -> Bool {
  any therapist in line { therapist.id == id and person == person_of(therapist) }
}

pub spec fn may_be_sent(therapist: Therapist, move: CardMove, now: Minute) -> Bool {
  match therapist.state {
    :with_client(_) => false
    :available => move != :come_back
    :away => move != :go_away
    :resting(_) => move == :go_away or (move == :come_back and therapist.rested_at <= now)
  }
}

pub spec fn goes_where_sent(
  before: Therapist,
  after: Therapist,
  move: CardMove,
  now: Minute,
  rest: Rest,
) -> Bool {
  match move {
    :come_back if before.rested_at <= now => after.state == :available
    :come_back => after.state == :resting(before.rested_at)
    :take_break => after.state is :resting(until) and until == max(now + rest, before.rested_at)
    :go_away => after.state == :away
    :begin_booking => after.state is :with_client(_)
    :finish | :cut_short | :end_as_chosen(_, _) => {
      before.state is :with_client(session)
        and after.rested_at == max(now, session.slot.start) + session.slot.rest
        and after.state == :resting(after.rested_at)
    }
  }
}

pub spec fn is_name_free(line: [Therapist], name: Str, own_id: Int?) -> Bool {
  every other in line {
    own_id == other.id or unicode.name_key(other.name) != unicode.name_key(name)
  }
}

// Their bookings can be kept, and whoever is waiting for a skill that they drop has someone else.
pub spec fn may_give_only(board: Board, therapist: Therapist, skills: [Treatment]) -> Bool {
  (every booking in therapist.bookings { skills.has(booking.slot.order.treatment) })
    and every client in board.waiting {
      wanted = client.order.treatment
      if therapist.skills.has(wanted) and not skills.has(wanted) {
        if client.asked_for is some(person) {
          person.id != therapist.id
        } else {
          any other in board.line { other.id != therapist.id and other.skills.has(wanted) }
        }
      }
    }
}

pub spec fn may_leave(board: Board, therapist: Therapist) -> Bool {
  therapist.state is not :with_client(_)
    and may_give_only(board, therapist, [])
    and every client in board.waiting { client.asked_for?.id != therapist.id }
}

pub spec fn keeps_details(before: Therapist, after: Therapist, step: Step) -> Bool {
  if step is :revise_therapist(seen, name, skills) and seen.id == before.id {
    after.name == name
      and after.skills == skills
      and every booking in after.bookings { skills.has(booking.slot.order.treatment) }
  } else {
    after.name == before.name and after.skills == before.skills
  }
}

pub spec fn ends_treatment(step: Step, id: Int) -> Bool {
  step is :move_card(moved, :finish | :cut_short | :end_as_chosen(_, _)) and moved == id
}

// A plain finish needs half of the time to have passed, and a choice holds only for its treatment.
pub spec fn may_end(therapist: Therapist, move: CardMove, now: Minute) -> Bool {
  therapist.state is :with_client(session) and match move {
    :finish => 2 * (now - session.slot.start) >= session.slot.order.minutes
    :end_as_chosen(asked_about, _) => asked_about == session
    else => true
  }
}

// The oldest work makes way only when 3,000 pieces are kept.
pub spec fn records_work(
  before: Board,
  after: Board,
  step: Step,
  event: Event,
  now: Minute,
) -> Bool {
  :move_card(id, move) = step else return after.work == before.work
  if not ends_treatment(step, id) { return after.work == before.work }
  :finished(done, _) = event else return false
  is_cut_short = move is :cut_short | :end_as_chosen(_, :minutes_worked)
  after.work == before.work[if before.work.size < 3000 { 0 } else { 1 }..] + [done]
    and any therapist in before.line {
      therapist.id == id and is_work_of(therapist, done, is_cut_short, now)
    }
}

// The mark covers all that has gone, and moves only for what has.
pub spec fn notes_forgotten_work(before: Board, after: Board) -> Bool {
  (every done in before.work {
    after.work.has(done) or (after.latest_forgotten is some(latest) and done.slot.start <= latest)
  })
    and (after.latest_forgotten == before.latest_forgotten
      or (before.work.size >= 3000
        and after.latest_forgotten == before.work[0].slot.start
        and (before.latest_forgotten else 0) <= before.work[0].slot.start))
}

spec fn is_work_of(therapist: Therapist, done: Work, is_cut_short: Bool, now: Minute) -> Bool {
  (sold, worked) = (done.slot.order.minutes, max(now - done.slot.start, 0))
  done.person == person_of(therapist)
    and therapist.state is :with_client(session)
    and (session.slot, session.source) == (done.slot, done.source)
    and done.paid_minutes == if is_cut_short { min(worked, sold) } else { sold }
}

spec fn person_of(therapist: Therapist) -> Person {
  Person { id: therapist.id, name: therapist.name }
}

// A card moves by itself exactly when its rest is over.
pub spec fn ends_only_rests(
  before: Therapist,
  after: Therapist,
  news: [Event],
  now: Minute,
) -> Bool {
  after.name == before.name
    and after.skills == before.skills
    and if before.state is :resting(until) and until <= now {
      after.state == :available and news.has(:rest_ended(person_of(before)))
    } else {
      after.state == before.state
    }
}

pub spec fn came_with_time(event: Event, before: Therapist, after: Therapist) -> Bool {
  match event {
    :rest_ended(person) => {
      person == person_of(before) and before.state is :resting(_) and after.state == :available
    }
    :booking_missed(person, booking) => {
      person == person_of(before)
        and before.bookings.has(booking)
        and not after.bookings.has(booking)
    }
    else => false
  }
}

// Its whole length has gone by since it was due, and since their last client's rest ended. Time
// that they spend away or on a break counts.
spec fn has_lapsed(booking: Booking, therapist: Therapist, now: Minute) -> Bool {
  therapist.state is not :with_client(_)
    and booking.slot.start + booking.slot.order.minutes <= now
    and therapist.rested_at + booking.slot.order.minutes <= now
}

// Bookings lapse in their order, so one that has lapsed stays only behind one that hasn't.
pub spec fn drops_only_lapsed(
  before: Therapist,
  after: Therapist,
  news: [Event],
  now: Minute,
) -> Bool {
  (every booking in before.bookings {
    after.bookings.has(booking)
      or (has_lapsed(booking, before, now)
        and news.has(:booking_missed(person_of(before), booking)))
  })
    and every kept in after.bookings {
      before.bookings.has(kept) and any first in after.bookings {
        first.slot.start <= kept.slot.start and not has_lapsed(first, before, now)
      }
    }
}
