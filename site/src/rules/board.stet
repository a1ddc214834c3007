// The whole board: the line of therapists, the queue of clients and the work that's been done.
import json { Json }
import unicode
import ./events { Event }
import ./keeping { Keeping, keeping_on }
import ./parties {
  Arrival, Arrivals, Share, can_start_in, can_take_together, is_alone, parties_stay_apart, party_of,
  skips_in_party, way_for,
}
import ./pay { Pay, Work, work_of }
import ./promises {
  are_the_party, begins_in_full, came_with_time, can_be_had, changes_by_its_turn,
  changes_line_by_hand, could_share_out, could_start, drops_only_lapsed, ends_only_rests,
  ends_treatment, goes_to_first_who_can, goes_where_sent, has_same_bookings, has_same_order,
  has_same_skills, is_fair_share, is_fair_start, is_in_time, is_lengthened, is_name_free,
  is_stranded, keeps_bookings, keeps_details, keeps_order_by_hand, keeps_queue, keeps_rest,
  leaves_queue, may_add_minutes, may_be_sent, may_begin_booking, may_book, may_end, may_give_only,
  may_leave, moves_only_the_taker, moves_only_the_takers, notes_forgotten_work, only_starts_clients,
  records_work, serves_every_party, starts_together, tells_of_change, tells_of_move, uses_turn,
}
import ./refusals { Refusal }
import ./therapists { Booking, Person, Session, Therapist }
import ./treatments { Minute, Order, Rest, Slot, Treatment, shortest_length, usual_lengths }
import ./turns { Client, HouseRules, Match, Turn, can_serve, next_match, skips_for }

// A browser gives a page about 5 MB, and this much takes under a fifth of that.
pub const max_work_kept = 3000

// Tickets start again from 1 after this one, as soon as nobody is waiting.
const last_short_ticket = 99

pub type CardMove =
  | come_back
  | take_break
  | go_away
  | begin_booking
  | finish
  | cut_short
  | end_as_chosen(Session, Pay)

// Everything that a person can do to the board.
pub type Step =
  | walk_in(name: Text, order: Order, asked_for: Int?)
  | walk_in_together(Arrivals)
  | start_waiting_client
  | remove_client(ticket: Int)
  | split_party(party: Int)
  | move_card(id: Int, move: CardMove)
  | add_minutes(id: Int)
  | book(id: Int, client: Text, order: Order, start: Minute)
  | cancel_booking(id: Int, booking_id: Int)
  | add_therapist(name: Text, skills: List<Treatment>)
  | revise_therapist(seen: Therapist, name: Text, skills: List<Treatment>)
  | remove_therapist(id: Int)
  | put_in_line(id: Int, place: Size)
  | set_house_rules(HouseRules)

pub type Board {
  // The order of turns. Everyone has a place here, whatever they're doing.
  pub readonly line: List<Therapist> = [],
  pub readonly waiting: List<Client> = [],
  pub readonly work: List<Work> = [],
  pub readonly house: HouseRules = HouseRules {},
  // When the latest of the work that has made way for newer work began.
  pub readonly latest_forgotten: Minute? = none,
  last_id: Int = 0,
  last_ticket: Int = 0,
}
  // Nobody has two places in the line.
  // allow(slow-guard): a cooperative has dozens of therapists at most.
  claim every i, a in @line {
    every j, b in @line { i == j or a.id != b.id }
  }
  // A new id has never been used, so a newcomer can't be paid for the work of someone who has left.
  claim every therapist in @line { therapist.id <= @last_id }
  claim every done in @work { done.person.id <= @last_id }
  claim every therapist in @line {
    every booking in therapist.bookings { booking.id <= @last_id }
  }
  // No two waiting clients have the same ticket.
  // allow(slow-guard): the queue is the people in one waiting room.
  claim every i, a in @waiting {
    every j, b in @waiting { i == j or a.ticket != b.ticket }
  }
  claim every client in @waiting { client.ticket <= @last_ticket }
  // So a newcomer is never taken for one of a party that was already waiting.
  claim every client in @waiting {
    if client.party is some(first) { first <= client.ticket }
  }

pub Board is Json

pub fn Board.new() -> Board { Board {} }

// A light copy, for trying things out on.
pub fn Board.without_work(self) -> Board { Board { ..self, work: [] } }

// The same, without the clients who came after this ticket.
pub fn Board.up_to(self, ticket: Int) -> Board {
  Board { ..self, work: [], waiting: @waiting.filter(client => client.ticket <= ticket) }
}

// Whether this waiting client, and any party of theirs, can't start until someone who is away comes
// back.
pub fn Board.is_stalled(self, client: Client) -> Bool {
  not can_take_together(@line.filter(it => it.state != :away), party_of(@waiting, client))
}

pub fn Board.without_stalled(self) -> Board {
  var waiting = List<Client>(), is_stalled = false
  for position, client in @waiting {
    // The forecast runs this often, so a companion just gets the answer of the one before.
    is_companion = position > 0 and client.is_with(@waiting[position - 1])
    if not is_companion { is_stalled = @is_stalled(client) }
    if not is_stalled { waiting.push(client) }
  }

  Board { ..self, waiting }
}

pub fn Board.therapist(self, id: Int) -> read Therapist? { @line.first_where(it => it.id == id) }

// The first in line who could take some new walk-in now. A waiting party counts only for those who
// are kept for it, and other waiting clients don't.
pub fn Board.next_in_turn(self, now: Minute) -> read Therapist? {
  spec keeping = keeping_on(self, now)

  // Whoever is named could take a half-hour walk-in of any treatment that they give.
  claim if result is some(next) {
    not next.skills.is_empty() and every client: Client {
      if client.asked_for is none
          and client.order.minutes == 30
          and next.skills.has(client.order.treatment) {
        can_serve(next, client, now, @house.rest, keeping)
      }
    }
  }

  // Nobody ahead of them could start any walk-in. If nobody is named, nobody at all could.
  claim if result is some(next) {
    any place, therapist in @line {
      therapist == next and none_can_start(@line[..place], now, @house.rest, keeping)
    }
  } else {
    none_can_start(@line, now, @house.rest, keeping)
  }

  kept = keeping_on(self, now)
  @line.first_where(therapist => {
    not therapist.skills.is_empty()
      and therapist.why_not_free(now) is none
      and @booking_that_holds(therapist, now) is none
      and not @is_kept(therapist, kept, now)
  })
}

spec fn none_can_start(
  therapists: [Therapist],
  now: Minute,
  rest: Rest,
  keeping: Keeping?,
) -> Bool {
  every therapist in therapists {
    every client: Client {
      is_new = if keeping is some(kept) { kept.last_ticket < client.ticket } else { true }
      if is_new and usual_lengths.has(client.order.minutes) {
        not can_serve(therapist, client, now, rest, keeping)
      }
    }
  }
}

// When someone would have finished and rested, if they took the shortest walk-in now.
fn Board.rested_after_shortest(self, now: Minute) -> Int { now + shortest_length + @house.rest }

// A therapist's earliest booking, if it leaves no room for even the shortest walk-in and its rest.
pub fn Board.booking_that_holds(self, therapist: Therapist, now: Minute) -> Booking? {
  spec rested = now + shortest_length + @house.rest
  claim (result is none) == every booking in therapist.bookings { rested <= booking.slot.start }
  claim if result is some(earliest) {
    therapist.bookings.has(earliest)
      and every booking in therapist.bookings { earliest.slot.start <= booking.slot.start }
  }

  therapist.booking_before(@rested_after_shortest(now))
}

// Whether being kept for a party leaves no such room.
fn Board.is_kept(self, therapist: Therapist, keeping: Keeping?, now: Minute) -> Bool {
  keeping is some(kept) and kept.is_before(therapist.id, @rested_after_shortest(now))
}

// Whether that's the reason to give for this therapist. Their lane, or a booking, comes first.
pub fn Board.is_called_kept(self, therapist: Therapist, keeping: Keeping?, now: Minute) -> Bool {
  // Nobody is called kept who could take a new walk-in.
  claim if result { none_can_start([therapist], now, @house.rest, keeping) }

  therapist.state == :available
    and @booking_that_holds(therapist, now) is none
    and @is_kept(therapist, keeping, now)
}

// Whether all the work that began at `from` or later is still on record.
pub fn Board.has_all_work_from(self, from: Int) -> Bool {
  latest = @latest_forgotten else return true
  latest < from
}

pub fn Board.place_of(self, id: Int) -> Size? { @line.find_where(it => it.id == id) }

pub fn Board.next_match(self, now: Minute) -> Match? {
  next_match(@line, @waiting, now, @house.rest, keeping_on(self, now))
}

pub fn Board.apply(edit self, step: Step, now: Minute) -> Event {
  spec keeping = keeping_on(old self, now)

  // Only a turn moves anyone in the line. Resting, going away and serving a booking don't.
  claim if succeeds
      and result is not (:turn_taken(_) | :party_started(_))
      and not changes_line_by_hand(step) {
    has_same_order(old @line, @line)
  }

  // And only a walk-in client makes a turn.
  claim if succeeds and result is :turn_taken(_) {
    step is :walk_in(_, _, _) | :start_waiting_client
  }

  claim if succeeds and result is :party_started(_) {
    step is :walk_in_together(_) | :start_waiting_client
  }

  // Every turn, however it came about, passes over only those who can't take it, and they stay put.
  claim if succeeds and result is :turn_taken(turn) {
    every ahead in 0..turn.skips.size {
      @line[ahead] == old @line[ahead]
        and not can_serve(@line[ahead], turn.client, now, @house.rest, keeping)
    }
  }

  // The client goes to the first in line who can take them, and each skip has its true reason.
  claim if succeeds and result is :turn_taken(turn) {
    goes_to_first_who_can(old self, turn, now, keeping)
  }

  // The taker goes to the back, unless it's a request that doesn't count. The rest keep their
  // order.
  claim if succeeds and result is :turn_taken(turn) { moves_only_the_taker(old self, self, turn) }

  // No walk-in, or the rest after it, reaches a booking that the taker had.
  claim if succeeds and result is :turn_taken(turn) {
    every before in old @line {
      before.id != turn.taker.id or every booking in before.bookings {
        now + turn.client.order.minutes + old @house.rest <= booking.slot.start
      }
    }
  }

  // A party starts in this one minute, each member with a different therapist who could take them.
  claim if succeeds and result is :party_started(shares) {
    starts_together(old self, shares, now, keeping)
  }

  // Those who use a turn go to the back in their old order, and the rest keep theirs.
  claim if succeeds and result is :party_started(shares) {
    moves_only_the_takers(old @line, @line, shares)
  }

  // No later walk-in, or its rest, runs past the minute for which its therapist is kept.
  claim if succeeds and keeping is some(kept) {
    every turn in result.turns() {
      if step != :start_waiting_client or turn.client.ticket > kept.last_ticket {
        is_in_time(turn, kept)
      }
    }
  }

  // Everyone who walks in together either starts or waits, as they asked, and is in the one party.
  claim if succeeds and step is :walk_in_together(arrivals) {
    match result {
      :party_started(shares) => are_the_party(shares.map(it => it.turn.client), arrivals)
      :party_queued(party) => are_the_party(party, arrivals)
      else => false
    }
  }

  // They're turned away only if the whole team couldn't take them at once.
  claim if step is :walk_in_together(arrivals) {
    succeeds == any way: List<Size> { could_share_out(way, old @line, arrivals) }
  }

  // They start at once if they could and nobody who is waiting could, and otherwise they wait.
  claim if succeeds and step is :walk_in_together(_) {
    is_anyone_ahead = any waiter in old @waiting { could_start(old self, waiter, now, keeping) }
    if result is :party_queued(party) {
      is_anyone_ahead or way_for(old @line, party, now, old @house.rest, keeping) is none
    } else {
      not is_anyone_ahead
    }
  }

  // Adding, removing or moving one person leaves the others in their order.
  claim if succeeds { keeps_order_by_hand(old @line, @line, step) }

  // A walk-in who starts at once gets the treatment, and any therapist, that they asked for.
  claim if succeeds and step is :walk_in(_, order, asked_for) and result is :turn_taken(turn) {
    turn.slot.order == order
      and turn.client.asked_for?.id == asked_for
      and (asked_for is none or asked_for == turn.taker.id)
  }

  // A walk-in is turned away only if nobody whom they'd accept gives the treatment.
  claim if step is :walk_in(_, order, asked_for) {
    succeeds == can_be_had(old @line, order, asked_for)
  }

  // They start at once if they could and nobody who is waiting could, and otherwise they wait.
  claim if succeeds and step is :walk_in(name, _, _) {
    is_anyone_ahead = any waiter in old @waiting { could_start(old self, waiter, now, keeping) }
    match result {
      :turn_taken(turn) => turn.client.name == name and not is_anyone_ahead
      :client_queued(client) => is_anyone_ahead or not could_start(old self, client, now, keeping)
      else => false
    }
  }

  // A waiting client is started whenever one could be.
  claim if step == :start_waiting_client {
    succeeds == any waiter in old @waiting { could_start(old self, waiter, now, keeping) }
  }

  // Nobody is lost from the queue, or loses their place in it.
  claim if succeeds { keeps_queue(old self, self, step, result, now, keeping) }

  // Nor is anyone left waiting for a treatment that they can no longer have.
  claim every client in old @waiting { not is_stranded(client, old @line, @line) }

  // A step that's refused changes nothing.
  claim if fails { identical(self, old self) }

  // Whatever the step, nobody loses a rest that they're owed.
  claim every before in old @line {
    every after in @line { before.id != after.id or keeps_rest(before, after, now) }
  }

  // No booking is lost or altered, except the one that's begun or canceled.
  claim if succeeds {
    every before in old @line {
      every after in @line {
        before.id != after.id or keeps_bookings(before, after, step, result)
      }
    }
  }

  // Nor is one lost with its therapist, who leaves only when removed, with no booking or client.
  claim every before in old @line {
    (any after in @line { after.id == before.id })
      or (step == :remove_therapist(before.id)
        and before.bookings.is_empty()
        and before.state is not :with_client(_))
  }

  // A booking is made whenever it fits, and can always be canceled.
  claim if step is :book(id, _, order, start) {
    slot = Slot { order, start, rest: old @house.rest }
    succeeds == any before in old @line { before.id == id and may_book(before, slot, now) }
  }

  claim if step is :cancel_booking(id, booking_id) {
    succeeds == any before in old @line {
      before.id == id and before.bookings.any(it => it.id == booking_id)
    }
  }

  // A new booking is the one that was asked for, and has the house's rest.
  claim if succeeds and step is :book(id, client, order, start) {
    result is :booked(person, made)
      and person.id == id
      and made.client == client
      and made.slot == Slot { order, start, rest: old @house.rest }
      and any therapist in @line { therapist.id == id and therapist.bookings.has(made) }
  }

  // A booked client is taken in whenever they may be, and gets all that they booked.
  claim if step is :move_card(id, :begin_booking) {
    succeeds == any before in old @line { before.id == id and may_begin_booking(before, now) }
  }

  claim if succeeds and result is :booking_begun(person, begun, until) {
    step == :move_card(person.id, :begin_booking)
      and until == now + begun.slot.order.minutes
      and every place, before in old @line {
        before.id != person.id or begins_in_full(before, @line[place], begun, now)
      }
  }

  // A treatment can always be ended, and only a step that says so ends it.
  claim if step is :move_card(id, move) and ends_treatment(step, id) {
    succeeds == any before in old @line { before.id == id and may_end(before, move, now) }
  }

  claim every before in old @line {
    every after in @line {
      if before.id == after.id and before.state is :with_client(_) {
        after.state == before.state
          or ends_treatment(step, before.id)
          or (step == :add_minutes(before.id) and is_lengthened(before, after))
      }
    }
  }

  // Minutes are added whenever they fit.
  claim if step is :add_minutes(id) {
    succeeds == any before in old @line {
      before.id == id and may_add_minutes(before, keeping, old @last_ticket)
    }
  }

  // They change that treatment's length, and nothing else on the board.
  claim if succeeds and step is :add_minutes(id) {
    identical(self, Board { ..old self, line: @line }) and every place, before in old @line {
      if before.id == id { is_lengthened(before, @line[place]) } else { @line[place] == before }
    }
  }

  // A finish records that one piece of work, and nothing else changes the record.
  claim if succeeds { records_work(old self, self, step, result, now) }

  // A treatment that ends before half of its time is paid in full only if that was chosen for it.
  claim if succeeds and result is :finished(done, _) {
    sold = done.slot.order.minutes
    if 2 * (now - done.slot.start) < sold and done.paid_minutes >= sold {
      step is :move_card(id, :end_as_chosen(session, :in_full))
        and (id, session.slot, session.source) == (done.person.id, done.slot, done.source)
    }
  }

  // No work is forgotten without the board knowing which days are short of it.
  claim if succeeds { notes_forgotten_work(old self, self) }

  // The event tells of any card that moves, so there's something to announce and a card to focus.
  claim if succeeds {
    every before in old @line {
      every after in @line {
        before.id != after.id or tells_of_move(before, after, result)
      }
    }
  }

  // Any other event is true as well, since it's all that anyone hears of the change.
  claim if succeeds { tells_of_change(old self, self, step, result) }

  // A card can be sent to rest, away or back unless a client or a rest is in the way.
  claim if step is :move_card(id, move) and move is :come_back | :take_break | :go_away {
    succeeds == any before in old @line { before.id == id and may_be_sent(before, move, now) }
  }

  claim if succeeds and step is :move_card(id, move) {
    every place, before in old @line {
      before.id != id or goes_where_sent(before, @line[place], move, now, @house.rest)
    }
  }

  // A change to the team is refused only for a client or a party who needs that therapist, for its
  // name, or because it would overwrite details that its author hasn't seen.
  claim if step is :add_therapist(name, _) { succeeds == is_name_free(old @line, name, none) }
  claim if step is :revise_therapist(seen, name, skills) {
    succeeds == any before in old @line {
      before.id == seen.id
        and before.name == seen.name
        and before.skills == seen.skills
        and is_name_free(old @line, name, seen.id)
        and may_give_only(old self, before, skills)
        and serves_every_party(
          old @line.map(it => if it.id == seen.id { it.revised(name, skills) } else { it }),
          old @waiting,
        )
    }
  }

  claim if step is :remove_therapist(id) {
    succeeds == any place, before in old @line {
      before.id == id
        and may_leave(old self, before)
        and serves_every_party(old @line.without(place), old @waiting)
    }
  }

  // So no such change leaves a waiting party that the team can't take.
  claim if succeeds and step is :revise_therapist(_, _, _) | :remove_therapist(_) {
    serves_every_party(@line, @waiting)
  }

  // A client can always be removed, a party split, anyone moved by hand, and the house rules set.
  claim if step is :remove_client(ticket) {
    succeeds == old @waiting.any(it => it.ticket == ticket)
  }

  claim if step is :split_party(party) {
    succeeds == (old @waiting.count(it => it.party == party) >= 2)
  }

  claim if step is :put_in_line(id, _) { succeeds == old @line.any(it => it.id == id) }
  claim if step is :set_house_rules(_) { succeeds }

  // Names, skills and house rules change only when they're set.
  claim if succeeds {
    every before in old @line {
      every after in @line { before.id != after.id or keeps_details(before, after, step) }
    }
  }

  claim if succeeds {
    @house == if step is :set_house_rules(house) { house } else { old @house }
  }

  match step {
    :walk_in(name, order, asked_for) => @walk_in(name, order, asked_for, now)
    :walk_in_together(arrivals) => @walk_in_together(arrivals, now)
    :start_waiting_client =>
      @start_next(now, keeping_on(self, now)) else fail Refusal.nobody_can_start
    :remove_client(ticket) => @remove_client(ticket)
    :split_party(party) => @split_party(party)
    :move_card(id, move) => @move_card(@find(id), move, now)
    :add_minutes(id) => @add_minutes(@find(id), now)
    :book(id, client, order, start) => @book(@find(id), client, order, start, now)
    :cancel_booking(id, booking_id) => @cancel_booking(@find(id), booking_id)
    :add_therapist(name, skills) => @add_therapist(name, skills)
    :revise_therapist(seen, name, skills) => @revise_therapist(@find_unedited(seen), name, skills)
    :remove_therapist(id) => @remove_therapist(@find(id))
    :put_in_line(id, place) => @put_in_line(@find(id), place)
    :set_house_rules(house) => @set_house_rules(house)
  }
}

// Makes the changes that come with time alone.
pub fn Board.tick(edit self, now: Minute) -> List<Event> {
  claim has_same_order(old @line, @line)
  claim every place, before in old @line { keeps_rest(before, @line[place], now) }
  claim identical(self, Board { ..old self, line: @line })

  // Time only ends rests and drops the bookings that have lapsed, and each of those is reported.
  claim every place, before in old @line { ends_only_rests(before, @line[place], result, now) }
  claim every place, before in old @line { drops_only_lapsed(before, @line[place], result, now) }

  // And nothing is reported that didn't happen.
  claim every event in result {
    any place, before in old @line { came_with_time(event, before, @line[place]) }
  }

  // No booking is given up while any of the time that was booked is still to come.
  claim every place, before in old @line {
    every booking in before.bookings {
      booking.slot.start + booking.slot.order.minutes <= now or @line[place].bookings.has(booking)
    }
  }

  var events = List<Event>()
  for edit therapist in @line { events.append(tick_card(edit therapist, now)) }
  events
}

fn tick_card(edit therapist: Therapist, now: Minute) -> List<Event> {
  spec before = old therapist
  claim drops_only_lapsed(before, therapist, result, now)
  claim every event in result { came_with_time(event, before, therapist) }

  var events = List<Event>()
  if therapist.wake(now) { events.push(:rest_ended(therapist.person())) }
  loop {
    invariant every kept in therapist.bookings { before.bookings.has(kept) }

    booking = therapist.drop_missed_booking(now) else return events
    events.push(:booking_missed(therapist.person(), booking))
  }
}

fn Board.find(self, id: Int) -> Size { @place_of(id) else fail Refusal.gone }

// A form holds a therapist as they were when it opened, and another tab may have edited them since.
fn Board.find_unedited(self, seen: Therapist) -> Size {
  place = @find(seen.id)
  if @line[place].name != seen.name or @line[place].skills != seen.skills {
    fail Refusal.details_changed
  }

  place
}

fn Board.walk_in(edit self, name: Str, order: Order, asked_for: Int?, now: Minute) -> Event {
  spec kept = keeping_on(old self, now)
  claim if succeeds and result is :turn_taken(turn) {
    @waiting == old @waiting
      and is_fair_start(old self, self, result, now, kept)
      and if kept is some(it) { is_in_time(turn, it) }
  } else {
    @line == old @line and (fails or result is :client_queued(_))
  }

  var person: Person? = none
  if asked_for is some(id) {
    therapist = @line[@find(id)]
    if not therapist.skills.has(order.treatment) { fail Refusal.blocked(:lacks_skill) }
    person = therapist.person()
  } else if not @line.any(it => it.skills.has(order.treatment)) {
    fail Refusal.not_offered
  }

  client = Client { ticket: @next_ticket(), name, order, asked_for: person }
  @join_queue([client], now) else :client_queued(client)
}

fn Board.walk_in_together(edit self, arrivals: Arrivals, now: Minute) -> Event {
  spec before = old self
  spec kept = keeping_on(before, now)
  spec is_anyone_ahead = any waiter in before.waiting { could_start(before, waiter, now, kept) }
  claim succeeds == any way: List<Size> { could_share_out(way, before.line, arrivals) }
  claim if fails { identical(self, before) }
  claim identical(self, Board {
    ..before,
    line: @line,
    waiting: @waiting,
    last_ticket: @last_ticket,
  })

  claim if succeeds {
    match result {
      :party_started(shares) => {
        are_the_party(shares.map(it => it.turn.client), arrivals)
          and not is_anyone_ahead
          and is_fair_start(before, self, result, now, kept)
          and @waiting == before.waiting
      }
      :party_queued(party) => {
        are_the_party(party, arrivals)
          and (is_anyone_ahead or way_for(before.line, party, now, before.house.rest, kept) is none)
          and (@line, @waiting) == (before.line, before.waiting + party)
      }
      else => false
    }
  }

  claim if succeeds and kept is some(it) {
    every turn in result.turns() { is_in_time(turn, it) }
  }

  first = @next_ticket()
  var party = List<Client>()
  for member, arrival in arrivals {
    invariant are_the_party(party, arrivals[..member]) and (member == 0 or party[0].ticket == first)

    Arrival { name, order, asked_for } = arrival
    person = asked_for.map(id => @line[@find(id)].person())
    party.push(Client { ticket: first + member, name, order, asked_for: person, party: first })
  }

  if not can_take_together(@line, party) { fail Refusal.not_together }
  @join_queue(party, now) else :party_queued(party)
}

fn Board.next_ticket(self) -> Int {
  if @waiting.is_empty() and @last_ticket >= last_short_ticket { 1 } else { @last_ticket + 1 }
}

// Newcomers join the queue, and start at once only if nobody ahead of them could.
fn Board.join_queue(edit self, newcomers: [Client], now: Minute) -> Event? {
  proved require not newcomers.is_empty() and every member, client in newcomers {
    client.ticket == @next_ticket() + member
      and client.party == if newcomers.size == 1 { none } else { some(@next_ticket()) }
  }

  spec before = old self
  spec kept = keeping_on(before, now)
  spec is_anyone_ahead = any waiter in before.waiting { could_start(before, waiter, now, kept) }
  claim if result is some(event) {
    not is_anyone_ahead
      and @waiting == before.waiting
      and is_fair_start(before, self, event, now, kept)
      and match event {
        :turn_taken(turn) => newcomers == [turn.client]
        :party_started(shares) =>
          newcomers.size > 1 and shares.map(it => it.turn.client) == newcomers
        else => false
      }
  } else {
    @waiting == before.waiting + newcomers and @line == before.line
  }

  claim identical(self, Board {
    ..before,
    line: @line,
    waiting: @waiting,
    last_ticket: @last_ticket,
  })

  claim if result is some(event) and kept is some(it) {
    every turn in event.turns() { is_in_time(turn, it) }
  }

  claim if result is none and not is_anyone_ahead {
    if newcomers.size == 1 {
      not could_start(before, newcomers[0], now, kept)
    } else {
      way_for(before.line, newcomers, now, before.house.rest, kept) is none
    }
  }

  (position, keeping) = (@waiting.size, keeping_on(self, now))
  @last_ticket = newcomers[newcomers.size - 1].ticket
  @waiting.extend(newcomers)
  proof parties_stay_apart(before.waiting, newcomers)
  prove every client in newcomers { is_alone(@waiting, client) == (newcomers.size == 1) }
  prove every waiter in before.waiting {
    could_start(self, waiter, now, keeping) == could_start(before, waiter, now, keeping)
  }

  if next_match(@line, @waiting, now, @house.rest, keeping)?.position != position { return none }
  event = try @start_next(now, keeping)
  prove event.turns().map(it => it.client) == newcomers
  prove if keeping is some(it) {
    every turn in event.turns() { it.last_ticket < turn.client.ticket }
  }

  event
}

// This is the only place where a walk-in is given to a therapist. Like `move_card`, it's public for
// the forecast, which can't go through `apply` since that asks it who is kept.
pub fn Board.start_next(edit self, now: Minute, keeping: Keeping?) -> Event? {
  spec before = old self
  spec found = next_match(before.line, before.waiting, now, before.house.rest, keeping)
  claim identical(self, Board { ..before, line: @line, waiting: @waiting })

  // Nobody is left waiting who could start.
  claim (result is none)
    == every client in before.waiting { not could_start(before, client, now, keeping) }
  claim if result is none { identical(self, before) }

  // Nobody is served ahead of one who came earlier and could have started.
  claim if result is some(event) {
    found is some(Match { position, .. })
      and could_start(before, before.waiting[position], now, keeping)
      and leaves_queue(before.waiting, @waiting, position, event)
      and every earlier in 0..position {
        not could_start(before, before.waiting[earlier], now, keeping)
      }
  }

  claim if result is some(event) { is_fair_start(before, self, event, now, keeping) }
  claim if result is some(event) and keeping is some(kept) {
    every turn in event.turns() {
      if turn.client.ticket > kept.last_ticket { is_in_time(turn, kept) }
    }
  }

  Match { position, places } = try next_match(@line, @waiting, now, @house.rest, keeping)
  if is_alone(@waiting, @waiting[position]) {
    return :turn_taken(@give_turn(position, now, keeping))
  }

  party = party_of(@waiting, @waiting[position])
  spec first = @waiting[position]
  prove every client in @waiting { party.has(client) == client.is_with(first) }
  prove @waiting.filter(it => not party.has(it)) == @waiting.filter(it => not it.is_with(first))
  :party_started(@start_party(party, places, now, keeping))
}

fn Board.give_turn(edit self, position: Size, now: Minute, keeping: Keeping?) -> Turn {
  spec before = old self
  spec rest = before.house.rest
  proved require position < @waiting.size
  proved require any therapist in @line {
    can_serve(therapist, @waiting[position], now, @house.rest, keeping)
  }

  // The client goes to the first in the line who can take them.
  spec chosen = result.skips.size
  claim chosen < before.line.size
    and before.line[chosen].id == result.taker.id
    and can_serve(before.line[chosen], result.client, now, rest, keeping)
    and every ahead in 0..chosen {
      not can_serve(before.line[ahead], result.client, now, rest, keeping)
    }

  // The treatment that's announced is the one on the taker's card, and has the house's rest.
  claim result.slot == Slot { order: result.client.order, start: now, rest }
  claim @line[if result.went_to_back { @line.size - 1 } else { chosen }].state
      is :with_client(session)
    and session.slot == result.slot
    and session.source != :booked

  claim result.client == before.waiting[position] and @waiting == before.waiting.without(position)

  // Whoever is skipped keeps their place, and nothing else about them changes.
  claim @line.size == before.line.size
  claim every ahead in 0..chosen { @line[ahead] == before.line[ahead] }

  // The taker goes to the back, unless they were asked for and the house doesn't count that.
  claim result.went_to_back == (result.client.asked_for is none or before.house.is_request_a_turn)
  claim if result.went_to_back {
    @line[@line.size - 1].id == result.taker.id
      and every behind in chosen + 1..@line.size { @line[behind - 1] == before.line[behind] }
  } else {
    has_same_order(before.line, @line)
  }

  claim has_same_bookings(before.line, @line)
  claim has_same_skills(before.line, @line)

  client = @waiting.remove(position)
  skips = skips_for(@line, client, now, @house.rest, keeping)
  place = skips.size
  var taker = @line.remove(place)
  taker.begin_walk_in(client.session(now, @house.rest))
  turn = @house.turn(client, taker.person(), skips, now)
  @line.insert(if turn.went_to_back { @line.size } else { place }, taker)
  turn
}

fn Board.start_party(
  edit self,
  party: [Client],
  way: [Size],
  now: Minute,
  keeping: Keeping?,
) -> List<Share> {
  proved require can_start_in(way, @line, party, now, @house.rest, keeping)
  claim result.map(it => it.turn.client) == party
  claim if keeping is some(kept) {
    every share in result {
      if share.turn.client.ticket > kept.last_ticket { is_in_time(share.turn, kept) }
    }
  }

  claim starts_together(old self, result, now, keeping)
  claim moves_only_the_takers(old @line, @line, result)
  claim @waiting == old @waiting.filter(it => not party.has(it))
  claim only_starts_clients(old @line, @line, :party_started(result), now)

  shares = @share_out(party, way, now, keeping)
  @line = line_after(@line, shares)
  @waiting.retain(client => not party.has(client))
  shares
}

fn Board.share_out(
  self,
  party: [Client],
  way: [Size],
  now: Minute,
  keeping: Keeping?,
) -> List<Share> {
  proved require can_start_in(way, @line, party, now, @house.rest, keeping)
  claim result.size == party.size and every member, share in result {
    share.place == way[member] and share.turn.client == party[member]
  }

  claim starts_together(self, result, now, keeping)

  var shares = List<Share>()
  for member, client in party {
    invariant shares.size == member and every done, share in shares {
      share.place == way[done]
        and share.turn.client == party[done]
        and is_fair_share(self, share, way, now, keeping)
    }

    place = way[member]
    skips = skips_in_party(@line, party, way, member, now, @house.rest, keeping)
    shares.push(Share { turn: @house.turn(client, @line[place].person(), skips, now), place })
  }

  prove shares.map(it => it.place) == way
  shares
}

// Each taker begins their treatment, and those who use a turn go to the back in their old order.
fn line_after(take line: List<Therapist>, shares: [Share]) -> List<Therapist> {
  spec before = old line
  proved require has_distinct_ids(line)
  proved require every member, share in shares {
    share.place < line.size
      and line[share.place].id == share.turn.taker.id
      and line[share.place].can_take(share.turn.slot)
      and share.turn.slot.order == share.turn.client.order
      and every earlier in 0..member { shares[earlier].place != share.place }
  }

  claim moves_only_the_takers(before, result, shares)
  claim has_distinct_ids(result)
  claim every after in result {
    any was in before { was.id == after.id }
  }

  claim every was in before {
    any after in result { was.id == after.id }
  }

  for edit therapist in line {
    turn = shares.first_where(it => it.turn.taker.id == therapist.id)?.turn else continue
    therapist.begin_walk_in(turn.client.session(turn.slot.start, turn.slot.rest))
  }

  prove line.size == before.size and every place, was in before {
    changes_by_its_turn(was, line[place], shares) and line[place].id == was.id
  }

  to_back = shares.filter(it => it.turn.went_to_back).map(it => it.turn.taker.id)
  stay = line.filter(it => not to_back.has(it.id))
  go = line.filter(it => to_back.has(it.id))
  spec ids = line.map(it => it.id)
  prove ids == before.map(it => it.id)
  prove every id: Int { to_back.has(id) == uses_turn(id, shares) }
  prove stay.map(it => it.id) == ids.filter(id => not to_back.has(id))
  prove go.map(it => it.id) == ids.filter(id => to_back.has(id))

  // So each half is the one that was promised.
  prove stay.map(it => it.id) == ids.filter(id => not uses_turn(id, shares))
    and go.map(it => it.id) == ids.filter(id => uses_turn(id, shares))
  stay + go
}

spec fn has_distinct_ids(line: [Therapist]) -> Bool {
  every i, a in line {
    every j, b in line { i == j or a.id != b.id }
  }
}

fn Board.remove_client(edit self, ticket: Int) -> Event {
  position = @waiting.find_where(client => client.ticket == ticket) else fail Refusal.gone
  :client_left(@waiting.remove(position))
}

fn Board.split_party(edit self, party: Int) -> Event {
  members = @waiting.filter(client => client.party == party)
  if members.size < 2 { fail Refusal.gone }
  for edit client in @waiting {
    if client.party == party { client.party = none }
  }

  :party_split(members)
}

pub fn Board.move_card(edit self, place: Size, move: CardMove, now: Minute) -> Event {
  spec step = Step.move_card(old @line[place].id, move)
  claim if succeeds {
    every before in old @line {
      every after in @line {
        before.id != after.id or keeps_bookings(before, after, step, result)
      }
    }
  }

  edit therapist = @line[place]
  person = therapist.person()
  match move {
    :come_back => therapist.come_back(now)
    :take_break => therapist.take_break(now, @house.rest)
    :go_away => therapist.go_away()
    :begin_booking => {
      booking = therapist.begin_booking(now)
      return :booking_begun(person, booking, now + booking.slot.order.minutes)
    }
    :finish | :cut_short | :end_as_chosen(_, _) => {
      pay = pay_for(therapist, move, now)
      work = work_of(person, therapist.finish(now), now, pay)
      if @work.size >= max_work_kept {
        @latest_forgotten = max(@work.remove(0).slot.start, @latest_forgotten else 0)
      }

      @work.push(work)
      return :finished(work, therapist.rested_at)
    }
  }

  match therapist.state {
    :resting(until) => :began_rest(person, until)
    :away => :went_away(person)
    else => :came_back(person)
  }
}

// A finish before half of the time may be a slip, so someone has to choose what it pays.
fn pay_for(therapist: Therapist, ending: CardMove, now: Minute) -> Pay {
  if ending is :end_as_chosen(session, chosen) {
    :with_client(current) = therapist.state else fail Refusal.not_under_way
    if current == session { return chosen }

    // Another tab has changed the length since the question gave it, or begun another treatment.
    var resized = session
    resized.slot.order.minutes = current.slot.order.minutes
    fail if resized == current { Refusal.length_changed } else { Refusal.not_under_way }
  }

  if ending == :cut_short { return :minutes_worked }
  if therapist.state is :with_client(session)
      and now < session.slot.start + session.slot.order.minutes.ceil_div(2) {
    fail Refusal.too_early(therapist.id, session)
  }

  :in_full
}

fn Board.add_minutes(edit self, place: Size, now: Minute) -> Event {
  spec before = old @line[place]
  claim succeeds == may_add_minutes(before, keeping_on(old self, now), old @last_ticket)
  claim identical(self, Board { ..old self, line: @line })
  claim if fails { identical(self, old self) }
  claim if succeeds {
    result is :minutes_added(person, longer)
      and person == before.person()
      and @line[place] == before.with_client(longer)
  }

  claim if succeeds { is_lengthened(before, @line[place]) }
  claim @line.size == old @line.size
    and every at, was in old @line { at == place or @line[at] == was }

  kept_at = @kept_ahead_of_client(@line[place], now)
  edit therapist = @line[place]
  :minutes_added(therapist.person(), therapist.add_minutes(kept_at))
}

// The minute that this therapist is kept for, if their client walked in after that party. A ticket
// above the last one was given before the tickets started again, and so before any who are waiting.
fn Board.kept_ahead_of_client(self, therapist: Therapist, now: Minute) -> Minute? {
  :with_client(session) = therapist.state else return none
  (ticket, kept) = (try session.known_ticket(), try keeping_on(self, now))
  is_later = kept.last_ticket < ticket <= @last_ticket
  if is_later and kept.therapists.has(therapist.id) { kept.at } else { none }
}

fn Board.book(
  edit self,
  place: Size,
  client: Str,
  order: Order,
  start: Minute,
  now: Minute,
) -> Event {
  booking = Booking { id: @last_id + 1, client, slot: Slot { order, start, rest: @house.rest } }
  @line[place].book(booking, now)
  @last_id += 1
  :booked(@line[place].person(), booking)
}

fn Board.cancel_booking(edit self, place: Size, booking_id: Int) -> Event {
  spec step = Step.cancel_booking(old @line[place].id, booking_id)
  claim if succeeds {
    every before in old @line {
      every after in @line {
        before.id != after.id or keeps_bookings(before, after, step, result)
      }
    }
  }

  booking = @line[place].cancel_booking(booking_id)
  :booking_canceled(@line[place].person(), booking)
}

// A newcomer is away at first, and has the last place.
fn Board.add_therapist(edit self, name: Str, skills: [Treatment]) -> Event {
  @check_name(name, none)
  @last_id += 1
  therapist = Therapist(@last_id, name, skills)
  @line.push(therapist)
  :joined(therapist.person())
}

// Announcements go by name alone, so no two can be the same.
fn Board.check_name(self, name: Str, own_id: Int?) {
  wanted = unicode.name_key(name)
  if @line.any(it => own_id != it.id and unicode.name_key(it.name) == wanted) {
    fail Refusal.name_taken
  }
}

fn Board.revise_therapist(edit self, place: Size, name: Str, skills: [Treatment]) -> Event {
  spec before = old @line[place]
  spec revised = old @line.map(it => if it.id == before.id { it.revised(name, skills) } else { it })
  claim succeeds
    == (is_name_free(old @line, name, before.id)
      and may_give_only(old self, before, skills)
      and serves_every_party(revised, old @waiting))
  claim every client in old @waiting { not is_stranded(client, old @line, @line) }
  claim if succeeds { serves_every_party(@line, @waiting) }
  claim if succeeds {
    @line.size == old @line.size and every at, was in old @line {
      @line[at] == if at == place { was.revised(name, skills) } else { was }
    }
  } else {
    @line == old @line
  }

  @check_name(name, @line[place].id)
  @check_not_awaited(@line[place], skills)
  var team = @line
  team[place].revise(name, skills)
  @check_parties(team)
  @line = team
  :revised(@line[place].person())
}

// No client is left without their therapist. The work that they did stays on record.
fn Board.remove_therapist(edit self, place: Size) -> Event {
  claim succeeds
    == (may_leave(old self, old @line[place])
      and serves_every_party(old @line.without(place), old @waiting))
  claim every client in old @waiting { not is_stranded(client, old @line, @line) }
  claim if succeeds { serves_every_party(@line, @waiting) }
  claim @line == if succeeds { old @line.without(place) } else { old @line }

  therapist = @line[place]
  if therapist.state is :with_client(_) { fail Refusal.blocked(:with_client) }
  if therapist.next_booking() is some(next) { fail Refusal.needed_for_booking(next.slot.start) }
  if @waiting.any(client => client.asked_for?.id == therapist.id) { fail Refusal.asked_for }
  @check_not_awaited(therapist, [])
  var team = @line
  leaver = team.remove(place)
  @check_parties(team)
  @line = team
  :left_team(leaver.person())
}

// Fails if a waiting party couldn't be taken at once by this team.
fn Board.check_parties(self, team: [Therapist]) {
  claim succeeds == serves_every_party(team, @waiting)

  for client in @waiting {
    if not is_alone(@waiting, client) and not can_take_together(team, party_of(@waiting, client)) {
      fail Refusal.needed_by_party
    }
  }
}

// Fails if a waiting client would have nobody to go to, were this therapist to give only `kept`.
fn Board.check_not_awaited(self, therapist: Therapist, kept: [Treatment]) {
  for client in @waiting {
    wanted = client.order.treatment
    if kept.has(wanted) or not (therapist.skills.has(wanted) and client.accepts(therapist)) {
      continue
    }

    if client.asked_for is not none { fail Refusal.asked_for }
    if not @line.any(it => it.id != therapist.id and it.skills.has(wanted)) {
      fail Refusal.only_giver
    }
  }
}

fn Board.put_in_line(edit self, from: Size, to: Size) -> Event {
  claim has_same_bookings(old @line, @line)
  claim has_same_skills(old @line, @line)

  therapist = @line.remove(from)
  (person, place) = (therapist.person(), min(to, @line.size))
  @line.insert(place, therapist)
  :put_in_line(person, place)
}

// Treatments under way and bookings already made keep the rest that they were given.
fn Board.set_house_rules(edit self, house: HouseRules) -> Event {
  @house = house
  :house_changed(house)
}
