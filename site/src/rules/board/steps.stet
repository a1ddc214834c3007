// Everything that a person can do to the board, and all that's promised of it.
part of board

pub type CardMove =
  | come_back
  | take_break
  | go_away
  | begin_booking
  | finish
  | cut_short
  | end_as_chosen(Session, Pay)

// Everything that a person can do to the board.
pub type Step =
  | walk_in(name: Text, order: Order, asked_for: Int?)
  | walk_in_together(Arrivals)
  | start_waiting_client
  | remove_client(ticket: Int)
  | split_party(party: Int)
  | move_card(id: Int, move: CardMove)
  | add_minutes(id: Int)
  | book(id: Int, client: Text, order: Order, start: Minute)
  | cancel_booking(id: Int, booking_id: Int)
  | add_therapist(name: Text, skills: List<Treatment>)
  | revise_therapist(seen: Therapist, name: Text, skills: List<Treatment>)
  | remove_therapist(id: Int)
  | put_in_line(id: Int, place: Size)
  | set_house_rules(HouseRules)

// The claims are under the subjects that README.md gives its rules.
pub fn Board.apply(edit self, step: Step, now: Minute) -> Event {
  spec keeping = keeping_on(old self, now)

  // ---- Every step ----

  // A step that's refused changes nothing.
  claim if fails { identical(self, old self) }

  // The event tells of any card that moves, so there's something to announce and a card to focus.
  claim if succeeds {
    every before in old @line {
      every after in @line {
        before.id != after.id or tells_of_move(before, after, result)
      }
    }
  }

  // Any other event is true as well, since it's all that anyone hears of the change.
  claim if succeeds { tells_of_change(old self, self, step, result) }

  // ---- Turns ----

  // Only a turn moves anyone in the line. Resting, going away and serving a booking don't.
  claim if succeeds
      and result is not (:turn_taken(_) | :party_started(_))
      and not changes_line_by_hand(step) {
    has_same_order(old @line, @line)
  }

  // And only a walk-in client makes a turn.
  claim if succeeds and result is :turn_taken(_) {
    step is :walk_in(_, _, _) | :start_waiting_client
  }

  // Whoever is skipped couldn't take the client, and keeps their place. The other claims imply
  // this, but it's the brief's own rule, so it's said outright.
  claim if succeeds and result is :turn_taken(turn) {
    every ahead in 0..turn.skips.size {
      @line[ahead] == old @line[ahead]
        and not can_serve(@line[ahead], turn.client, now, @house.rest, keeping)
    }
  }

  // The client goes to the first in line who can take them, and each skip has its true reason.
  claim if succeeds and result is :turn_taken(turn) {
    goes_to_first_who_can(old self, turn, now, keeping)
  }

  // The taker goes to the back, unless it's a request that doesn't count. The rest keep their
  // order.
  claim if succeeds and result is :turn_taken(turn) { moves_only_the_taker(old self, self, turn) }

  // A walk-in who starts at once gets the treatment, and any therapist, that they asked for.
  claim if succeeds and step is :walk_in(_, order, asked_for) and result is :turn_taken(turn) {
    turn.slot.order == order
      and turn.client.asked_for?.id == asked_for
      and (asked_for is none or asked_for == turn.taker.id)
  }

  // ---- The queue ----

  // A walk-in is turned away only if nobody whom they'd accept gives the treatment.
  claim if step is :walk_in(_, order, asked_for) {
    succeeds == can_be_had(old @line, order, asked_for)
  }

  // They start at once if they could and nobody who is waiting could, and otherwise they wait.
  claim if succeeds and step is :walk_in(name, _, _) {
    is_anyone_ahead = any waiter in old @waiting { could_start(old self, waiter, now, keeping) }
    match result {
      :turn_taken(turn) => turn.client.name == name and not is_anyone_ahead
      :client_queued(client) => is_anyone_ahead or not could_start(old self, client, now, keeping)
      else => false
    }
  }

  // A waiting client is started whenever one could be.
  claim if step == :start_waiting_client {
    succeeds == any waiter in old @waiting { could_start(old self, waiter, now, keeping) }
  }

  // Nobody is lost from the queue, or loses their place in it.
  claim if succeeds { keeps_queue(old self, self, step, result, now, keeping) }

  // A waiting client can always be removed.
  claim if step is :remove_client(ticket) {
    succeeds == old @waiting.any(it => it.ticket == ticket)
  }

  // ---- Parties ----

  // A party starts only as it walks in, or from the queue.
  claim if succeeds and result is :party_started(_) {
    step is :walk_in_together(_) | :start_waiting_client
  }

  // Everyone who walks in together either starts or waits, as they asked, and is in the one party.
  claim if succeeds and step is :walk_in_together(arrivals) {
    match result {
      :party_started(shares) => are_the_party(shares.map(it => it.turn.client), arrivals)
      :party_queued(party) => are_the_party(party, arrivals)
      else => false
    }
  }

  // They're turned away only if the whole team couldn't take them at once.
  claim if step is :walk_in_together(arrivals) {
    succeeds == any way: List<Size> { could_share_out(way, old @line, arrivals) }
  }

  // They start at once if they could and nobody who is waiting could, and otherwise they wait.
  claim if succeeds and step is :walk_in_together(_) {
    is_anyone_ahead = any waiter in old @waiting { could_start(old self, waiter, now, keeping) }
    if result is :party_queued(party) {
      is_anyone_ahead or way_for(old @line, party, now, old @house.rest, keeping) is none
    } else {
      not is_anyone_ahead
    }
  }

  // A party starts in this one minute, each member with a different therapist who could take them.
  claim if succeeds and result is :party_started(shares) {
    starts_together(old self, shares, now, keeping)
  }

  // Those who use a turn go to the back in their old order, and the rest keep theirs.
  claim if succeeds and result is :party_started(shares) {
    moves_only_the_takers(old @line, @line, shares)
  }

  // No later walk-in, or its rest, runs past the minute for which its therapist is kept.
  claim if succeeds and keeping is some(kept) {
    every turn in result.turns() {
      if step != :start_waiting_client or turn.client.ticket > kept.last_ticket {
        is_in_time(turn, kept)
      }
    }
  }

  // A waiting party can always be split.
  claim if step is :split_party(party) {
    succeeds == (old @waiting.count(it => it.party == party) >= 2)
  }

  // ---- Bookings ----

  // No walk-in, or the rest after it, reaches a booking that the taker had.
  claim if succeeds and result is :turn_taken(turn) {
    every before in old @line {
      before.id != turn.taker.id or every booking in before.bookings {
        now + turn.client.order.minutes + old @house.rest <= booking.slot.start
      }
    }
  }

  // No booking is lost or altered, except the one that's begun or canceled.
  claim if succeeds {
    every before in old @line {
      every after in @line {
        before.id != after.id or keeps_bookings(before, after, step, result)
      }
    }
  }

  // Nor is one lost with its therapist, who leaves only when removed, with no booking or client.
  claim every before in old @line {
    (any after in @line { after.id == before.id })
      or (step == :remove_therapist(before.id)
        and before.bookings.is_empty()
        and before.state is not :with_client(_))
  }

  // A booking is made whenever it fits, and can always be canceled.
  claim if step is :book(id, _, order, start) {
    slot = Slot { order, start, rest: old @house.rest }
    succeeds == any before in old @line { before.id == id and may_book(before, slot, now) }
  }

  claim if step is :cancel_booking(id, booking_id) {
    succeeds == any before in old @line {
      before.id == id and before.bookings.any(it => it.id == booking_id)
    }
  }

  // A new booking is the one that was asked for, and has the house's rest.
  claim if succeeds and step is :book(id, client, order, start) {
    result is :booked(person, made)
      and person.id == id
      and made.client == client
      and made.slot == Slot { order, start, rest: old @house.rest }
      and any therapist in @line { therapist.id == id and therapist.bookings.has(made) }
  }

  // A booked client is taken in whenever they may be, and gets all that they booked.
  claim if step is :move_card(id, :begin_booking) {
    succeeds == any before in old @line { before.id == id and may_begin_booking(before, now) }
  }

  claim if succeeds and result is :booking_begun(person, begun, until) {
    step == :move_card(person.id, :begin_booking)
      and until == now + begun.slot.order.minutes
      and every place, before in old @line {
        before.id != person.id or begins_in_full(before, @line[place], begun, now)
      }
  }

  // ---- Rests and moves ----

  // Whatever the step, nobody loses a rest that they're owed.
  claim every before in old @line {
    every after in @line { before.id != after.id or keeps_rest(before, after, now) }
  }

  // A card can be sent to rest, away or back unless a client or a rest is in the way.
  claim if step is :move_card(id, move) and move is :come_back | :take_break | :go_away {
    succeeds == any before in old @line { before.id == id and may_be_sent(before, move, now) }
  }

  claim if succeeds and step is :move_card(id, move) {
    every place, before in old @line {
      before.id != id or goes_where_sent(before, @line[place], move, now, @house.rest)
    }
  }

  // ---- Added minutes ----

  // Minutes are added whenever they fit.
  claim if step is :add_minutes(id) {
    succeeds == any before in old @line {
      before.id == id and may_add_minutes(before, keeping, old @last_ticket)
    }
  }

  // They change that treatment's length, and nothing else on the board.
  claim if succeeds and step is :add_minutes(id) {
    identical(self, Board { ..old self, line: @line }) and every place, before in old @line {
      if before.id == id { is_lengthened(before, @line[place]) } else { @line[place] == before }
    }
  }

  // ---- Finishing and pay ----

  // A treatment can always be ended, though before half of its time someone has to say what it
  // pays.
  claim if step is :move_card(id, move) and ends_treatment(step, id) {
    succeeds == any before in old @line { before.id == id and may_end(before, move, now) }
  }

  // Only a step that says so ends it, and only added minutes change it meanwhile.
  claim every before in old @line {
    every after in @line {
      if before.id == after.id and before.state is :with_client(_) {
        after.state == before.state
          or ends_treatment(step, before.id)
          or (step == :add_minutes(before.id) and is_lengthened(before, after))
      }
    }
  }

  // A finish records that one piece of work, and nothing else changes the record.
  claim if succeeds { records_work(old self, self, step, result, now) }

  // A treatment that ends before half of its time is paid in full only if that was chosen for it.
  claim if succeeds and result is :finished(done, _) {
    sold = done.slot.order.minutes
    if 2 * (now - done.slot.start) < sold and done.paid_minutes >= sold {
      step is :move_card(id, :end_as_chosen(session, :in_full))
        and (id, session.slot, session.source) == (done.person.id, done.slot, done.source)
    }
  }

  // No work is forgotten without the board knowing which days are short of it.
  claim if succeeds { notes_forgotten_work(old self, self) }

  // ---- The team ----

  // Adding, removing or moving one person leaves the others in their order.
  claim if succeeds { keeps_order_by_hand(old @line, @line, step) }

  // A change to the team is refused only for a client or a party who needs that therapist, for its
  // name, or because it would overwrite details that its author hasn't seen.
  claim if step is :add_therapist(name, _) { succeeds == is_name_free(old @line, name, none) }
  claim if step is :revise_therapist(seen, name, skills) {
    succeeds == any before in old @line {
      before.id == seen.id
        and before.name == seen.name
        and before.skills == seen.skills
        and is_name_free(old @line, name, seen.id)
        and may_give_only(old self, before, skills)
        and serves_every_party(
          old @line.map(it => if it.id == seen.id { it.revised(name, skills) } else { it }),
          old @waiting,
        )
    }
  }

  claim if step is :remove_therapist(id) {
    succeeds == any place, before in old @line {
      before.id == id
        and may_leave(old self, before)
        and serves_every_party(old @line.without(place), old @waiting)
    }
  }

  // So no such change leaves a waiting party that the team can't take.
  claim if succeeds and step is :revise_therapist(_, _, _) | :remove_therapist(_) {
    serves_every_party(@line, @waiting)
  }

  // Nor is anyone left waiting for a treatment that they can no longer have.
  claim every client in old @waiting { not is_stranded(client, old @line, @line) }

  // Anyone can be moved by hand, and the house rules can always be set.
  claim if step is :put_in_line(id, _) { succeeds == old @line.any(it => it.id == id) }
  claim if step is :set_house_rules(_) { succeeds }

  // Names, skills and house rules change only when they're set.
  claim if succeeds {
    every before in old @line {
      every after in @line { before.id != after.id or keeps_details(before, after, step) }
    }
  }

  claim if succeeds {
    @house == if step is :set_house_rules(house) { house } else { old @house }
  }

  // ---- Taking the step ----

  match step {
    :walk_in(name, order, asked_for) => @walk_in(name, order, asked_for, now)
    :walk_in_together(arrivals) => @walk_in_together(arrivals, now)
    :start_waiting_client =>
      @start_next(now, keeping_on(self, now)) else fail Refusal.nobody_can_start
    :remove_client(ticket) => @remove_client(ticket)
    :split_party(party) => @split_party(party)
    :move_card(id, move) => @move_card(@find(id), move, now)
    :add_minutes(id) => @add_minutes(@find(id), now)
    :book(id, client, order, start) => @book(@find(id), client, order, start, now)
    :cancel_booking(id, booking_id) => @cancel_booking(@find(id), booking_id)
    :add_therapist(name, skills) => @add_therapist(name, skills)
    :revise_therapist(seen, name, skills) => @revise_therapist(@find_unedited(seen), name, skills)
    :remove_therapist(id) => @remove_therapist(@find(id))
    :put_in_line(id, place) => @put_in_line(@find(id), place)
    :set_house_rules(house) => @set_house_rules(house)
  }
}

fn Board.find(self, id: Int) -> Size { @place_of(id) else fail Refusal.gone }
