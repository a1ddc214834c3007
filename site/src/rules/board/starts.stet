// How a waiting client or party is given therapists, and what that does to the line.
part of board

pub fn Board.next_match(self, now: Minute) -> Match? {
  next_match(@line, @waiting, now, @house.rest, keeping_on(self, now))
}

// This is the only place where a walk-in is given to a therapist. Like `move_card`, it's public for
// the forecast, which can't go through `apply` since that asks it who is kept.
pub fn Board.start_next(edit self, now: Minute, keeping: Keeping?) -> Event? {
  spec before = old self
  spec found = next_match(before.line, before.waiting, now, before.house.rest, keeping)
  claim identical(self, Board { ..before, line: @line, waiting: @waiting })

  // Nobody is left waiting who could start.
  claim (result is none)
    == every client in before.waiting { not could_start(before, client, now, keeping) }
  claim if result is none { identical(self, before) }

  // Nobody is served ahead of one who came earlier and could have started.
  claim if result is some(event) {
    found is some(Match { position, .. })
      and could_start(before, before.waiting[position], now, keeping)
      and leaves_queue(before.waiting, @waiting, position, event)
      and every earlier in 0..position {
        not could_start(before, before.waiting[earlier], now, keeping)
      }
  }

  claim if result is some(event) { is_fair_start(before, self, event, now, keeping) }
  claim if result is some(event) and keeping is some(kept) {
    every turn in event.turns() {
      if turn.client.ticket > kept.last_ticket { is_in_time(turn, kept) }
    }
  }

  Match { position, places } = try next_match(@line, @waiting, now, @house.rest, keeping)
  if is_alone(@waiting, @waiting[position]) {
    return :turn_taken(@give_turn(position, now, keeping))
  }

  party = party_of(@waiting, @waiting[position])
  spec first = @waiting[position]
  prove every client in @waiting { party.has(client) == client.is_with(first) }
  prove @waiting.filter(it => not party.has(it)) == @waiting.filter(it => not it.is_with(first))
  :party_started(@start_party(party, places, now, keeping))
}

fn Board.give_turn(edit self, position: Size, now: Minute, keeping: Keeping?) -> Turn {
  spec before = old self
  spec rest = before.house.rest
  proved require position < @waiting.size
  proved require any therapist in @line {
    can_serve(therapist, @waiting[position], now, @house.rest, keeping)
  }

  // The client goes to the first in the line who can take them.
  spec chosen = result.skips.size
  claim chosen < before.line.size
    and before.line[chosen].id == result.taker.id
    and can_serve(before.line[chosen], result.client, now, rest, keeping)
    and every ahead in 0..chosen {
      not can_serve(before.line[ahead], result.client, now, rest, keeping)
    }

  // The treatment that's announced is the one on the taker's card, and has the house's rest.
  claim result.slot == Slot { order: result.client.order, start: now, rest }
  claim @line[if result.went_to_back { @line.size - 1 } else { chosen }].state
      is :with_client(session)
    and session.slot == result.slot
    and session.source != :booked

  claim result.client == before.waiting[position] and @waiting == before.waiting.without(position)

  // Whoever is skipped keeps their place, and nothing else about them changes.
  claim @line.size == before.line.size
  claim every ahead in 0..chosen { @line[ahead] == before.line[ahead] }

  // The taker goes to the back, unless they were asked for and the house doesn't count that.
  claim result.went_to_back == (result.client.asked_for is none or before.house.is_request_a_turn)
  claim if result.went_to_back {
    @line[@line.size - 1].id == result.taker.id
      and every behind in chosen + 1..@line.size { @line[behind - 1] == before.line[behind] }
  } else {
    has_same_order(before.line, @line)
  }

  claim has_same_bookings(before.line, @line)
  claim has_same_skills(before.line, @line)

  client = @waiting.remove(position)
  skips = skips_for(@line, client, now, @house.rest, keeping)
  place = skips.size
  var taker = @line.remove(place)
  taker.begin_walk_in(client.session(now, @house.rest))
  turn = @house.turn(client, taker.person(), skips, now)
  @line.insert(if turn.went_to_back { @line.size } else { place }, taker)
  turn
}

fn Board.start_party(
  edit self,
  party: [Client],
  way: [Size],
  now: Minute,
  keeping: Keeping?,
) -> List<Share> {
  proved require can_start_in(way, @line, party, now, @house.rest, keeping)
  claim result.map(it => it.turn.client) == party
  claim if keeping is some(kept) {
    every share in result {
      if share.turn.client.ticket > kept.last_ticket { is_in_time(share.turn, kept) }
    }
  }

  claim starts_together(old self, result, now, keeping)
  claim moves_only_the_takers(old @line, @line, result)
  claim @waiting == old @waiting.filter(it => not party.has(it))
  claim only_starts_clients(old @line, @line, :party_started(result), now)

  shares = @share_out(party, way, now, keeping)
  @line = line_after(@line, shares)
  @waiting.retain(client => not party.has(client))
  shares
}

fn Board.share_out(
  self,
  party: [Client],
  way: [Size],
  now: Minute,
  keeping: Keeping?,
) -> List<Share> {
  proved require can_start_in(way, @line, party, now, @house.rest, keeping)
  claim result.size == party.size and every member, share in result {
    share.place == way[member] and share.turn.client == party[member]
  }

  claim starts_together(self, result, now, keeping)

  var shares = List<Share>()
  for member, client in party {
    invariant shares.size == member and every done, share in shares {
      share.place == way[done]
        and share.turn.client == party[done]
        and is_fair_share(self, share, way, now, keeping)
    }

    place = way[member]
    skips = skips_in_party(@line, party, way, member, now, @house.rest, keeping)
    shares.push(Share { turn: @house.turn(client, @line[place].person(), skips, now), place })
  }

  prove shares.map(it => it.place) == way
  shares
}

// Each taker begins their treatment, and those who use a turn go to the back in their old order.
fn line_after(take line: List<Therapist>, shares: [Share]) -> List<Therapist> {
  spec before = old line
  proved require has_distinct_ids(line)
  proved require every member, share in shares {
    share.place < line.size
      and line[share.place].id == share.turn.taker.id
      and line[share.place].can_take(share.turn.slot)
      and share.turn.slot.order == share.turn.client.order
      and every earlier in 0..member { shares[earlier].place != share.place }
  }

  claim moves_only_the_takers(before, result, shares)
  claim has_distinct_ids(result)
  claim every after in result {
    any was in before { was.id == after.id }
  }

  claim every was in before {
    any after in result { was.id == after.id }
  }

  for edit therapist in line {
    turn = shares.first_where(it => it.turn.taker.id == therapist.id)?.turn else continue
    therapist.begin_walk_in(turn.client.session(turn.slot.start, turn.slot.rest))
  }

  prove line.size == before.size and every place, was in before {
    changes_by_its_turn(was, line[place], shares) and line[place].id == was.id
  }

  to_back = shares.filter(it => it.turn.went_to_back).map(it => it.turn.taker.id)
  stay = line.filter(it => not to_back.has(it.id))
  go = line.filter(it => to_back.has(it.id))
  spec ids = line.map(it => it.id)
  prove ids == before.map(it => it.id)
  prove every id: Int { to_back.has(id) == uses_turn(id, shares) }
  prove stay.map(it => it.id) == ids.filter(id => not to_back.has(id))
  prove go.map(it => it.id) == ids.filter(id => to_back.has(id))

  // So each half is the one that was promised.
  prove stay.map(it => it.id) == ids.filter(id => not uses_turn(id, shares))
    and go.map(it => it.id) == ids.filter(id => uses_turn(id, shares))
  stay + go
}

spec fn has_distinct_ids(line: [Therapist]) -> Bool {
  every i, a in line {
    every j, b in line { i == j or a.id != b.id }
  }
}
