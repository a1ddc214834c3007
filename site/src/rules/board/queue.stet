// How clients and parties join the queue, and how they leave it without starting.
part of board

// Tickets start again from 1 after this one, as soon as nobody is waiting.
const last_short_ticket = 99

fn Board.walk_in(edit self, name: Str, order: Order, asked_for: Int?, now: Minute) -> Event {
  spec kept = keeping_on(old self, now)
  claim if succeeds and result is :turn_taken(turn) {
    @waiting == old @waiting
      and is_fair_start(old self, self, result, now, kept)
      and if kept is some(it) { is_in_time(turn, it) }
  } else {
    @line == old @line and (fails or result is :client_queued(_))
  }

  var person: Person? = none
  if asked_for is some(id) {
    therapist = @line[@find(id)]
    if not therapist.skills.has(order.treatment) { fail Refusal.blocked(:lacks_skill) }
    person = therapist.person()
  } else if not @line.any(it => it.skills.has(order.treatment)) {
    fail Refusal.not_offered
  }

  client = Client { ticket: @next_ticket(), name, order, asked_for: person }
  @join_queue([client], now) else :client_queued(client)
}

fn Board.walk_in_together(edit self, arrivals: Arrivals, now: Minute) -> Event {
  spec before = old self
  spec kept = keeping_on(before, now)
  spec is_anyone_ahead = any waiter in before.waiting { could_start(before, waiter, now, kept) }
  claim succeeds == any way: List<Size> { could_share_out(way, before.line, arrivals) }
  claim if fails { identical(self, before) }
  claim identical(self, Board {
    ..before,
    line: @line,
    waiting: @waiting,
    last_ticket: @last_ticket,
  })

  claim if succeeds {
    match result {
      :party_started(shares) => {
        are_the_party(shares.map(it => it.turn.client), arrivals)
          and not is_anyone_ahead
          and is_fair_start(before, self, result, now, kept)
          and @waiting == before.waiting
      }
      :party_queued(party) => {
        are_the_party(party, arrivals)
          and (is_anyone_ahead or way_for(before.line, party, now, before.house.rest, kept) is none)
          and (@line, @waiting) == (before.line, before.waiting + party)
      }
      else => false
    }
  }

  claim if succeeds and kept is some(it) {
    every turn in result.turns() { is_in_time(turn, it) }
  }

  first = @next_ticket()
  var party = List<Client>()
  for member, arrival in arrivals {
    invariant are_the_party(party, arrivals[..member]) and (member == 0 or party[0].ticket == first)

    Arrival { name, order, asked_for } = arrival
    person = asked_for.map(id => @line[@find(id)].person())
    party.push(Client { ticket: first + member, name, order, asked_for: person, party: first })
  }

  if not can_take_together(@line, party) { fail Refusal.not_together }
  @join_queue(party, now) else :party_queued(party)
}

fn Board.next_ticket(self) -> Int {
  if @waiting.is_empty() and @last_ticket >= last_short_ticket { 1 } else { @last_ticket + 1 }
}

// Newcomers join the queue, and start at once only if nobody ahead of them could.
fn Board.join_queue(edit self, newcomers: [Client], now: Minute) -> Event? {
  proved require not newcomers.is_empty() and every member, client in newcomers {
    client.ticket == @next_ticket() + member
      and client.party == if newcomers.size == 1 { none } else { some(@next_ticket()) }
  }

  spec before = old self
  spec kept = keeping_on(before, now)
  spec is_anyone_ahead = any waiter in before.waiting { could_start(before, waiter, now, kept) }
  claim if result is some(event) {
    not is_anyone_ahead
      and @waiting == before.waiting
      and is_fair_start(before, self, event, now, kept)
      and match event {
        :turn_taken(turn) => newcomers == [turn.client]
        :party_started(shares) =>
          newcomers.size > 1 and shares.map(it => it.turn.client) == newcomers
        else => false
      }
  } else {
    @waiting == before.waiting + newcomers and @line == before.line
  }

  claim identical(self, Board {
    ..before,
    line: @line,
    waiting: @waiting,
    last_ticket: @last_ticket,
  })

  claim if result is some(event) and kept is some(it) {
    every turn in event.turns() { is_in_time(turn, it) }
  }

  claim if result is none and not is_anyone_ahead {
    if newcomers.size == 1 {
      not could_start(before, newcomers[0], now, kept)
    } else {
      way_for(before.line, newcomers, now, before.house.rest, kept) is none
    }
  }

  (position, keeping) = (@waiting.size, keeping_on(self, now))
  @last_ticket = newcomers[newcomers.size - 1].ticket
  @waiting.extend(newcomers)
  proof parties_stay_apart(before.waiting, newcomers)
  prove every client in newcomers { is_alone(@waiting, client) == (newcomers.size == 1) }
  prove every waiter in before.waiting {
    could_start(self, waiter, now, keeping) == could_start(before, waiter, now, keeping)
  }

  if next_match(@line, @waiting, now, @house.rest, keeping)?.position != position { return none }
  event = try @start_next(now, keeping)
  prove event.turns().map(it => it.client) == newcomers
  prove if keeping is some(it) {
    every turn in event.turns() { it.last_ticket < turn.client.ticket }
  }

  event
}

fn Board.remove_client(edit self, ticket: Int) -> Event {
  position = @waiting.find_where(client => client.ticket == ticket) else fail Refusal.gone
  :client_left(@waiting.remove(position))
}

fn Board.split_party(edit self, party: Int) -> Event {
  members = @waiting.filter(client => client.party == party)
  if members.size < 2 { fail Refusal.gone }
  for edit client in @waiting {
    if client.party == party { client.party = none }
  }

  :party_split(members)
}
