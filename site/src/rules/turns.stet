// Whose turn it is: a client goes to the first therapist in the line who can take them.
import json { Json }
import ./keeping { Keeping }
import ./parties { is_alone, party_of, way_for }
import ./refusals { Obstacle }
import ./therapists { Called, Person, Session, Source, Therapist }
import ./treatments { Minute, Order, Rest, Slot }

// What each cooperative settles for itself.
pub data HouseRules is Json { rest: Rest = 10, is_request_a_turn: Bool = false }

// A walk-in client. The name may be empty, and then they're called by their ticket.
pub data Client is Json {
  key ticket: Int,
  name: Text,
  order: Order,
  asked_for: Person?,
  // Those who came together all have the first ticket that their party was given.
  party: Int? = none,
}

// A missing skill is the reason even for someone who is busy, so that's noted apart. A turn that
// was saved before it was noted named everyone, and still does.
pub data Skip is Json { person: Person, reason: Obstacle, was_available: Bool = true }

// What's remembered of a turn, so that anyone can ask about it later.
pub data Turn is Json {
  client: Client,
  taker: Person,
  slot: Slot,
  // Why others didn't get this client, in the line's order. Outside a party, that's everyone who
  // was ahead of the taker. For what to tell them, see `passed_over`.
  skips: List<Skip>,
  went_to_back: Bool,
}

pub fn Turn.is_request(self) -> Bool { @client.asked_for is not none }

// A request by name passes over nobody, even if the house counts it as a turn.
pub fn Turn.passed_over(self) -> List<Skip> {
  if @is_request() { [] } else { @skips }
}

// A position in the queue of clients, and the place in line of the therapist for that client, or
// for each member of their party.
pub data Match { position: Size, places: List<Size> }

pub fn Client.slot(self, start: Minute, rest: Rest) -> Slot { Slot { order: @order, start, rest } }

pub fn Client.called(self) -> Called {
  if @name.is_empty() { :ticket(@ticket) } else { :name(@name) }
}

pub fn Client.session(self, start: Minute, rest: Rest) -> Session {
  source = if @asked_for is none { Source.in_turn } else { :by_name }
  Session { slot: @slot(start, rest), source, client: @called(), ticket: @ticket }
}

pub fn Client.is_with(self, other: Client) -> Bool {
  @ticket == other.ticket or (@party is not none and @party == other.party)
}

pub fn Client.accepts(self, therapist: Therapist) -> Bool {
  claim result == (@asked_for is none or @asked_for?.id == therapist.id)

  wanted = @asked_for else return true
  wanted.id == therapist.id
}

pub spec fn can_serve(
  therapist: Therapist,
  client: Client,
  now: Minute,
  rest: Rest,
  keeping: Keeping?,
) -> Bool {
  client.accepts(therapist)
    and therapist.can_take(Slot { order: client.order, start: now, rest })
    and if keeping is some(kept)
        and kept.therapists.has(therapist.id)
        and kept.last_ticket < client.ticket {
          now + client.order.minutes + rest <= kept.at
        }
}

pub fn obstacle_to(
  therapist: Therapist,
  client: Client,
  now: Minute,
  rest: Rest,
  keeping: Keeping?,
) -> Obstacle? {
  claim (result is none) == can_serve(therapist, client, now, rest, keeping)

  if not client.accepts(therapist) { return :not_asked_for }
  slot = client.slot(now, rest)
  if therapist.obstacle(slot) is some(obstacle) { return obstacle }
  kept = try keeping
  is_later = kept.last_ticket < client.ticket
  if is_later and kept.is_before(therapist.id, slot.end_of_rest()) { :kept(kept.at) } else { none }
}

pub fn HouseRules.turn(self, client: Client, taker: Person, skips: [Skip], now: Minute) -> Turn {
  went_to_back = client.asked_for is none or @is_request_a_turn
  Turn { client, taker, slot: client.slot(now, @rest), skips, went_to_back }
}

// Returns none if they could take this client.
pub fn skip_of(
  therapist: Therapist,
  client: Client,
  now: Minute,
  rest: Rest,
  keeping: Keeping?,
) -> Skip? {
  reason = try obstacle_to(therapist, client, now, rest, keeping)
  Skip { person: therapist.person(), reason, was_available: therapist.state == :available }
}

// Lists those who would be passed over for this client. That's the whole line if nobody can take
// them, and otherwise the taker is the one who comes next.
pub fn skips_for(
  line: [Therapist],
  client: Client,
  now: Minute,
  rest: Rest,
  keeping: Keeping?,
) -> List<Skip> {
  claim result.size <= line.size
  claim result.size == line.size or can_serve(line[result.size], client, now, rest, keeping)
  claim every place, skip in result {
    skip.person.id == line[place].id
      and skip.person.name == line[place].name
      and obstacle_to(line[place], client, now, rest, keeping) == skip.reason
      and not can_serve(line[place], client, now, rest, keeping)
      and skip.was_available == (line[place].state == :available)
  }

  var skips = List<Skip>()
  for therapist in line {
    skips.push(skip_of(therapist, client, now, rest, keeping) else break)
  }

  skips
}

// Finds the client or the party who has waited longest of those who can start now.
pub fn next_match(
  line: [Therapist],
  waiting: [Client],
  now: Minute,
  rest: Rest,
  keeping: Keeping?,
) -> Match? {
  claim if result is some(found) {
    found.position < waiting.size
      and places_for(line, waiting, waiting[found.position], now, rest, keeping) == found.places
  }

  claim every position in 0..(result?.position else waiting.size) {
    places_for(line, waiting, waiting[position], now, rest, keeping) is none
  }

  for position, client in waiting {
    if places_for(line, waiting, client, now, rest, keeping) is some(places) {
      return Match { position, places }
    }
  }

  none
}

fn places_for(
  line: [Therapist],
  waiting: [Client],
  client: Client,
  now: Minute,
  rest: Rest,
  keeping: Keeping?,
) -> List<Size>? {
  claim if is_alone(waiting, client) {
    (result is none)
        == every therapist in line { not can_serve(therapist, client, now, rest, keeping) }
      and if result is some(places) { places == [skips_for(line, client, now, rest, keeping).size] }
  } else {
    result == way_for(line, party_of(waiting, client), now, rest, keeping)
  }

  if not is_alone(waiting, client) {
    return way_for(line, party_of(waiting, client), now, rest, keeping)
  }

  place = skips_for(line, client, now, rest, keeping).size
  if place < line.size { [place] } else { none }
}
