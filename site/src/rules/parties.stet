// Clients who came together start in the same minute, each with a different therapist.
import json { Json }
import ./keeping { Keeping }
import ./therapists { Therapist }
import ./treatments { Minute, Order, Rest }
import ./turns { Client, Skip, Turn, can_serve, obstacle_to, skip_of }
import ./ways { earliest_way, is_ascending }

pub const largest_party = 4

// What a member asks for at the desk, before they have a ticket.
pub data Arrival { name: Text = "", order: Order, asked_for: Int? = none }

pub type Arrivals = List<Arrival> where 2 <= it.size <= largest_party

// A member's turn, and the place that its taker had in line.
pub data Share is Json { turn: Turn, place: Size }

// The last one who is left of a party is an ordinary client.
pub fn is_alone(waiting: [Client], client: Client) -> Bool {
  claim result == every other in waiting {
    if other.is_with(client) { other.ticket == client.ticket }
  }

  client.party is none or waiting.all(it => it.ticket == client.ticket or it.party != client.party)
}

// This client and whoever is waiting with them, in their order.
pub fn party_of(waiting: [Client], client: Client) -> List<Client> {
  claim if client.party is some(first) {
    result == waiting.filter(it => it.party == first or it.ticket == client.ticket)
  } else {
    result == waiting.filter(it => it.ticket == client.ticket)
  }

  waiting.filter(it => it.is_with(client))
}

// Newcomers who came together make one party in the queue, and change no other.
pub proof fn parties_stay_apart(waiting: [Client], newcomers: [Client]) {
  spec all = waiting + newcomers

  require all.size <= Size.max_items()
  require every newcomer in newcomers {
    (every waiter in waiting { not waiter.is_with(newcomer) })
      and every other in newcomers { other.is_with(newcomer) }
  }

  claim every waiter in waiting {
    party_of(all, waiter) == party_of(waiting, waiter)
      and is_alone(all, waiter) == is_alone(waiting, waiter)
  }

  claim every newcomer in newcomers { party_of(all, newcomer) == newcomers }
  claim every newcomer in newcomers { all.filter(it => not it.is_with(newcomer)) == waiting }
}

// The places in the queue, each with a party or a client who is alone.
pub fn parties_in(waiting: [Client]) -> List<List<Client>> {
  waiting.chunks_by(client => client.party else client.ticket).map(party => party.list())
}

// Whether these therapists could take a whole party at once, if they were all free.
pub fn can_take_together(team: [Therapist], party: [Client]) -> Bool {
  claim result == any way: List<Size> { suits_team(way, team, party) }

  options = party.map(client => {
    places_where(team, it => client.accepts(it) and it.skills.has(client.order.treatment))
  })

  earliest_way(options) is not none
}

// Each member has a different therapist, whom they'd accept and who gives their treatment.
spec fn suits_team(way: [Size], team: [Therapist], party: [Client]) -> Bool {
  way.size == party.size and every member, place in way {
    place < team.size
      and party[member].accepts(team[place])
      and team[place].skills.has(party[member].order.treatment)
      and every earlier in 0..member { way[earlier] != place }
  }
}

// The place of each member's therapist, if the whole party could start now.
pub fn way_for(
  line: [Therapist],
  party: [Client],
  now: Minute,
  rest: Rest,
  keeping: Keeping?,
) -> List<Size>? {
  claim if result is some(way) {
    can_start_in(way, line, party, now, rest, keeping)
  } else {
    every way: List<Size> { not can_start_in(way, line, party, now, rest, keeping) }
  }

  options = party.map(client => {
    places_where(line, it => obstacle_to(it, client, now, rest, keeping) is none)
  })

  earliest_way(options)
}

// Each member has a different therapist, who could take them now.
pub spec fn can_start_in(
  way: [Size],
  line: [Therapist],
  party: [Client],
  now: Minute,
  rest: Rest,
  keeping: Keeping?,
) -> Bool {
  way.size == party.size and every member, place in way {
    place < line.size
      and can_serve(line[place], party[member], now, rest, keeping)
      and every earlier in 0..member { way[earlier] != place }
  }
}

fn places_where(line: [Therapist], is_able: pure fn(Therapist) -> Bool) -> List<Size> {
  claim is_ascending(result)
  claim every place in result { place < line.size and is_able(line[place]) }
  claim every place, therapist in line {
    if is_able(therapist) { result.has(place) }
  }

  var places = List<Size>()
  for place, therapist in line {
    if is_able(therapist) { places.push(place) }
  }

  places
}

// Those who are passed over for one member: whoever wasn't chosen, from that member's therapist up
// to the next one ahead who was chosen by turn. A request by name passes over nobody.
pub fn skips_in_party(
  line: [Therapist],
  party: [Client],
  way: [Size],
  member: Size,
  now: Minute,
  rest: Rest,
  keeping: Keeping?,
) -> List<Skip> {
  proved require member < way.size and can_start_in(way, line, party, now, rest, keeping)
  claim every skip in result {
    any place in 0..way[member] {
      not way.has(place) and skip_of(line[place], party[member], now, rest, keeping) == skip
    }
  }

  // Nobody's skip goes unrecorded.
  claim every place in 0..way[member] {
    is_next_by_turn = party[member].asked_for is none and every other, chosen in way {
      if place < chosen < way[member] { party[other].asked_for is not none }
    }

    if is_next_by_turn and not way.has(place) {
      any skip in result { skip.person.id == line[place].id }
    }
  }

  var skips = List<Skip>()
  if party[member].asked_for is not none { return skips }
  for place in reverse 0..way[member] {
    if way.find(place) is some(other) {
      if party[other].asked_for is none { break }
    } else {
      skip = skip_of(line[place], party[member], now, rest, keeping)
      skips.insert(0, skip else panic("an earlier way would have used them"))
    }
  }

  skips
}
