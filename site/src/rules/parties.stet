// Clients who came together start in the same minute, each with a different therapist.
import json { Json }
import ./keeping { Keeping }
import ./therapists { Therapist }
import ./treatments { Minute, Order, Rest }
import ./turns { Client, Skip, Turn, obstacle_to, skip_of }
import ./ways { earliest_way }

pub const largest_party = 4

// What a member asks for at the desk, before they have a ticket.
pub data Arrival { name: Text = "", order: Order, asked_for: Int? = none }

pub type Arrivals = List<Arrival> where 2 <= it.size <= largest_party

// A member's turn, and the place that its taker had in line.
pub data Share is Json { turn: Turn, place: Size }

// The last one who is left of a party is an ordinary client.
pub fn is_alone(waiting: [Client], client: Client) -> Bool {
  client.party is none or waiting.all(it => it.ticket == client.ticket or it.party != client.party)
}

// This client and whoever is waiting with them, in their order.
pub fn party_of(waiting: [Client], client: Client) -> List<Client> {
  waiting.filter(it => it.is_with(client))
}

// The places in the queue, each with a party or a client who is alone.
pub fn parties_in(waiting: [Client]) -> List<List<Client>> {
  waiting.chunks_by(client => client.party else client.ticket).map(party => party.list())
}

// Whether these therapists could take a whole party at once, if they were all free.
pub fn can_take_together(team: [Therapist], party: [Client]) -> Bool {
  options = party.map(client => {
    places_where(team, it => client.accepts(it) and it.skills.has(client.order.treatment))
  })

  earliest_way(options) is not none
}

// The place of each member's therapist, if the whole party could start now.
pub fn way_for(
  line: [Therapist],
  party: [Client],
  now: Minute,
  rest: Rest,
  keeping: Keeping?,
) -> List<Size>? {
  earliest_way(
    party.map(
      client => places_where(line, it => obstacle_to(it, client, now, rest, keeping) is none)
    )
  )
}

fn places_where(line: [Therapist], is_able: fn(Therapist) -> Bool) -> List<Size> {
  var places = List<Size>()
  for place, therapist in line {
    if is_able(therapist) { places.push(place) }
  }

  places
}

// Those who are passed over for one member: whoever wasn't chosen, from that member's therapist up
// to the next one ahead who was chosen by turn. A request by name passes over nobody.
pub fn skips_in_party(
  line: [Therapist],
  party: [Client],
  way: [Size],
  member: Size,
  now: Minute,
  rest: Rest,
  keeping: Keeping?,
) -> List<Skip> {
  var skips = List<Skip>()
  if party[member].asked_for is not none { return skips }
  for place in reverse 0..way[member] {
    if way.find(place) is some(other) {
      if party[other].asked_for is none { break }
    } else {
      skip = skip_of(line[place], party[member], now, rest, keeping)
      skips.insert(0, skip else panic("an earlier way would have used them"))
    }
  }

  skips
}
