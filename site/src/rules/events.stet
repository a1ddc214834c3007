// What the board reports after each change. These are announced, and kept in the diary.
import json { Json }
import ./parties { Share }
import ./pay { Work }
import ./therapists { Booking, Person, Session }
import ./treatments { Minute }
import ./turns { Client, HouseRules, Turn }

pub type Event =
  | turn_taken(Turn)
  | client_queued(Client)
  | client_left(Client)
  | party_started(List<Share>)
  | party_queued(List<Client>)
  | party_split(List<Client>)
  | came_back(Person)
  | began_rest(Person, until: Minute)
  | went_away(Person)
  | minutes_added(Person, Session)
  | finished(Work, rests_until: Minute)
  | rest_ended(Person)
  | booked(Person, Booking)
  | booking_begun(Person, Booking, until: Minute)
  | booking_canceled(Person, Booking)
  | booking_missed(Person, Booking)
  | joined(Person)
  | revised(Person)
  | left_team(Person)
  | put_in_line(Person, place: Size)
  | house_changed(HouseRules)

pub Event is Json

// The therapists whose cards changed lane. A party's are in the order of its members.
pub fn Event.moved_cards(self) -> List<Int> {
  match self {
    :turn_taken(turn) => [turn.taker.id]
    :party_started(shares) => shares.map(share => share.turn.taker.id)
    :finished(work, _) => [work.person.id]
    :came_back(person) | :went_away(person) | :rest_ended(person) => [person.id]
    :began_rest(person, _) | :booking_begun(person, _, _) => [person.id]
    else => []
  }
}

// The therapist whose card takes the focus.
pub fn Event.card_to_focus(self) -> Int? {
  if self is :minutes_added(person, _) { person.id } else { @moved_cards().first() }
}

// A turn for each walk-in who started.
pub fn Event.turns(self) -> List<Turn> {
  match self {
    :turn_taken(turn) => [turn]
    :party_started(shares) => shares.map(share => share.turn)
    else => []
  }
}

pub fn Event.is_from_clock(self) -> Bool { self is :rest_ended(_) | :booking_missed(_, _) }
