// What the board reports after each change. These are announced, and kept in the diary.
import json { Json }
import ./pay { Work }
import ./therapists { Booking, Person }
import ./treatments { Minute }
import ./turns { Client, HouseRules, Turn }

pub type Event =
  | turn_taken(Turn)
  | client_queued(Client)
  | client_left(Client)
  | came_back(Person)
  | began_rest(Person, until: Minute)
  | went_away(Person)
  | finished(Work, rests_until: Minute)
  | rest_ended(Person)
  | booked(Person, Booking)
  | booking_begun(Person, Booking, until: Minute)
  | booking_canceled(Person, Booking)
  | booking_missed(Person, Booking)
  | joined(Person)
  | revised(Person)
  | left_team(Person)
  | put_in_line(Person, place: Size)
  | house_changed(HouseRules)

pub Event is Json

// The therapist whose card changed lane, if any did.
pub fn Event.moved_card(self) -> Int? {
  match self {
    :turn_taken(turn) => turn.taker.id
    :finished(work, _) => work.person.id
    :came_back(person) | :went_away(person) | :rest_ended(person) => person.id
    :began_rest(person, _) | :booking_begun(person, _, _) => person.id
    else => none
  }
}

pub fn Event.is_from_clock(self) -> Bool { self is :rest_ended(_) | :booking_missed(_, _) }
