// What a client can ask for, and the time that it takes out of a therapist's day.
import json { Json }

const end_of_calendar = 4_223_371_679  // The last minute of the year 9999.

pub type Treatment = body | foot | shoulders | acupressure | hot_stone | cupping

// The board counts in whole minutes from the start of 1970, so midnight is nothing special.
pub type Minute = Int where 0 <= it <= end_of_calendar

pub const longest_length = 180

pub type Length = Int where 15 <= it <= longest_length
pub type Rest = Int where 5 <= it <= 60

// The lengths that the forms offer.
pub const shortest_length: Length = 30
pub const usual_lengths: List<Length> = [shortest_length, 45, 60, 90, 120]

// What a client who asks for longer is given each time.
pub const extra_minutes = 15

pub data Order is Json { treatment: Treatment, minutes: Length }

pub const usual_order = Order { treatment: :body, minutes: 60 }

// A treatment at a certain time, with the rest that has to follow it.
pub data Slot is Json { order: Order, start: Minute, rest: Rest }

pub fn Slot.end(self) -> Int { @start + @order.minutes }

pub fn Slot.end_of_rest(self) -> Int { @end() + @rest }

// Whether each leaves room for the other, and for the other's rest.
pub fn Slot.is_clear_of(self, other: Slot) -> Bool {
  claim if result {
    every minute: Int { not (@holds(minute) and other.holds(minute)) }
  }

  claim result or @holds(other.start) or other.holds(@start)

  @end_of_rest() <= other.start or other.end_of_rest() <= @start
}

// Whether the therapist spends this minute on the treatment or on the rest after it.
pub spec fn Slot.holds(self, minute: Int) -> Bool {
  @start <= minute < @start + @order.minutes + @rest
}

test "a slot needs room for its rest, on either side of another" {
  hour = Order { treatment: :body, minutes: 60 }
  booked = Slot { order: hour, start: 600, rest: 10 }
  expect Slot { ..booked, start: 530 }.is_clear_of(booked)
  expect not Slot { ..booked, start: 531 }.is_clear_of(booked)
  expect not Slot { ..booked, start: 669 }.is_clear_of(booked)
  expect Slot { ..booked, start: 670 }.is_clear_of(booked)
}
