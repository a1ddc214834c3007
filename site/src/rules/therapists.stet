// One therapist's card: their skills, what they're doing, and what they've promised to do.
import json { Json }
import ./treatments { Minute, Rest, Slot, Treatment }

// How long before a booking's time its client can be taken in.
pub const early_minutes = 30

pub data Person is Json { id: Int, name: Text }
pub data Booking is Json { key id: Int, client: Text, slot: Slot }

// How a client came to this therapist.
pub type Source = in_turn | by_name | booked

pub data Session is Json { slot: Slot, source: Source }

pub type State = available | with_client(Session) | resting(until: Minute) | away

// Why a therapist can't take a client now.
pub type Obstacle = lacks_skill | away | with_client | resting(until: Minute) | booked(at: Minute)

pub type Therapist {
  pub readonly id: Int,
  pub readonly name: Text,
  pub readonly skills: List<Treatment>,
  pub readonly state: State = :away,
  // When the rest after the last client ends. It's kept apart from `state`, so that going away and
  // coming back can't cut it short.
  pub readonly rested_at: Minute = 0,
  pub readonly bookings: List<Booking> = [],
}
  // No two bookings overlap, and neither do their rests.
  // allow(slow-guard): a therapist has only the bookings that are still to come.
  claim every later in 0..@bookings.size {
    every earlier in 0..later { @bookings[earlier].slot.is_clear_of(@bookings[later].slot) }
  }
  // No treatment begins during a required rest.
  claim if @state is :with_client(session) { @rested_at <= session.slot.start }
  // No walk-in, or the rest after one, runs across a booking.
  claim if @state is :with_client(session) and session.source != :booked {
    every booking in @bookings { booking.slot.is_clear_of(session.slot) }
  }

pub Therapist is Json

pub fn Therapist.new(id: Int, name: Str, skills: [Treatment]) -> Therapist {
  Therapist { id, name, skills }
}

pub fn Therapist.person(self) -> Person { Person { id: @id, name: @name } }

// The rule that the whole page turns on. It's written apart from `obstacle`, which it checks.
pub spec fn Therapist.can_take(self, slot: Slot) -> Bool {
  @skills.has(slot.order.treatment)
    and @state == :available
    and @rested_at <= slot.start
    and every booking in @bookings { booking.slot.is_clear_of(slot) }
}

// Returns none if they can take a walk-in for this slot.
pub fn Therapist.obstacle(self, slot: Slot) -> Obstacle? {
  claim (result is none) == @can_take(slot)
  claim if result is some(obstacle) { @really_has(obstacle, slot) }

  if not @skills.has(slot.order.treatment) { return :lacks_skill }
  if @why_not_free(slot.start) is some(obstacle) { return obstacle }
  :booked((try @booking_across(slot)).slot.start)
}

spec fn Therapist.really_has(self, obstacle: Obstacle, slot: Slot) -> Bool {
  match obstacle {
    :lacks_skill => not @skills.has(slot.order.treatment)
    :away => @state == :away
    :with_client => @state is :with_client(_)
    :resting(until) => @state == :resting(until) or slot.start < @rested_at == until
    :booked(at) => any booking in @bookings {
      booking.slot.start == at and not booking.slot.is_clear_of(slot)
    }
  }
}

pub fn Therapist.why_not_free(self, now: Minute) -> Obstacle? {
  match @state {
    :away => :away
    :with_client(_) => :with_client
    :resting(until) => :resting(until)
    // This only happens if the device's clock has been put back.
    :available if now < @rested_at => :resting(@rested_at)
    :available => none
  }
}

pub fn Therapist.booking_across(self, slot: Slot) -> Booking? {
  @bookings.first_where(booking => not booking.slot.is_clear_of(slot))
}

pub fn Therapist.next_booking(self) -> Booking? { @bookings.min_by(booking => booking.slot.start) }

// The next booking, if it's near enough for its client to be taken in.
pub fn Therapist.due_booking(self, now: Minute) -> Booking? {
  booking = try @next_booking()
  if now < booking.slot.start - early_minutes { return none }
  booking
}
