// One therapist's card: their skills, what they're doing, and what they've promised to do.
import json { Json }
import ./refusals { Obstacle, Refusal }
import ./treatments { Length, Minute, Rest, Slot, Treatment, extra_minutes }

// How long before a booking's time its client can be taken in.
const early_minutes = 30

// A booking that's over a year away is a slip in typing the date.
const max_minutes_ahead = 366 * 24 * 60

pub data Person is Json { id: Int, name: Text }
pub data Booking is Json { key id: Int, client: Text, slot: Slot }

// How a client came to this therapist.
pub type Source = in_turn | by_name | booked

// What a client is called. It's put into words later, in the reader's language.
pub type Called = name(Text) | ticket(Int)

pub Called is Json

// A treatment that an earlier version began may have no client, and has no ticket. Nor has a booked
// client a ticket.
pub data Session is Json { slot: Slot, source: Source, client: Called? = none, ticket: Int? = none }

// An earlier version kept a walk-in's ticket only if it was what they were called.
pub fn Session.known_ticket(self) -> Int? {
  if @ticket is none and @client is some(:ticket(number)) { number } else { @ticket }
}

pub type State = available | with_client(Session) | resting(until: Minute) | away

pub type Therapist {
  pub readonly id: Int,
  pub readonly name: Text,
  pub readonly skills: List<Treatment>,
  pub readonly state: State = :away,
  // When the rest after the last client ends. It's kept apart from `state`, so that going away and
  // coming back can't cut it short.
  pub readonly rested_at: Minute = 0,
  pub readonly bookings: List<Booking> = [],
}
  // No two bookings overlap, and neither do their rests.
  // allow(slow-guard): a therapist has only the bookings that are still to come.
  claim every later in 0..@bookings.size {
    every earlier in 0..later { @bookings[earlier].slot.is_clear_of(@bookings[later].slot) }
  }
  // An id picks out one booking, so beginning or dropping it takes no other along.
  // allow(slow-guard): as above.
  claim every later in 0..@bookings.size {
    every earlier in 0..later { @bookings[earlier].id != @bookings[later].id }
  }
  // No treatment begins during a required rest.
  claim if @state is :with_client(session) { @rested_at <= session.slot.start }
  // No walk-in, or the rest after one, runs across a booking.
  claim if @state is :with_client(session) and session.source != :booked {
    every booking in @bookings { booking.slot.is_clear_of(session.slot) }
  }

pub Therapist is Json

pub fn Therapist.new(id: Int, name: Str, skills: [Treatment]) -> Therapist {
  Therapist { id, name, skills }
}

pub fn Therapist.person(self) -> Person { Person { id: @id, name: @name } }

// The rule that the whole page turns on. It's written apart from `obstacle`, which it checks.
pub spec fn Therapist.can_take(self, slot: Slot) -> Bool {
  @skills.has(slot.order.treatment)
    and @state == :available
    and @rested_at <= slot.start
    and every booking in @bookings {
      slot.start + slot.order.minutes + slot.rest <= booking.slot.start
    }
}

// Returns none if they can take a walk-in for this slot.
pub fn Therapist.obstacle(self, slot: Slot) -> Obstacle? {
  claim (result is none) == @can_take(slot)
  claim if result is some(obstacle) { @really_has(obstacle, slot) }

  if not @skills.has(slot.order.treatment) { return :lacks_skill }
  if @why_not_free(slot.start) is some(obstacle) { return obstacle }
  :booked((try @booking_before(slot.end_of_rest())).slot.start)
}

pub spec fn Therapist.really_has(self, obstacle: Obstacle, slot: Slot) -> Bool {
  match obstacle {
    :not_asked_for | :kept(_) => false
    :lacks_skill => not @skills.has(slot.order.treatment)
    :away => @state == :away
    :with_client => @state is :with_client(_)
    :resting(until) => @state == :resting(until) or slot.start < @rested_at == until
    :booked(at) => any booking in @bookings {
      booking.slot.start == at < slot.start + slot.order.minutes + slot.rest
    }
  }
}

pub fn Therapist.why_not_free(self, now: Minute) -> Obstacle? {
  match @state {
    :away => :away
    :with_client(_) => :with_client
    :resting(until) => :resting(until)
    // This only happens if the device's clock has been put back.
    :available if now < @rested_at => :resting(@rested_at)
    :available => none
  }
}

fn Therapist.booking_across(self, slot: Slot) -> Booking? {
  @bookings.first_where(booking => not booking.slot.is_clear_of(slot))
}

pub fn Therapist.next_booking(self) -> Booking? { @bookings.min_by(booking => booking.slot.start) }

// The next booking, if it starts before `end`. One whose time has passed still holds its therapist,
// since its client may be late.
pub fn Therapist.booking_before(self, end: Int) -> Booking? {
  booking = try @next_booking()
  if end <= booking.slot.start { return none }
  booking
}

// The next booking, if it's near enough for its client to be taken in.
pub fn Therapist.due_booking(self, now: Minute) -> Booking? {
  booking = try @next_booking()
  if now < booking.slot.start - early_minutes { return none }
  booking
}

// When their treatment was due to end, if its time is up.
pub fn Therapist.overdue_since(self, now: Minute) -> Int? {
  if @state is :with_client(session) and session.slot.end() <= now {
    session.slot.end()
  } else {
    none
  }
}

// When they'll have finished and rested. A treatment that has run over is taken to end now.
pub fn Therapist.rested_by(self, now: Minute) -> Minute {
  if @state is :with_client(session) { return max(now, session.slot.end()) + session.slot.rest }
  max(now, @rested_at)
}

pub spec fn Therapist.with_client(self, session: Session) -> Therapist {
  Therapist { ..self, state: :with_client(session) }
}

pub fn Therapist.begin_walk_in(edit self, session: Session) {
  proved require @can_take(session.slot)
  claim identical(self, Therapist { ..old self, state: :with_client(session) })

  @state = :with_client(session)
}

// A booked client who is late still gets their whole treatment.
pub fn Therapist.begin_booking(edit self, now: Minute) -> Booking {
  claim if succeeds { old @state == :available and @rested_at <= now }

  booking = copy (@due_booking(now) else fail Refusal.no_booking_due)
  if @why_not_free(now) is some(obstacle) { fail Refusal.blocked(obstacle) }
  @bookings.retain(other => other.id != booking.id)
  slot = Slot { ..booking.slot, start: now }
  @state = :with_client(Session { slot, source: :booked, client: :name(booking.client) })
  booking
}

// The minutes go on the planned end, even if that has passed. They're never taken from a booking,
// or from a party that expects this therapist at `kept_at`.
pub fn Therapist.add_minutes(edit self, kept_at: Minute?) -> Session {
  // A booked client never finds that any of their time was sold to the one before them.
  claim if succeeds {
    @state == :with_client(result) and every booking in @bookings {
      every minute: Int {
        not (result.slot.holds(minute) and booking.slot.holds(minute))
      }
    }
  }

  :with_client(session) = copy @state else fail Refusal.has_no_client
  var longer = session
  longer.slot.order.minutes =
    Length.of(session.slot.order.minutes + extra_minutes) else fail Refusal.too_long
  if @booking_before(longer.slot.end_of_rest()) is some(booking) {
    fail Refusal.blocked(:booked(booking.slot.start))
  }

  if kept_at is some(at) and at < longer.slot.end_of_rest() { fail Refusal.blocked(:kept(at)) }
  @state = :with_client(longer)
  longer
}

// The rest is counted from now, so a treatment that runs over doesn't eat into it.
pub fn Therapist.finish(edit self, now: Minute) -> Session {
  claim succeeds == (old @state is :with_client(_))
  claim if succeeds {
    old @state == :with_client(result) and @state == :resting(@rested_at)
  }

  claim if succeeds { @rested_at == max(now, result.slot.start) + result.slot.rest }

  :with_client(session) = copy @state else fail Refusal.has_no_client
  @rested_at = max(now, session.slot.start) + session.slot.rest
  @state = :resting(@rested_at)
  session
}

// Someone who comes back before their rest is over goes on resting.
pub fn Therapist.come_back(edit self, now: Minute) {
  claim if succeeds and @state == :available { @rested_at <= now }

  match @state {
    :available => fail Refusal.already_there
    :with_client(_) => fail Refusal.blocked(:with_client)
    :resting(_) if now < @rested_at => fail Refusal.blocked(:resting(@rested_at))
    :away if now < @rested_at => @state = :resting(@rested_at)
    else => @state = :available
  }
}

// Unlike the rest after a client, a break can be ended at any time.
pub fn Therapist.take_break(edit self, now: Minute, minutes: Rest) {
  match @state {
    :resting(_) => fail Refusal.already_there
    :with_client(_) => fail Refusal.blocked(:with_client)
    else => @state = :resting(max(now + minutes, @rested_at))
  }
}

pub fn Therapist.go_away(edit self) {
  match @state {
    :away => fail Refusal.already_there
    :with_client(_) => fail Refusal.blocked(:with_client)
    else => @state = :away
  }
}

// Returns true if their rest has just ended.
pub fn Therapist.wake(edit self, now: Minute) -> Bool {
  :resting(until) = copy @state else return false
  if now < until { return false }
  @state = :available
  true
}

pub fn Therapist.book(edit self, booking: Booking, now: Minute) {
  proved require every other in @bookings { other.id != booking.id }
  claim if succeeds { @bookings == old @bookings + [booking] } else { identical(self, old self) }
  claim if succeeds { @skills.has(booking.slot.order.treatment) }
  claim if succeeds { booking.slot.start >= max(now, @rested_at) }

  slot = booking.slot
  if not @skills.has(slot.order.treatment) { fail Refusal.blocked(:lacks_skill) }
  if slot.start < now { fail Refusal.in_the_past }
  if slot.start > now + max_minutes_ahead { fail Refusal.too_far_ahead }
  if slot.start < @rested_by(now) { fail Refusal.busy(@rested_by(now)) }
  if @booking_across(slot) is some(other) { fail Refusal.blocked(:booked(other.slot.start)) }
  @bookings.push(booking)
}

pub fn Therapist.cancel_booking(edit self, id: Int) -> Booking {
  @bookings.remove(@bookings.find_where(booking => booking.id == id) else fail Refusal.gone)
}

// Gives up on a booked client who hasn't come in all the time that their treatment would have
// taken. Time with another client and the rest after it don't count, since this one may be sitting
// there. Time away does, or last night's booking would cost its therapist this morning's turns.
pub fn Therapist.drop_missed_booking(edit self, now: Minute) -> Booking? {
  booking = copy try @next_booking()
  if @state is :with_client(_) { return none }
  if now < max(booking.slot.start, @rested_at) + booking.slot.order.minutes { return none }
  @bookings.retain(other => other.id != booking.id)
  booking
}

pub spec fn Therapist.revised(self, name: Str, skills: [Treatment]) -> Therapist {
  Therapist { ..self, name, skills }
}

pub fn Therapist.revise(edit self, name: Str, skills: [Treatment]) {
  if @bookings.first_where(it => not skills.has(it.slot.order.treatment)) is some(booking) {
    fail Refusal.needed_for_booking(booking.slot.start)
  }

  @name = name
  @skills = skills
}
