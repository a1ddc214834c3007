import ./helpers { at, body, slot }
import ./refusals { Refusal }
import ./treatments { Order }

fn lan_booked_at(start: Minute) -> Therapist {
  booking = Booking { id: 9, client: "Mr Nam", slot: slot(body(60), start) }
  Therapist { id: 1, name: "Lan", skills: [:body], state: :available, bookings: [booking] }
}

test "a walk-in and its rest have to be over before a booking" {
  lan = lan_booked_at(at(11, 0))
  expect lan.obstacle(slot(body(60), at(9, 50))) is none
  expect lan.obstacle(slot(body(60), at(9, 51))) == :booked(at(11, 0))
  expect lan.obstacle(slot(body(30), at(10, 20))) is none
}

test "a booking still holds its therapist while the client is late" {
  expect lan_booked_at(at(11, 0)).obstacle(slot(body(30), at(11, 20))) == :booked(at(11, 0))
}

test "a missing skill is the first reason that's given" {
  lan = Therapist { ..lan_booked_at(at(11, 0)), state: :away }
  expect lan.obstacle(slot(Order { treatment: :foot, minutes: 30 }, at(9, 0))) == :lacks_skill
  expect lan.obstacle(slot(body(30), at(9, 0))) == :away
}

test "a booking is due from half an hour before its time" {
  lan = lan_booked_at(at(11, 0))
  expect lan.due_booking(at(10, 29)) is none
  expect lan.due_booking(at(10, 30))?.client == "Mr Nam"
}

fn lan_with_client_from(start: Minute) -> Therapist {
  session = Session { slot: slot(body(60), start), source: :in_turn }
  Therapist { id: 1, name: "Lan", skills: [:body], state: :with_client(session) }
}

fn booking_at(start: Minute) -> Booking {
  Booking { id: start, client: "Ms Thu", slot: slot(body(30), start) }
}

test "the rest is counted from when a treatment really ends" {
  var lan = lan_with_client_from(at(9, 0))
  _ = lan.finish(at(10, 7))
  expect not lan.wake(at(10, 16))
  expect lan.wake(at(10, 17))
  expect lan.state == :available
}

test "a required rest can't be cut short, even by going away and coming back" {
  var lan = lan_with_client_from(at(9, 0))
  expect lan.come_back(at(10, 0)) fails Refusal.blocked(:with_client)
  expect lan.go_away() fails Refusal.blocked(:with_client)
  _ = lan.finish(at(10, 0))
  expect lan.come_back(at(10, 9)) fails Refusal.blocked(:resting(610))
  lan.go_away()
  lan.come_back(at(10, 9))
  expect lan.state == :resting(at(10, 10))
}

test "a break can be ended at once" {
  var lan = lan_booked_at(at(11, 0))
  lan.take_break(at(9, 0), 10)
  lan.come_back(at(9, 1))
  expect lan.state == :available
}

test "a booking has to fit around the present client, other bookings and their rests" {
  var lan = lan_with_client_from(at(9, 0))
  now = at(9, 30)
  expect lan.book(booking_at(at(9, 29)), now) fails Refusal.in_the_past
  expect lan.book(booking_at(at(10, 9)), now) fails Refusal.busy(610)
  lan.book(booking_at(at(10, 10)), now)
  expect lan.book(booking_at(at(10, 49)), now) fails Refusal.blocked(:booked(610))
  lan.book(booking_at(at(10, 50)), now)
  expect lan.bookings.size == 2
}

test "a late client gets the whole of their booking" {
  var lan = lan_booked_at(at(11, 0))
  expect lan.begin_booking(at(10, 29)) fails Refusal.no_booking_due
  _ = lan.begin_booking(at(11, 20))
  expect lan.rested_by(at(11, 20)) == at(12, 30)
  expect lan.bookings.is_empty()
}

test "a booking is only missed once its length has passed since the last client's rest" {
  var lan = lan_with_client_from(at(9, 0))
  lan.book(booking_at(at(10, 10)), at(9, 0))
  expect lan.drop_missed_booking(at(10, 45)) is none
  _ = lan.finish(at(10, 45))
  expect lan.drop_missed_booking(at(11, 24)) is none
  expect lan.drop_missed_booking(at(11, 25))?.client == "Ms Thu"
}

test "a booking lapses while its therapist is away or on a break, once all its time is over" {
  var lan = lan_booked_at(at(11, 0))
  if each(true, false) { lan.go_away() } else { lan.take_break(at(11, 55), 10) }
  expect lan.drop_missed_booking(at(11, 59)) is none
  expect lan.drop_missed_booking(at(12, 0))?.client == "Mr Nam"
}

test "a later booking doesn't lapse before an earlier one" {
  var lan = Therapist { ..lan_booked_at(at(11, 0)), state: :away }
  lan.book(booking_at(at(12, 10)), at(9, 0))
  lan = Therapist { ..lan, rested_at: at(12, 30) }
  expect lan.drop_missed_booking(at(13, 29)) is none
  for client in ["Mr Nam", "Ms Thu"] {
    expect lan.drop_missed_booking(at(13, 30))?.client == client
  }
}
