import ./helpers { at, body, slot }
import ./treatments { Order }

fn lan_booked_at(start: Minute) -> Therapist {
  booking = Booking { id: 9, client: "Mr Nam", slot: slot(body(60), start) }
  Therapist { id: 1, name: "Lan", skills: [:body], state: :available, bookings: [booking] }
}

test "a walk-in and its rest have to be over before a booking" {
  lan = lan_booked_at(at(11, 0))
  expect lan.obstacle(slot(body(60), at(9, 50))) is none
  expect lan.obstacle(slot(body(60), at(9, 51))) == :booked(at(11, 0))
  expect lan.obstacle(slot(body(30), at(10, 20))) is none
}

test "a booking still holds its therapist while the client is late" {
  expect lan_booked_at(at(11, 0)).obstacle(slot(body(30), at(11, 20))) == :booked(at(11, 0))
}

test "a missing skill is the first reason that's given" {
  lan = Therapist { ..lan_booked_at(at(11, 0)), state: :away }
  expect lan.obstacle(slot(Order { treatment: :foot, minutes: 30 }, at(9, 0))) == :lacks_skill
  expect lan.obstacle(slot(body(30), at(9, 0))) == :away
}

test "a booking is due from half an hour before its time" {
  lan = lan_booked_at(at(11, 0))
  expect lan.due_booking(at(10, 29)) is none
  expect lan.due_booking(at(10, 30))?.client == "Mr Nam"
}
