import messages
import ../rules/helpers { at, body, foot, hoa, minh, team }

with Intl = messages.English { offset: 0s }

test "a turn names who was passed over, and each has a reason to give" {
  var board = team()
  _ = board.apply(:book(minh, "Mr Nam", body(60), at(9, 30)), at(9, 0))
  event = board.apply(:walk_in("", foot, none), at(9, 5))
  expect event_text(event, at(9, 5))
    == "Hoa takes client 1: foot massage, 30 minutes, until 9:35. "
      + "Passed over, keeping their place: Lan and Minh."

  :turn_taken(turn) = event else panic("Hoa is free")
  expect turn.skips.map(skip_text) == [
    "Lan doesn't give that treatment.",
    "Minh couldn't finish and rest before a booking at 9:30.",
  ]
}

test "a request is announced as one" {
  var board = team()
  expect event_text(board.apply(:walk_in("Ms Thu", foot, hoa), at(23, 45)), at(23, 45))
    == "Hoa takes Ms Thu: foot massage, 30 minutes, until 0:15. Asked for by name, so no turn is used."
  expect event_text(board.apply(:walk_in("ông Tư", foot, hoa), at(23, 45)), at(23, 45))
    == "Ông Tư is waiting for Hoa: foot massage, 30 minutes."
}

test "a booking for another day says which" {
  var board = team()
  expect event_text(board.apply(:book(hoa, "Mr Nam", foot, at(33, 0)), at(9, 0)), at(9, 0))
    == "Hoa is booked for Mr Nam at 9:00 on Jan 2: foot massage, 30 minutes."
}
