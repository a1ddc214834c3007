import messages
import ../rules/helpers {
  Happening, at, body, foot, happen, hoa, lan, minh, revision, team, together,
}
import ../rules/parties { Arrival }
import ../rules/treatments { Order, Rest, Treatment, usual_lengths }
import ../rules/turns { HouseRules }

with Intl = messages.English { offset: 0s }

// Who really gets a walk-in that asks for nobody, once the queue has been emptied.
fn taker(take board: Board, order: Order, now: Minute) -> Text? {
  for client in copy board.waiting { _ = board.apply(:remove_client(client.ticket), now) }
  event = board.apply(:walk_in("", order, none), now) catch :not_offered { return none }
  if event is :turn_taken(turn) { turn.taker.name } else { none }
}

fn expect_true_answer(board: Board, now: Minute) {
  answer = whose_turn(board, now)
  if board.line.first_where(it => answer.starts_with("{it.name} has the next turn."))
      is some(named) {
    for treatment in named.skills {
      expect taker(board, Order { treatment, minutes: 30 }, now) == named.name
    }
  } else {
    for treatment in Treatment.all {
      for minutes in usual_lengths {
        expect taker(board, Order { treatment, minutes }, now) is none
      }
    }
  }
}

test "whoever is named gets the walk-in, and if nobody is, none starts" (
  rest: Rest,
  day: List<Happening>,
) {
  var board = team(), now: Minute = at(9, 0)
  _ = board.apply(:set_house_rules(HouseRules { rest }), now)
  for happening in day {
    _ = happen(edit board, edit now, happening)
    expect_true_answer(board, now)
  }
}

test "the next turn passes over someone who is booked, unrested or without a skill" {
  var board = team()
  _ = board.apply(:book(lan, "Mr Nam", body(60), at(10, 0)), at(9, 0))
  _ = board.apply(:walk_in("", foot, minh), at(9, 0))
  _ = board.apply(:move_card(minh, :finish), at(9, 30))
  _ = board.tick(at(9, 40))
  expect whose_turn(board, at(9, 40)).starts_with("Minh has the next turn.")

  // The device's clock has been put back into Minh's rest.
  expect whose_turn(board, at(9, 39)).starts_with("Hoa has the next turn.")
  _ = board.apply(revision(board, hoa, "Hoa", []), at(9, 39))
  expect whose_turn(board, at(9, 39)).starts_with("Nobody can take a walk-in now.")
}

test "the line gives the earliest booking of anyone available who has no room before it" {
  var board = team()
  for (id, start) in [(lan, at(26, 0)), (lan, at(24, 10)), (minh, at(24, 30)), (hoa, at(23, 55))] {
    _ = board.apply(:book(id, "Mr Nam", body(60), start), at(23, 50))
  }

  _ = board.apply(:move_card(hoa, :take_break), at(23, 50))
  expect whose_turn(board, at(23, 50))
    == "Minh has the next turn. The line: Lan, booked at 0:10 on Jan 2; Minh; Hoa, resting."
}

test "a waiting client makes no difference to whose turn it is" {
  var board = team()
  _ = board.apply(:move_card(lan, :go_away), at(9, 0))
  _ = board.apply(:walk_in("", body(60), lan), at(9, 0))
  _ = board.apply(:move_card(lan, :come_back), at(9, 0))
  expect whose_turn(board, at(9, 0)) == "Lan has the next turn. The line: Lan; Minh; Hoa."
}

// Minh is kept for 9:40, when Hoa will have rested.
test "T reads being kept only if it leaves no room, and a booking that leaves none comes first" {
  var board = team()
  _ = board.apply(:move_card(lan, :go_away), at(9, 0))
  _ = board.apply(:walk_in("", foot, hoa), at(9, 0))
  _ = board.apply(together([Arrival { order: foot }, Arrival { order: foot }]), at(9, 0))
  expect whose_turn(board, at(9, 0))
    .starts_with("Minh has the next turn. The line: Lan, away; Minh;")
  expect whose_turn(board, at(9, 1)).contains("; Minh, kept for a party at 9:40;")

  // Now he's kept for 9:26, after a booking of his own.
  var booked = team()
  _ = booked.apply(:book(minh, "Mr Nam", body(15), at(9, 1)), at(9, 0))
  _ = booked.apply(together([Arrival { order: foot }, Arrival { order: foot }]), at(9, 0))
  expect whose_turn(booked, at(9, 0))
    == "Lan has the next turn. The line: Lan; Minh, booked at 9:01; Hoa, kept for a party at 9:26."
}
