import messages
import ../rules/helpers { Happening, at, happen, team }
import ../rules/treatments { Order, Rest, Treatment, usual_lengths }
import ../rules/turns { HouseRules }

with Intl = messages.English { offset: 0s }

// Who really gets a walk-in that asks for nobody, once the queue has been emptied.
fn taker(take board: Board, order: Order, now: Minute) -> Text? {
  for client in copy board.waiting { _ = board.apply(:remove_client(client.ticket), now) }
  event = board.apply(:walk_in("", order, none), now) catch :not_offered { return none }
  if event is :turn_taken(turn) { turn.taker.name } else { none }
}

fn expect_true_answer(board: Board, now: Minute) {
  answer = whose_turn(board, now)
  if board.line.first_where(it => answer.starts_with("{it.name} has the next turn."))
      is some(named) {
    for treatment in named.skills {
      expect taker(board, Order { treatment, minutes: 30 }, now) == named.name
    }
  } else {
    for treatment in Treatment.all {
      for minutes in usual_lengths {
        expect taker(board, Order { treatment, minutes }, now) is none
      }
    }
  }
}

test "whoever is named gets the walk-in, and if nobody is, none starts" (
  rest: Rest,
  day: List<Happening>,
) {
  var board = team(), now: Minute = at(9, 0)
  _ = board.apply(:set_house_rules(HouseRules { rest }), now)
  for happening in day {
    _ = happen(edit board, edit now, happening)
    expect_true_answer(board, now)
  }
}
