import ./board { Board, Step }
import ./helpers { at, body, foot, hoa, lan, minh, names, team, together }
import ./refusals { Refusal }
import ./turns { HouseRules }

fn takers(edit board: Board, step: Step, now: Minute) -> List<Text> {
  board.apply(step, now).turns().map(turn => turn.taker.name)
}

const two_feet: List<Arrival> = [Arrival { order: foot }, Arrival { order: foot }]

test "a party's therapists go to the back in their old order, whichever member has them" {
  var board = team()
  party = together([Arrival { order: foot }, Arrival { order: body(60) }])
  expect takers(edit board, party, at(9, 0)) == ["Minh", "Lan"]
  expect names(board) == "Hoa Lan Minh" and board.waiting.is_empty()
}

test "a member's request uses a turn only if the house counts it" {
  var board = team()
  (is_request_a_turn, line) = each((false, "Lan Hoa Minh"), (true, "Hoa Lan Minh"))
  _ = board.apply(:set_house_rules(HouseRules { is_request_a_turn }), 0)
  party = together([Arrival { order: body(60) }, Arrival { order: body(60), asked_for: lan }])
  expect takers(edit board, party, at(9, 0)) == ["Minh", "Lan"] and names(board) == line
}

test "a party waits until all of it can start" {
  var board = team()
  _ = board.apply(:walk_in("", foot, hoa), at(9, 0))
  expect board.apply(together(two_feet), at(9, 0)) is :party_queued(_)
  expect board.apply(:start_waiting_client, at(9, 0)) fails Refusal.nobody_can_start
  _ = board.apply(:move_card(hoa, :finish), at(9, 30))
  _ = board.tick(at(9, 40))
  expect takers(edit board, :start_waiting_client, at(9, 40)) == ["Minh", "Hoa"]
}

test "a party that the whole team couldn't take is refused, and uses no ticket" {
  var board = team()
  asks_for_minh = Arrival { order: foot, asked_for: minh }
  party = each<List<Arrival>>(
    two_feet + [Arrival { order: foot }],
    [asks_for_minh, asks_for_minh],
    [asks_for_minh, Arrival { order: foot, asked_for: lan }],
  )
  expect board.apply(together(party), at(9, 0)) fails Refusal.not_together
  expect board == team()
}

test "the last one who is left of a party is an ordinary client" {
  var board = team()
  _ = board.apply(:move_card(hoa, :go_away), at(9, 0))
  _ = board.apply(together(two_feet), at(9, 0))
  _ = board.apply(:remove_client(each(1, 2)), at(9, 0))
  expect board.apply(:start_waiting_client, at(9, 0)) is :turn_taken(_)
}
