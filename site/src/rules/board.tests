import ./helpers {
  Happening, at, body, foot, happen, hoa, lan, minh, names, revision, team, together,
}

fn taker(edit board: Board, step: Step, now: Minute) -> Text {
  if board.apply(step, now) is :turn_taken(turn) { turn.taker.name } else { "nobody" }
}

test "walk-ins go round the line" {
  var board = team()
  expect taker(edit board, :walk_in("", body(60), none), at(9, 0)) == "Lan"
  expect names(board) == "Minh Hoa Lan"
  expect taker(edit board, :walk_in("", body(60), none), at(9, 0)) == "Minh"
  expect names(board) == "Hoa Lan Minh"
}

test "someone skipped for their skills or a booking keeps their place" {
  var board = team()
  _ = board.apply(:book(minh, "Mr Nam", body(60), at(9, 39)), at(9, 0))
  expect taker(edit board, :walk_in("", foot, none), at(9, 0)) == "Hoa"
  expect names(board) == "Lan Minh Hoa"
  expect taker(edit board, :walk_in("", body(60), none), at(9, 1)) == "Lan"
  expect names(board) == "Minh Hoa Lan"
}

test "a request or a booking doesn't use up a turn" {
  var board = team()
  expect taker(edit board, :walk_in("", foot, minh), at(9, 0)) == "Minh"
  _ = board.apply(:book(lan, "Mr Nam", body(60), at(9, 0)), at(9, 0))
  _ = board.apply(:move_card(lan, :begin_booking), at(9, 0))
  expect names(board) == "Lan Minh Hoa"
}

test "a newcomer doesn't start ahead of a client who has been waiting" {
  var board = team()
  for name in ["a", "b", "Ms Thu"] { _ = board.apply(:walk_in(name, foot, none), at(9, 0)) }
  expect board.apply(:start_waiting_client, at(9, 1)) fails Refusal.nobody_can_start
  _ = board.apply(:move_card(hoa, :finish), at(9, 30))
  expect board.tick(at(9, 40)) == [:rest_ended(Person { id: hoa, name: "Hoa" })]
  expect taker(edit board, :walk_in("Mr Sơn", foot, none), at(9, 40)) == "nobody"
  expect taker(edit board, :start_waiting_client, at(9, 40)) == "Hoa"
  expect board.waiting.map(it => it.name) == ["Mr Sơn"]
}

test "a client is turned away if their treatment can't be had" {
  var board = team()
  cupping = Order { treatment: :cupping, minutes: 30 }
  expect board.apply(:walk_in("", cupping, none), 0) fails Refusal.not_offered
  expect board.apply(:walk_in("", foot, lan), 0) fails Refusal.blocked(:lacks_skill)
  expect board == team()
}

test "a finished treatment pays what was sold, and one that's cut short what was worked" {
  var board = team()
  for _ in 0..3 { _ = board.apply(:walk_in("", body(60), none), at(9, 0)) }
  _ = board.apply(:move_card(lan, :cut_short), at(9, 25))
  _ = board.apply(:move_card(minh, :finish), at(9, 57))
  _ = board.apply(:move_card(hoa, :finish), at(10, 20))
  expect board.work.map(it => it.paid_minutes) == [25, 60, 60]
}

test "added minutes are paid once, use no turn, and are followed by the rest that was owed" {
  var board = team()
  _ = board.apply(:walk_in("", body(60), lan), at(9, 0))
  _ = board.apply(:set_house_rules(HouseRules { rest: 5, is_request_a_turn: true }), at(9, 0))
  for _ in 0..2 { _ = board.apply(:add_minutes(lan), at(9, 50)) }
  _ = board.apply(:move_card(lan, :finish), at(10, 40))
  expect board.work.map(it => it.paid_minutes) == [90] and names(board) == "Lan Minh Hoa"
  expect board.line[0].state == :resting(at(10, 50))
  expect board.apply(:add_minutes(lan), at(10, 40)) fails Refusal.has_no_client
}

test "minutes are added whole or not at all, up to 180" {
  var board = team()
  for minutes in [165, 166] { _ = board.apply(:walk_in("", body(minutes), none), at(9, 0)) }
  _ = board.apply(:add_minutes(lan), at(9, 0))
  expect board.apply(:add_minutes(each(lan, minh)), at(9, 0)) fails Refusal.too_long
}

test "added minutes and the rest have to be over before a booking, however the client came" {
  var board = team()
  _ = board.apply(:book(lan, "Mr Nam", body(60), at(10, 25)), at(9, 0))
  _ = board.apply(:book(lan, "Ms Thu", body(60), at(15, 0)), at(9, 0))
  steps: List<Step> = each(
    [Step.walk_in("", body(60), none)].list(),
    [Step.walk_in("", body(60), lan)].list(),
    [Step.book(lan, "Mr Sơn", body(60), at(9, 0)), :move_card(lan, :begin_booking)].list(),
  )
  for step in steps { _ = board.apply(step, at(9, 0)) }
  _ = board.apply(:add_minutes(lan), at(9, 30))
  expect board.apply(:add_minutes(lan), at(9, 30)) fails Refusal.blocked(:booked(625))
}

// Lan is busy until 10:00, so Minh is kept for 10:10, and has room for a later client meanwhile.
fn keep_minh_and_lan(edit board: Board) {
  _ = board.apply(:walk_in("Ms Thu", body(60), lan), at(9, 0))
  party = [lan, minh].map(id => Arrival { order: body(60), asked_for: id })
  _ = board.apply(together(party), at(9, 0))
}

test "a later client gets no minutes that would hold up a party, but an earlier one does" {
  var board = team()
  keep_minh_and_lan(edit board)
  _ = board.apply(:walk_in(each("", "Mr Sơn"), body(45), minh), at(9, 0))
  _ = board.apply(:add_minutes(minh), at(9, 0))
  expect board.apply(:add_minutes(minh), at(9, 0)) fails Refusal.blocked(:kept(610))
  for id in [lan, minh] { _ = board.apply(:add_minutes(id), at(9, 0)) }
  expect board.apply(:add_minutes(minh), at(9, 0)) fails Refusal.blocked(:kept(625))
}

test "a party stops no minutes for a booked client, or a later one whose therapist isn't kept" {
  var board = team()
  keep_minh_and_lan(edit board)
  _ = board.apply(:book(minh, "Mr Nam", body(60), at(9, 0)), at(9, 0))
  _ = board.apply(:move_card(minh, :begin_booking), at(9, 0))
  _ = board.apply(:walk_in("", body(60), hoa), at(9, 0))
  expect board.apply(:add_minutes(each(minh, hoa)), at(9, 0)) is :minutes_added(_, _)
}

test "a client is still the earlier one when the tickets have started again" {
  var board = Board { ..team(), last_ticket: 98 }
  keep_minh_and_lan(edit board)
  expect board.waiting.map(it => it.ticket) == [1, 2]
  expect board.apply(:add_minutes(lan), at(9, 0)) is :minutes_added(_, _)
}

test "a later client whom an earlier version started is known by the ticket on their card" {
  var board = team()
  keep_minh_and_lan(edit board)
  _ = board.apply(:walk_in("", body(60), minh), at(9, 0))
  saved = json.encode(board).replace(`},"ticket":4`, "}")
  expect saved != json.encode(board)
  board = json.decode<Board>(saved)
  expect board.apply(:add_minutes(minh), at(9, 0)) fails Refusal.blocked(:kept(610))
}

test "tickets start again after 99, and only so much work is kept" {
  var board = team()
  for round in 0..=max_work_kept {
    :turn_taken(turn) = board.apply(:walk_in("", foot, hoa), round * 60) else panic("Hoa is free")
    expect turn.client.ticket == round % 99 + 1
    _ = board.apply(:move_card(hoa, :finish), round * 60 + 30)
    _ = board.tick(round * 60 + 40)
  }

  expect board.work.size == max_work_kept and board.work[0].slot.start == 60
  expect json.encode(board).size < 1_000_000
}

// This goes only by what was announced, as someone listening at the desk would.
test "by the day's announcements, nobody lost a rest, a booking or a place" (day: List<Happening>) {
  var board = team(), now: Minute = at(9, 0)
  var order = [lan, minh, hoa].list()
  var finished_at = Map<Int, Int>()
  var promised = Map<Int, (Int, Int)>()
  for happening in day {
    for event in happen(edit board, edit now, happening) {
      match event {
        :finished(work, _) => finished_at[work.person.id] = now
        :booked(person, booking) => promised[booking.id] = (person.id, booking.slot.start)
        :booking_begun(_, booking, _) | :booking_missed(_, booking) => {
          _ = promised.swap_remove(booking.id)
        }
        :minutes_added(person, session) => {
          expect promised.all((_, it) => it.0 != person.id or it.1 >= session.slot.end() + 10)
        }
        :turn_taken(turn) => {
          id = turn.taker.id
          expect now >= (finished_at.get(id) else 0) + 10
          expect promised.all((_, it) => it.0 != id or it.1 >= now + turn.client.order.minutes + 10)
          expect turn.skips.map(it => it.person.id) + [id] == order[..turn.skips.size + 1]
          if turn.client.asked_for is none { order = order.filter(it => it != id) + [id] }
        }
        else => {}
      }
    }

    expect board.line.map(it => it.id) == order
    expect json.try_decode<Board>(json.encode(board)) == board
  }
}

test "the house can count a request as a turn, and lengthen the rests from now on" {
  var board = team()
  _ = board.apply(:walk_in("", foot, minh), at(9, 0))
  _ = board.apply(:set_house_rules(HouseRules { rest: 20, is_request_a_turn: true }), at(9, 0))
  _ = board.apply(:walk_in("", body(30), lan), at(9, 0))
  expect names(board) == "Minh Hoa Lan"
  for id in [minh, lan] { _ = board.apply(:move_card(id, :finish), at(9, 30)) }
  expect board.line.map(it => it.rested_at) == [at(9, 40), 0, at(9, 50)]
}

test "nobody leaves the team, or drops a skill, while a client depends on them" {
  var board = team()
  _ = board.apply(:walk_in("", body(60), lan), at(9, 0))
  _ = board.apply(:book(minh, "Mr Nam", foot, at(12, 0)), at(9, 0))
  _ = board.apply(:move_card(hoa, :go_away), at(9, 0))
  _ = board.apply(:walk_in("", foot, hoa), at(9, 0))
  expect board.apply(:remove_therapist(lan), 0) fails Refusal.blocked(:with_client)
  expect board.apply(:remove_therapist(minh), 0) fails Refusal.needed_for_booking(720)
  expect board.apply(revision(board, minh, "Minh", [:body]), 0) fails Refusal.needed_for_booking(
    720
  )
  expect board.apply(:remove_therapist(hoa), 0) fails Refusal.asked_for
}

test "a waiting client isn't left without anyone who gives their treatment" {
  var board = team()
  for id in [minh, hoa] { _ = board.apply(:move_card(id, :go_away), at(9, 0)) }
  _ = board.apply(:walk_in("", foot, none), at(9, 0))
  _ = board.apply(revision(board, minh, "Minh", [:body]), 0)
  step = each(revision(board, hoa, "Hoa", [:body]), Step.remove_therapist(hoa))
  expect board.apply(step, 0) fails Refusal.only_giver
  _ = board.apply(revision(board, lan, "Lan", [:foot]), 0)
  _ = board.apply(step, 0)
}

test "no two therapists have the same name" {
  var board = team()
  expect board.apply(:add_therapist("LAN", [:body]), 0) fails Refusal.name_taken
  expect board.apply(revision(board, hoa, "lan", [:body]), 0) fails Refusal.name_taken
  _ = board.apply(revision(board, lan, "LAN", [:body]), 0)
  _ = board.apply(:put_in_line(lan, 1), 0)
  expect names(board) == "Minh LAN Hoa"
}

test "every booking that was missed while the page was closed is dropped at once" {
  var board = team()
  for hour in [15, 10, 12] {
    _ = board.apply(:book(lan, "Mr Nam", body(60), at(hour, 0)), at(9, 0))
  }

  expect board.tick(at(33, 0)).size == 3
  expect taker(edit board, :walk_in("", body(60), none), at(33, 0)) == "Lan"
}
