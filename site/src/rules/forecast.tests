import ./helpers {
  Happening, Who, at, body, booked_up_day, foot, happen, hoa, lan, minh, team, together,
}
import ./parties { Arrival }

fn start_for(board: Board, order: Order, now: Minute, asked_for: Int? = none) -> (Text, Int)? {
  start = copy try preview(board, :walk_in("", order, asked_for), now).starts.first()
  (start.taker.name, start.at)
}

// Lan is busy until 10:00, Minh until 10:30, and Hoa is away.
fn busy_team() -> Board {
  var board = team()
  _ = board.apply(:move_card(hoa, :go_away), at(9, 0))
  _ = board.apply(:walk_in("", body(60), none), at(9, 0))
  _ = board.apply(:walk_in("", body(90), none), at(9, 0))
  board
}

test "a wait allows for rests, skills and who is away" {
  expect start_for(team(), foot, at(9, 0)) == ("Minh", at(9, 0))
  expect start_for(busy_team(), body(60), at(9, 5)) == ("Lan", at(10, 10))
  expect start_for(busy_team(), foot, at(9, 5)) == ("Minh", at(10, 40))
  expect start_for(busy_team(), foot, at(9, 5), asked_for: hoa) is none
}

test "a wait allows for bookings, and for the clients ahead" {
  var board = busy_team()
  _ = board.apply(:book(lan, "Mr Nam", body(60), at(11, 0)), at(9, 0))
  expect start_for(board, body(30), at(9, 5)) == ("Lan", at(10, 10))
  expect start_for(board, body(60), at(9, 5)) == ("Minh", at(10, 40))
  _ = board.apply(:walk_in("", body(90), minh), at(9, 5))
  expect start_for(board, body(60), at(9, 5)) == ("Lan", at(12, 10))
}

test "a treatment that has run over is expected to end now" {
  expect start_for(busy_team(), body(60), at(10, 20)) == ("Lan", at(10, 30))
}

// Lives through the day a minute at a time, and presses everything as soon as it's due.
fn punctual_day(take board: Board, now: Minute) -> Map<Int, Start> {
  var starts = Map<Int, Start>(), time = now
  while time < now + 250 * (board.waiting.size + starts.size + 6) + 1000 {
    _ = board.tick(time)
    for therapist in copy board.line {
      if therapist.state is :with_client(session) and time >= session.slot.end() {
        _ = board.apply(:move_card(therapist.id, :finish), time)
      } else if therapist.state == :available
          and therapist.bookings.any(it => it.slot.start <= time) {
        _ = board.apply(:move_card(therapist.id, :begin_booking), time)
      }
    }

    while board.next_match(time) is not none {
      for turn in board.apply(:start_waiting_client, time).turns() {
        starts[turn.client.ticket] = Start { taker: turn.taker, at: time }
      }
    }

    if board.waiting.is_empty() { break }
    time += 1
  }

  starts
}

test "the forecast is what happens on a day that runs to time" (day: List<Happening>) {
  var board = busy_team(), now: Minute = at(9, 0)
  for happening in day { _ = happen(edit board, edit now, happening) }
  expect expected_starts(board, now) == punctual_day(board, now)
}

// The forecast's starts, and each minute at which it looks for one, which is where its time goes.
fn starts_and_work(board: Board, now: Minute) -> (List<Start>, List<Minute>) {
  var looked_at = List<Minute>()
  starts = play_forward(board, now, (future, time) => {
    looked_at.push(time)
    keeping_on(future, time)
  })

  (starts.values(), looked_at)
}

test "a client who waits for someone away changes no wait, and adds no work" {
  set_time_limit(120s)
  (starts, work) = starts_and_work(booked_up_day(at(9, 0), true).board, at(9, 0))
  (usual_starts, usual_work) = starts_and_work(booked_up_day(at(9, 0), false).board, at(9, 0))
  expect starts == usual_starts and starts.size == 13
  expect work.size == usual_work.size
}

// Each member is whether they want a foot massage, which Lan doesn't give, and whom they ask for.
type Party = List<(Bool, Who?)> where 1 <= it.size <= 3
type Queue = List<Party> where it.size <= 5

test "whoever is away or waiting, the forecast looks no further than its last start" (
  away: List<Who>,
  day: List<Happening>,
  queue: Queue,
) {
  var board = team(), now: Minute = at(9, 0)
  for id in Set.of(away) { _ = board.apply(:move_card(id, :go_away), now) }
  for happening in day { _ = happen(edit board, edit now, happening) }
  for id in [lan, minh, hoa] {
    _ = board.apply(:book(id, "Mr Nam", body(60), now + 5000), now)
  }

  for party in queue {
    arrivals = party.map(((is_foot, asked_for)) => {
      Arrival { order: if is_foot { foot } else { body(60) }, asked_for }
    })

    step = if arrivals is [only] {
      Step.walk_in("", only.order, only.asked_for)
    } else {
      together(arrivals)
    }

    _ = board.apply(step, now) catch _ { continue }
  }

  (starts, work) = starts_and_work(board, now)
  expect work.last() == (starts.last()?.at else now)
}
