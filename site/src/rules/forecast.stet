// Expected waits. They come from playing the day forward on a copy of the board, so they go by the
// same rules as the real turns. In that day everything runs to time, whatever is overdue happens
// now, and nobody who is away comes back.
import ./board { Board, Step }
import ./events { Event }
import ./keeping { Keeping, keeping_on }
import ./therapists { Person, Therapist }
import ./treatments { Minute, Order, Treatment, usual_order }
import ./turns { Client }

pub data Start { taker: Person, at: Minute }

// When each waiting client should start, by ticket. One whom nobody here can take is left out.
pub fn expected_starts(board: Board, now: Minute) -> Map<Int, Start> {
  play_forward(board.without_work(), now, keeping_on)
}

// `keeping_at` says who is kept for a party, and is asked afresh for each start.
pub fn play_forward(
  board: Board,
  now: Minute,
  keeping_at: fn(Board, Minute) -> Keeping?,
) -> Map<Int, Start> {
  // Anyone who can never start would keep this going until the last booking, maybe a year away.
  var future = board.without_stalled(), time = now, starts = Map<Int, Start>()
  loop {
    keep_to_time(edit future, time)
    while future.start_next(time, keeping_at(future, time)) is some(event) {
      for turn in event.turns() {
        starts[turn.client.ticket] = Start { taker: turn.taker, at: time }
      }
    }

    if future.waiting.is_empty() { return starts }
    time = future.line.filter_map(it => next_change(it, time)).min() else return starts
  }
}

// The start of each of these clients, or nothing if nobody here can take them.
pub fn starts_of(clients: [Client], starts: Map<Int, Start>) -> List<Start> {
  clients.filter_map(client => starts.get(client.ticket))
}

// What would happen to a client or a party who walked in now.
pub data Preview { event: Event, starts: List<Start> }

pub fn preview(board: Board, walk_in: Step, now: Minute) -> Preview {
  var future = board.without_work()
  event = future.apply(walk_in, now)
  starts = match event {
    :client_queued(client) => starts_of([client], expected_starts(future, now))
    :party_queued(party) => starts_of(party, expected_starts(future, now))
    else => event.turns().map(turn => Start { taker: turn.taker, at: now })
  }

  Preview { event, starts }
}

// When a new client would start, at the usual length, for each treatment that the team gives.
pub fn usual_waits(board: Board, now: Minute) -> List<(Treatment, Start?)> {
  var waits = List<(Treatment, Start?)>()
  for treatment in Treatment.all {
    walk_in = Step.walk_in("", Order { ..usual_order, treatment }, none)
    found = preview(board, walk_in, now) catch _ { continue }
    waits.push((treatment, found.starts.first()))
  }

  waits
}

// Finishes the treatments, ends the rests and begins the bookings whose time has come.
fn keep_to_time(edit future: Board, time: Minute) {
  _ = future.tick(time)
  for place in 0..future.line.size {
    therapist = future.line[place]
    if therapist.state is :with_client(session) and session.slot.end() <= time {
      _ = future.move_card(place, :finish, time) catch _ {
        panic("a treatment can always be finished")
      }
    } else if is_booking_ready(therapist, time) {
      _ = future.move_card(place, :begin_booking, time) catch _ {
        panic("a rested therapist can begin a booking that's due")
      }
    }
  }
}

fn is_booking_ready(therapist: Therapist, time: Minute) -> Bool {
  booking = therapist.next_booking() else return false
  therapist.state == :available and max(booking.slot.start, therapist.rested_at) <= time
}

fn next_change(therapist: Therapist, time: Minute) -> Int? {
  match therapist.state {
    :away => none
    :with_client(session) => session.slot.end()
    :resting(until) => until
    :available if time < therapist.rested_at => therapist.rested_at
    :available => therapist.next_booking()?.slot.start
  }
}
