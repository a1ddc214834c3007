// Puts what's expected to happen into words.
import ../rules/board { Board }
import ../rules/events { Event }
import ../rules/forecast { Preview, Start, expected_starts }
import ../rules/therapists { Therapist }
import ../rules/treatments { Minute }
import ./phrases { say }
import ./sentences { capitalized, client_name, with_turn_note }
import ./times { clock }

pub fn start_text(expected: Start?, now: Minute) -> Text {
  start = expected else return say(:no_estimate)
  if start.at <= now { return say(:can_start_now(start.taker.name)) }
  say(:expected_wait(start.at - now, start.taker.name, clock(start.at)))
}

pub fn preview_text(preview: Preview, now: Minute) -> Text {
  start = start_text(preview.start, now)
  if preview.event is :turn_taken(turn) { with_turn_note(start, turn) } else { start }
}

// What follows from an event that has just happened, if that's worth hearing.
pub fn consequence(event: Event, board: Board, now: Minute) -> Text? {
  match event {
    :client_queued(client) => start_text(expected_starts(board, now).get(client.ticket), now)
    :booking_begun(person, _, _) => delay_text(try board.therapist(person.id), now)
    :finished(work, _) => delay_text(try board.therapist(work.person.id), now)
    else => none
  }
}

// A late client or a long treatment holds up the next booking, since the rest isn't given up.
fn delay_text(therapist: Therapist, now: Minute) -> Text? {
  next = try therapist.next_booking()
  if therapist.rested_by(now) <= next.slot.start { return none }
  say(:delayed(next.client, clock(next.slot.start), clock(therapist.rested_by(now))))
}

// Says so if a waiting client could start now.
pub fn ready_text(board: Board, now: Minute) -> Text? {
  found = try board.next_match(now)
  capitalized(say(:ready(client_name(board.waiting[found.position]), board.line[found.place].name)))
}
