// Puts what's expected to happen into words.
import ../rules/board { Board }
import ../rules/events { Event }
import ../rules/forecast { Preview, Start, expected_starts }
import ../rules/therapists { Therapist }
import ../rules/treatments { Minute }
import ./phrases { say }
import ./sentences { capitalized, client_name, with_turn_note }
import ./times { clock }

pub fn start_text(expected: Start?, now: Minute) -> Text {
  start = expected else return say(:no_estimate)
  if start.at <= now { return say(:can_start_now(start.taker.name)) }
  say(:expected_wait(start.at - now, start.taker.name, clock(start.at)))
}

// For a client who has to join the queue, even if there's a therapist free for them.
fn queued_text(expected: Start?, now: Minute) -> Text {
  if expected is some(start) and start.at <= now {
    return say(:after_those_ahead(start.taker.name))
  }

  start_text(expected, now)
}

pub fn preview_text(preview: Preview, now: Minute) -> Text {
  :turn_taken(turn) = preview.event else return queued_text(preview.start, now)
  with_turn_note(start_text(preview.start, now), turn)
}

// What follows from an event that has just happened, if that's worth hearing.
pub fn consequence(event: Event, board: Board, now: Minute) -> Text? {
  match event {
    :client_queued(client) => queued_text(expected_starts(board, now).get(client.ticket), now)
    :booking_begun(person, _, _) => delay_text(try board.therapist(person.id), now)
    :finished(work, _) => delay_text(try board.therapist(work.person.id), now)
    else => none
  }
}

// A late client or a long treatment holds up the next booking, since the rest isn't given up.
fn delay_text(therapist: Therapist, now: Minute) -> Text? {
  next = try therapist.next_booking()
  if therapist.rested_by(now) <= next.slot.start { return none }
  say(:delayed(next.client, clock(next.slot.start), clock(therapist.rested_by(now))))
}

// Says so if a waiting client could start now.
pub fn ready_text(board: Board, now: Minute) -> Text? {
  found = try board.next_match(now)
  capitalized(say(:ready(client_name(board.waiting[found.position]), board.line[found.place].name)))
}
