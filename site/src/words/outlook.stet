// Puts what's expected to happen into words.
import locale
import ../rules/board { Board }
import ../rules/events { Event }
import ../rules/forecast { Preview, Start, expected_starts, starts_of }
import ../rules/parties { party_of }
import ../rules/therapists { Therapist }
import ../rules/treatments { Minute }
import ./phrases { say }
import ./sentences { capitalized, client_names, with_party_note, with_turn_note }
import ./times { clock }

// `starts` has one for a client, or one for each member of a party, which are all in one minute.
pub fn start_text(starts: [Start], now: Minute) -> Text {
  start = starts.first() else return say(:no_estimate)
  if start.at <= now { return say(:can_start_now(taker_names(starts))) }
  say(:expected_wait(start.at - now, taker_names(starts), clock(start.at)))
}

fn taker_names(starts: [Start]) -> Text { locale.list(starts.map(start => start.taker.name)) }

// For those who have to join the queue, even if there are therapists free for them.
fn queued_text(starts: [Start], now: Minute) -> Text {
  if starts.first() is some(start) and start.at <= now {
    return say(:after_those_ahead(taker_names(starts)))
  }

  start_text(starts, now)
}

pub fn preview_text(preview: Preview, now: Minute) -> Text {
  match preview.event {
    :turn_taken(turn) => with_turn_note(start_text(preview.starts, now), turn)
    :party_started(shares) => with_party_note(start_text(preview.starts, now), shares)
    else => queued_text(preview.starts, now)
  }
}

// What follows from an event that has just happened, if that's worth hearing.
pub fn consequence(event: Event, board: Board, now: Minute) -> Text? {
  match event {
    :client_queued(client) => queued_text(starts_of([client], expected_starts(board, now)), now)
    :party_queued(party) => queued_text(starts_of(party, expected_starts(board, now)), now)
    :booking_begun(person, _, _) => delay_text(try board.therapist(person.id), now)
    :finished(work, _) => delay_text(try board.therapist(work.person.id), now)
    else => none
  }
}

// A late client or a long treatment holds up the next booking, since the rest isn't given up.
fn delay_text(therapist: Therapist, now: Minute) -> Text? {
  next = try therapist.next_booking()
  if therapist.rested_by(now) <= next.slot.start { return none }
  say(:delayed(next.client, clock(next.slot.start), clock(therapist.rested_by(now))))
}

// Says so if a waiting client or party could start now.
pub fn ready_text(board: Board, now: Minute) -> Text? {
  found = try board.next_match(now)
  clients = client_names(party_of(board.waiting, board.waiting[found.position]))
  capitalized(say(:ready(clients, locale.list(found.places.map(place => board.line[place].name)))))
}
