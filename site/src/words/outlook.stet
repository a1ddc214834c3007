// Puts what's expected to happen into words.
import ../rules/board { Board }
import ../rules/forecast { Preview, Start }
import ../rules/treatments { Minute }
import ./phrases { say }
import ./sentences { capitalized, client_name, with_turn_note }
import ./times { clock }

pub fn start_text(expected: Start?, now: Minute) -> Text {
  start = expected else return say(:no_estimate)
  if start.at <= now { return say(:can_start_now(start.taker.name)) }
  say(:expected_wait(start.at - now, start.taker.name, clock(start.at)))
}

pub fn preview_text(preview: Preview, now: Minute) -> Text {
  start = start_text(preview.start, now)
  if preview.event is :turn_taken(turn) { with_turn_note(start, turn) } else { start }
}

// Says so if a waiting client could start now.
pub fn ready_text(board: Board, now: Minute) -> Text? {
  found = try board.next_match(now)
  capitalized(say(:ready(client_name(board.waiting[found.position]), board.line[found.place].name)))
}
