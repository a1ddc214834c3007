// Answers to the questions that anyone at the desk can ask.
import locale
import ../rules/board { Board }
import ../rules/day { Entry, last_skip_of, last_turns }
import ../rules/events { Event }
import ../rules/forecast { usual_waits }
import ../rules/keeping { Keeping, keeping_on }
import ../rules/pay { Total }
import ../rules/therapists { Person, Therapist }
import ../rules/treatments { Minute, usual_order }
import ../rules/turns { Turn }
import ./phrases { say }
import ./sentences { capitalized, client_name, order_text, skip_text, treatment_name, with_request }
import ./times { when }

pub fn whose_turn(board: Board, now: Minute) -> Text {
  if board.line.is_empty() { return say(:no_team) }
  next = if board.next_in_turn(now) is some(first) {
    say(:next_turn(first.name))
  } else if board.line.any(it => it.state == :available) {
    say(:none_can_take)
  } else {
    say(:none_available)
  }

  keeping = keeping_on(board, now)
  names = board.line.map(it => name_in_line(board, it, keeping, now))
  "{next} {say(:the_line(names.join("; ")))}"
}

fn name_in_line(board: Board, therapist: Therapist, keeping: Keeping?, now: Minute) -> Text {
  match therapist.state {
    :available if board.booking_that_holds(therapist, now) is some(booking) => {
      say(:name_booked(therapist.name, when(booking.slot.start, now)))
    }
    :available if keeping is some(kept) and board.is_called_kept(therapist, keeping, now) => {
      say(:name_kept(therapist.name, when(kept.at, now)))
    }
    :available => therapist.name
    :with_client(_) => say(:name_with_client(therapist.name))
    :resting(_) => say(:name_resting(therapist.name))
    :away => say(:name_away(therapist.name))
  }
}

// In a party, each reason follows the client whom it's about.
pub fn why_last_turn(diary: [Entry], now: Minute) -> Text {
  turns = last_turns(diary)
  if turns.is_empty() { return say(:no_turns_yet) }
  var parts = List<Text>()
  for turn in turns {
    parts.push(with_request(turn_recap(turn, now), turn))
    parts += turn.passed_over().map(skip_text)
  }

  if turns.any(turn => not turn.passed_over().is_empty()) {
    parts.push(say(:each_kept_place))
  } else if not turns.all(turn => turn.is_request()) {
    parts.push(say(:nobody_skipped))
  }

  parts.join(" ")
}

pub fn why_skipped(diary: [Entry], person: Person, now: Minute) -> Text {
  (turn, skip) = last_skip_of(diary, person.id) else return say(:never_skipped(person.name))
  "{turn_recap(turn, now)} {skip_text(skip)} {say(:kept_place(person.name))}"
}

fn turn_recap(turn: Turn, now: Minute) -> Text {
  say(
    :took(
      when(turn.slot.start, now),
      turn.taker.name,
      client_name(turn.client),
      order_text(turn.slot.order),
    )
  )
}

// For the diary, which has already said who started. There's one for each client for whom someone
// was passed over.
pub fn reasons(event: Event) -> List<Text> {
  event.turns().filter(turn => not turn.passed_over().is_empty()).map(turn => {
    text = (turn.passed_over().map(skip_text) + [say(:each_kept_place)]).join(" ")
    if event is :party_started(_) {
      "{capitalized(client_name(turn.client))}: {text}"
    } else {
      text
    }
  })
}

pub fn expected_waits(board: Board, now: Minute) -> Text {
  var at_once = List<Text>(), later = List<Text>()
  for (treatment, expected) in usual_waits(board, now) {
    name = treatment_name(treatment)
    match expected {
      some(start) if start.at <= now => at_once.push(name)
      some(start) => later.push(capitalized(say(:wait_for(name, start.at - now))))
      none => later.push(capitalized(say(:nobody_for(name))))
    }
  }

  if at_once.is_empty() and later.is_empty() { return say(:no_team) }
  var parts: List<Text> = [say(:waits_heading(board.waiting.size, usual_order.minutes))]
  if not at_once.is_empty() { parts.push(say(:no_wait_for(locale.list(at_once)))) }
  (parts + later).join(" ")
}

pub fn paid_today(totals: [Total]) -> Text {
  sum = totals.sum(it => it.paid_minutes)
  if sum == 0 { return say(:nothing_paid) }
  each = totals.sorted_by(it => -it.paid_minutes).map(it => "{it.person.name} {it.paid_minutes}")
  say(:paid_today(each.join("; "), sum))
}
