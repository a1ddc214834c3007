// The board together with its diary, which is the record of how it came to be as it is.
import json { Json }
import ./board { Board, Step }
import ./events { Event }
import ./treatments { Minute }
import ./turns { Skip, Turn }

// A busy day for a dozen therapists is about 400 entries.
const max_entries = 1000

// Undo is for slips, and not for work that was really done.
pub const minutes_to_undo = 5

pub data Entry is Json { key number: Int, at: Minute, event: Event }

pub type Day { pub readonly board: Board = Board(), pub readonly diary: List<Entry> = [] }

pub Day is Json

pub fn Day.new() -> Day { Day {} }

pub fn Day.apply(edit self, step: Step, now: Minute) -> Event {
  // The board changes just as Board.apply has it, and the diary gains that one entry.
  claim if applied(old @board, step, now) returns (board, event) {
    succeeds and @board == board and result == event
  } else {
    fails
  }

  claim if succeeds {
    has_added(old @diary, @diary, [result], now)
  } else {
    identical(self, old self)
  }

  event = @board.apply(step, now)
  @write(event, now)
  event
}

pub fn Day.tick(edit self, now: Minute) -> List<Event> {
  claim (@board, result) == ticked(old @board, now)
  claim has_added(old @diary, @diary, result, now)

  events = @board.tick(now)
  for event in events { @write(event, now) }
  events
}

// A claim can't make a call that edits, so these make it on a copy.
fn applied(take board: Board, step: Step, now: Minute) -> (Board, Event) {
  event = board.apply(step, now)
  (board, event)
}

fn ticked(take board: Board, now: Minute) -> (Board, List<Event>) {
  events = board.tick(now)
  (board, events)
}

spec fn has_added(before: [Entry], after: [Entry], events: [Event], now: Minute) -> Bool {
  dropped = before.size + events.size - after.size
  after.size == max(before.size, min(before.size + events.size, 1000))
    and every at, entry in after {
      if at + dropped < before.size {
        entry == before[at + dropped]
      } else {
        entry.event == events[at + dropped - before.size] and entry.at == now
      }
    }
}

fn Day.write(edit self, event: Event, now: Minute) {
  number = (@diary.last()?.number else 0) + 1
  if @diary.size >= max_entries { _ = @diary.remove(0) }
  @diary.push(Entry { number, at: now, event })
}

// The latest walk-in's turn, or one for each member if it was a party.
pub fn last_turns(diary: [Entry]) -> List<Turn> {
  claim if result.is_empty() {
    every entry in diary { entry.event.turns().is_empty() }
  } else {
    any at, entry in diary {
      entry.event.turns() == result
        and every later in at + 1..diary.size { diary[later].event.turns().is_empty() }
    }
  }

  for _, entry in reverse diary {
    turns = entry.event.turns()
    if not turns.is_empty() { return turns }
  }

  []
}

// The latest turn in which this therapist was passed over.
pub fn last_skip_of(diary: [Entry], id: Int) -> (Turn, Skip)? {
  claim if result is some((turn, skip)) {
    skip.person.id == id and turn.skips.has(skip) and any at, entry in diary {
      entry.event.turns().has(turn) and is_never_skipped(diary[at + 1..], id)
    }
  } else {
    is_never_skipped(diary, id)
  }

  // Nobody is told that they missed a client who was never theirs to have.
  claim if result is some((turn, _)) { turn.client.asked_for is none }

  for _, entry in reverse diary {
    for turn in entry.event.turns() {
      if turn.passed_over().first_where(it => it.person.id == id) is some(skip) {
        return (turn, skip)
      }
    }
  }

  none
}

spec fn is_never_skipped(diary: [Entry], id: Int) -> Bool {
  every entry in diary {
    every turn in entry.event.turns() {
      turn.client.asked_for is not none or every skip in turn.skips { skip.person.id != id }
    }
  }
}

// The latest entry that came from a person, and not from the clock, unless it's too late to undo or
// redo it.
pub fn recent_deed(diary: [Entry], now: Minute) -> Entry? {
  spec latest = diary.last_where(it => it.event is not (:rest_ended(_) | :booking_missed(_, _)))
  claim if latest is some(deed) and now - deed.at <= 5 { result == deed } else { result is none }

  deed = try diary.last_where(entry => not entry.event.is_from_clock())
  if now > deed.at + minutes_to_undo { return none }
  deed
}
