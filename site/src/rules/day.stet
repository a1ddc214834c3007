// The board together with its diary, which is the record of how it came to be as it is.
import json { Json }
import ./board { Board, Step }
import ./events { Event }
import ./treatments { Minute }
import ./turns { Skip, Turn }

// A busy day for a dozen therapists is about 400 entries.
const max_entries = 1000

pub data Entry is Json { key number: Int, at: Minute, event: Event }

pub type Day { pub readonly board: Board = Board(), pub readonly diary: List<Entry> = [] }

pub Day is Json

pub fn Day.new() -> Day { Day {} }

pub fn Day.apply(edit self, step: Step, now: Minute) -> Event {
  event = @board.apply(step, now)
  @write(event, now)
  event
}

pub fn Day.tick(edit self, now: Minute) -> List<Event> {
  events = @board.tick(now)
  for event in events { @write(event, now) }
  events
}

fn Day.write(edit self, event: Event, now: Minute) {
  number = (@diary.last()?.number else 0) + 1
  if @diary.size >= max_entries { _ = @diary.remove(0) }
  @diary.push(Entry { number, at: now, event })
}

pub fn last_turn(diary: [Entry]) -> Turn? {
  for _, entry in reverse diary {
    if entry.event is :turn_taken(turn) { return turn }
  }

  none
}

// The latest turn in which this therapist was passed over.
pub fn last_skip_of(diary: [Entry], id: Int) -> (Turn, Skip)? {
  for _, entry in reverse diary {
    :turn_taken(turn) = entry.event else continue
    if turn.skips.first_where(skip => skip.person.id == id) is some(skip) { return (turn, skip) }
  }

  none
}

// The latest entry that came from a person, and not from the clock.
pub fn last_deed(diary: [Entry]) -> read Entry? {
  diary.last_where(entry => entry.event is not (:rest_ended(_) | :booking_missed(_, _)))
}
