// Undo and Redo put back a day from some minutes ago, in which rests end and bookings lapse all
// over again. This remembers which of those have been told already.
import ./day { Day, Entry, minutes_to_undo }
import ./events { Event }
import ./treatments { Minute }

pub type OldNews { entries: List<Entry> = [] }

pub fn OldNews.new() -> OldNews { OldNews {} }

// An entry is remembered even if it leaves the diary, since the next Undo may bring it back.
pub fn OldNews.note(edit self, diary: [Entry], now: Minute) {
  for entry in diary {
    if is_in_reach(entry, now) and not @entries.has(entry) { @entries.push(entry) }
  }

  @entries.retain(entry => is_in_reach(entry, now))
}

fn is_in_reach(entry: Entry, now: Minute) -> Bool {
  now - minutes_to_undo <= entry.at <= now and entry.event.is_from_clock()
}

// What was told before `at` was about an earlier rest.
pub fn OldNews.has(self, event: Event, at: Minute) -> Bool {
  @entries.any(told => at <= told.at and is_same_news(told.event, event))
}

// This goes by ids, since the change that's undone may be to a name.
fn is_same_news(one: Event, other: Event) -> Bool {
  match (one, other) {
    (:rest_ended(a), :rest_ended(b)) => a.id == b.id
    (:booking_missed(_, a), :booking_missed(_, b)) => a.id == b.id
    else => false
  }
}

// Brings a day that's being put back up to `now`, and returns only what's new. It stops at each
// minute that had news, so that the diary keeps its times.
pub fn OldNews.replay(self, edit day: Day, now: Minute) -> List<Event> {
  var news = List<Event>()
  for minute in @entries.map(it => it.at).filter(at => at < now).sorted() + [now] {
    news.append(day.tick(minute).filter(event => not @has(event, minute)))
  }

  news
}
