// Announces each change to the board, and remembers what this tab has said, so that no news is left
// out and none is repeated.
import ../rules/day { Day, Entry }
import ../rules/events { Event }
import ../rules/old_news { OldNews }
import ../rules/therapists { State, Therapist }
import ../rules/treatments { Minute }
import ../words/outlook { ready_text }
import ../words/sentences { event_text, reminders }
import ./announcer { announce }
import ./desk
import ./lanes { lane_after, lane_of }

// What time alone has brought since the minute at which this tab last looked at the clock.
pub data Elapsed { since: Minute, events: List<Event> = [] }

// What a listener knows of the board. The maps go by a therapist's id.
data Told {
  last_entry: Int = 0,
  cards: Map<Int, State> = Map(),
  // The end of each treatment whose time is up.
  overdue: Map<Int, Int> = Map(),
  old_news: OldNews = OldNews(),
}

var told = Told {}

// However the diary or a card was changed, something has been announced since.
tested claim @told.last_entry == last_entry() and @told.cards == cards()
tested claim told_overdue_at(desk.now) == overdue()

// `lead` is followed by what time has brought, what has fallen due, and who could now start.
pub fn report(lead: [Text], elapsed: Elapsed) {
  var parts = lead.list() + elapsed.events.map(event => event_text(event, desk.now))
  parts += fallen_due(elapsed.since)
  if ready_text(desk.board, desk.now) is some(text) { parts.push(text) }
  @told = all_told()
  announce(parts.join(" "))
}

// A page that opens doesn't read out its cards or its diary, but it has yet to say whose time is
// up.
pub fn begin() { @told = Told { ..all_told(), overdue: Map() } }

fn all_told() -> Told {
  var old_news = @told.old_news
  old_news.note(desk.diary, desk.now)
  Told { last_entry: last_entry(), cards: cards(), overdue: overdue(), old_news }
}

pub fn last_entry() -> Int { desk.diary.last()?.number else 0 }

fn cards() -> Map<Int, State> { Map.of(desk.board.line, it => (it.id, it.state)) }

fn overdue() -> Map<Int, Int> {
  Map.of(desk.board.line.filter_map(it => (it.id, try it.overdue_since(desk.now))), it => it)
}

// If the clock has been put back to before an end, it's news again when that comes.
fn told_overdue_at(minute: Minute) -> Map<Int, Int> {
  @told.overdue.filter((_, end) => end <= minute)
}

// Whether a minute in which nobody did anything has something to report.
pub fn has_any(elapsed: Elapsed) -> Bool {
  not elapsed.events.is_empty()
    or not fallen_due(elapsed.since).is_empty()
    or has_become_ready(elapsed.since)
}

// Time can be up with no minute passing, since a change can move an end or bring one back.
fn fallen_due(since: Minute) -> List<Text> {
  reminders(desk.board, told_overdue_at(since), since, desk.now)
}

// As a treatment runs over, someone may stop being kept for a party, with no event to say so.
fn has_become_ready(since: Minute) -> Bool {
  since < desk.now
    and desk.board.next_match(desk.now) is not none
    and desk.board.next_match(since) is none
}

// The diary's entries since the last report.
pub fn untold_entries() -> List<Entry> { untold_after(@told.last_entry) }

// Another tab's change may have taken back a rest's end or a lapse that this one had told. When it
// comes again it has a new number, but isn't news.
pub fn untold_after(number: Int) -> List<Entry> {
  desk.diary.filter(it => it.number > number and not @told.old_news.has(it.event, it.at))
}

// Brings a day that's being put back up to the present, and returns what hasn't been told of that.
pub fn replay(edit day: Day) -> List<Event> { @told.old_news.replay(edit day, desk.now) }

// Those whose cards aren't where a listener would take them to be, after hearing these events.
pub fn moved_untold(events: [Event]) -> List<Therapist> {
  desk.board.line.filter(therapist => {
    last_move: read Event? = events.last_where(event => event.moved_cards().has(therapist.id))
    known = if last_move is some(event) {
      lane_after(event)
    } else {
      @told.cards.get(therapist.id).map(state => lane_of(state))
    }

    known is some(lane) and lane != lane_of(therapist.state)
  })
}

// Those who are still with a client, but not until the time that a listener would expect.
pub fn resized_untold() -> List<Therapist> {
  desk.board.line.filter(therapist => {
    therapist.state is :with_client(session)
      and @told.cards.get(therapist.id) is some(:with_client(known))
      and session.slot.end() != known.slot.end()
  })
}
