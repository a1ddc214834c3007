// The front desk's state: the day that's saved in this browser, and the time. Every change is made
// here, and announced from here.
import json { Json }
import locale
import storage
import time { Date }
import extra/undo { History }
import ../rules/board { Step }
import ../rules/day { Day, Entry, recent_deed }
import ../rules/events { Event }
import ../rules/keeping { keeping_on }
import ../rules/pay { Total, totals, work_between }
import ../rules/practice { practice_day }
import ../rules/therapists { Therapist }
import ../rules/treatments { Minute }
import ../words/labels { label }
import ../words/outlook { consequence }
import ../words/phrases { Phrase, say }
import ../words/sentences { event_text, state_text }
import ../words/times { bounds_of, clock, minute_of }
import ./announcer { announce }
import ./focus
import ./news { Elapsed }
import ./saving { board_key, has_unread_board, prepare_area }
import ./ticks { ticks_key }
import ./wall_clock { WallClock }

// More entries than this from another tab are left to the diary.
const most_read_at_once = 8

// Only a practice day's clock can be put forward. `revision` counts the saves.
pub data Saved is Json {
  day: Day,
  is_practice: Bool = false,
  minutes_ahead: u32 = 0,
  revision: Int = 0,
}

fn practice_from(minute: Minute) -> Saved { Saved { day: practice_day(minute), is_practice: true } }

fn Saved.has_nothing_to_lose(self) -> Bool {
  @is_practice or (@day.board.line.is_empty() and @day.board.work.is_empty())
}

var first_minute = ticks.since_save.practice_from else minute_of(WallClock.now())
var first_visit = practice_from(@first_minute)
var area = prepare_area()
live store = storage.slot(board_key, @first_visit, area: @area, on.outside_change: hear_other_tab())

// A hidden tab's timers are slowed, so it also looks at the clock when another tab notes a tick.
live _other_clocks = storage.watch(ticks_key, on.outside_change: catch_up())

pub var now: Minute = minute_of(WallClock.now())
live present_day = ticks.since_save.play(@store.value.day, @store.value.revision)
pub live board = @present_day.board
pub live diary = @present_day.diary
pub live next_in_turn = @board.next_in_turn(@now)?.id
pub live keeping = keeping_on(@board, @now)
pub live is_practice = @store.value.is_practice
pub live can_practice = @store.value.has_nothing_to_lose()

// The practice day that stands in for an unreadable board may be saved, and can then be read.
var was_unreadable = has_unread_board(@area)
pub live is_unreadable = @was_unreadable and @is_practice

// The therapists by name, for lists that shouldn't change with every turn.
pub live team = by_name(@board.line)

var history = History<Day>.new(max_steps: 20)

fn by_name(take therapists: List<Therapist>) -> List<Therapist> {
  locale.sort_by(edit therapists, it => it.name)
  therapists
}

pub fn name_of(id: Int?) -> Text { @board.therapist(id else return "")?.name else "" }

pub fn totals_on(day: Date) -> List<Total> {
  (from, to) = bounds_of(day)
  totals(@team.map(it => it.person()), work_between(@board.work, from, to))
}

// This is only for what a person does. What time has done since the last save goes along with it.
fn save<R: Owned, E>(make_change: pure fn(edit Saved) -> R fails E) -> R fails E {
  unsaved = copy ticks.since_save
  @store.change(saved => {
    revision = saved.revision
    saved.day = unsaved.play(saved.day, revision)
    outcome = make_change(edit saved)
    saved.revision = revision + 1
    outcome
  })
}

// Fails with a Refusal, which is the caller's to explain.
pub fn perform(step: Step) {
  claim if succeeds { announce called }

  catch_up()
  minute = @now
  (before, event) = save(saved => (copy saved.day, saved.day.apply(step, minute)))
  @history.record(before)
  var lead: List<Text> = [event_text(event, minute)]
  if consequence(event, @board, minute) is some(text) { lead.push(text) }
  news.report(lead, Elapsed { since: minute })
  if event.card_to_focus() is some(id) { focus.go_to_card(id) }
}

pub fn undo() {
  claim announce called

  var day = newest_day()
  if not @history.can_undo() { return announce(say(:nothing_to_undo), is_refusal: true) }
  deed = recent_deed(day.diary, @now) else return announce(say(:too_late_to_undo), is_refusal: true)
  @history.undo(edit day)
  elapsed = put_back(day, deed)

  // The deed's own words give what was taken back, and not what stands.
  changed = news.moved_untold([]) + news.resized_untold()
  tell(:undone(event_text(deed.event, deed.at)), changed, elapsed)
  follow(deed.event)
}

pub fn redo() {
  claim announce called

  var day = newest_day()
  if not @history.redo(edit day) { return announce(say(:nothing_to_redo), is_refusal: true) }
  deed = recent_deed(day.diary, @now) else {
    // A History can't be looked into without taking the step, so that's taken back.
    @history.undo(edit day)
    return announce(say(:too_late_to_redo), is_refusal: true)
  }

  elapsed = put_back(day, deed)
  moved_on = news.moved_untold([deed.event] + elapsed.events)
  tell(:redone(event_text(deed.event, deed.at)), moved_on, elapsed)
  follow(deed.event)
}

// A tab that was asleep may not have heard of another's changes, which Undo would then erase.
fn newest_day() -> Day {
  known = copy @store.value.day
  @store.read_again()
  if @store.value.day != known { @history.clear() }
  @present_day
}

fn put_back(take day: Day, deed: Entry) -> Elapsed {
  proved require @now - deed.at <= 5

  // The day catches up before it's saved, so that no other tab sees it behind the clock.
  events = news.replay(edit day)
  save(saved => saved.day = day)
  Elapsed { since: @now, events }
}

// Says what was undone or redone, and then how each of these cards now stands.
fn tell(deed: Phrase, cards: [Therapist], elapsed: Elapsed) {
  news.report([say(deed)] + cards.map(it => say(:now(state_text(it)))), elapsed)
}

fn follow(event: Event) {
  if event.card_to_focus() is some(id) { focus.go_to_card(id) } else { focus.hold() }
}

pub fn start_practice() {
  start_over(practice_from(minute_of(WallClock.now())), say(:practice_begun))
}

pub fn end_practice() { start_over(Saved { day: Day() }, say(:practice_ended)) }

data InRealUse {}

// This checks the newest value, since another tab may have begun a real board.
fn start_over(fresh: Saved, greeting: Str) {
  save(saved => {
    if not saved.has_nothing_to_lose() { fail InRealUse {} }
    saved = fresh
  }) catch _ {
    return announce(say(:board_is_real), is_refusal: true)
  }

  @history.clear()
  news.report([greeting], advance_silently())
}

pub fn skip_ahead(minutes: u32) {
  save(saved => if saved.is_practice { saved.minutes_ahead += minutes })
  elapsed = advance_silently()
  news.report([say(:time_is(clock(@now)))], elapsed)
}

task warn_of_unreadable {
  run while @store.is_unreadable or @is_unreadable

  @was_unreadable = true
  announce(label(:unreadable), is_refusal: true)
}

task keep_time {
  @now = present_minute()
  news.begin()
  catch_up()

  // A timer stands still while the device sleeps, so one that was set for the next minute would
  // leave the board behind for up to a minute after it wakes.
  loop {
    await sleep(1s - Duration.from_ms(WallClock.now().ms() % 1000))
    if present_minute() != @now { catch_up() }
  }
}

fn present_minute() -> Minute { minute_of(WallClock.now()) + @store.value.minutes_ahead }

// Takes in another tab's save and the passing of time, and announces any news. Call this before
// going by `board` or `now` in a handler, since the tab may have been asleep.
pub fn catch_up() {
  // This runs in tabs that nobody touches, where saving the board could erase another's change.
  claim never uses Storage.set except [ticks.add]

  @store.read_again()
  elapsed = advance_silently()
  if news.has_any(elapsed) { news.report([], elapsed) }
}

// Moves `now` to the present minute, ending the rests and dropping the bookings whose time is over.
// It announces nothing, so the caller has to report what it returns.
fn advance_silently() -> Elapsed {
  since = copy @now
  @now = present_minute()

  // Most minutes change nothing, and then there's nothing to note.
  var trial = @board.without_work()
  if trial.tick(@now).is_empty() { return Elapsed { since } }
  last_entry = news.last_entry()
  ticks.add(@store.value.revision, @now, if @store.found is none { @first_minute } else { none })
  focus.hold()
  Elapsed { since, events: news.untold_after(last_entry).map(entry => entry.event) }
}

fn hear_other_tab() {
  claim announce called
  claim never uses Storage.set except [ticks.add]

  @history.clear()
  var unheard = news.untold_entries()
  if unheard.size > most_read_at_once { unheard.clear() }
  var lead = unheard.map(entry => event_text(entry.event, entry.at))
  if lead.is_empty() { lead.push(say(:changed_elsewhere)) }
  elapsed = advance_silently()

  // Undo moves a card without leaving an entry, so this goes by the cards themselves too.
  lead += news.moved_untold(unheard.map(entry => entry.event) + elapsed.events).map(state_text)
  news.report(lead, elapsed)
  focus.hold()
}
