// The front desk's state: the day that's saved in this browser, and the time. Every change is made
// here, and announced from here.
import json { Json }
import locale
import storage
import time { Date }
import extra/undo { History }
import ../rules/board { Step }
import ../rules/day { Day, Entry, recent_deed }
import ../rules/events { Event }
import ../rules/keeping { keeping_on }
import ../rules/old_news { OldNews }
import ../rules/pay { Total, totals, work_between }
import ../rules/practice { practice_day }
import ../rules/therapists { Therapist }
import ../rules/treatments { Minute }
import ../words/labels { label }
import ../words/outlook { consequence, ready_text }
import ../words/phrases { say }
import ../words/sentences { event_text, reminders, state_text }
import ../words/times { bounds_of, clock, minute_of }
import ./announcer { announce }
import ./focus
import ./lanes { Lane, lane_after, lane_of }
import ./saving { board_key, has_unread_board, prepare_area }
import ./ticks { ticks_key }
import ./wall_clock { WallClock }

// More entries than this from another tab are left to the diary.
const most_read_at_once = 8

// Only a practice day's clock can be put forward. `revision` counts the saves.
pub data Saved is Json {
  day: Day,
  is_practice: Bool = false,
  minutes_ahead: u32 = 0,
  revision: Int = 0,
}

fn practice_from(minute: Minute) -> Saved { Saved { day: practice_day(minute), is_practice: true } }

fn Saved.has_nothing_to_lose(self) -> Bool {
  @is_practice or (@day.board.line.is_empty() and @day.board.work.is_empty())
}

var first_minute = ticks.made.practice_from else minute_of(WallClock.now())
var first_visit = practice_from(@first_minute)
var area = prepare_area()
live store = storage.slot(board_key, @first_visit, area: @area, on.outside_change: hear_other_tab())

// A hidden tab's timers are slowed, so it also looks at the clock when another tab notes a tick.
live _other_clocks = storage.watch(ticks_key, on.outside_change: keep_up())

pub var now: Minute = minute_of(WallClock.now())
live present_day = ticks.made.play(@store.value.day, @store.value.revision)
pub live board = @present_day.board
pub live diary = @present_day.diary
pub live next_in_turn = @board.next_in_turn(@now)?.id
pub live keeping = keeping_on(@board, @now)
pub live is_practice = @store.value.is_practice
pub live can_practice = @store.value.has_nothing_to_lose()

// The practice day that stands in for an unreadable board may be saved, and can then be read.
var was_unreadable = has_unread_board(@area)
pub live is_unreadable = @was_unreadable and @is_practice

// The therapists by name, for lists that shouldn't change with every turn.
pub live team = by_name(@board.line)

// How far the diary had got, and where each card was, when this tab last gave the news.
data Heard { entry: Int = 0, lanes: Map<Int, Lane> = Map() }

var heard = Heard {}
var old_news = OldNews()

// For each card that shows that time is up, the end that this tab has said it of.
var told_overdue = Map<Int, Int>()
var history = History<Day>.new(max_steps: 20)

// However the diary was changed or a card was moved, something has been announced since.
tested claim @heard == all_heard()
tested claim @told_overdue == all_overdue()

fn by_name(take therapists: List<Therapist>) -> List<Therapist> {
  locale.sort_by(edit therapists, it => it.name)
  therapists
}

pub fn name_of(id: Int?) -> Text { @board.therapist(id else return "")?.name else "" }

pub fn totals_on(day: Date) -> List<Total> {
  (from, to) = bounds_of(day)
  totals(@team.map(it => it.person()), work_between(@board.work, from, to))
}

// This is only for what a person does. What time has done since the last save goes along with it.
fn save<R: Owned, E>(make_change: pure fn(edit Saved) -> R fails E) -> R fails E {
  made = copy ticks.made
  @store.change(saved => {
    revision = saved.revision
    saved.day = made.play(saved.day, revision)
    outcome = make_change(edit saved)
    saved.revision = revision + 1
    outcome
  })
}

// Fails with a Refusal, which is the caller's to explain.
pub fn perform(step: Step) {
  claim if succeeds { announce called }

  keep_up()
  minute = @now
  (before, event) = save(saved => (copy saved.day, saved.day.apply(step, minute)))
  @history.record(before)
  var news: List<Text> = [event_text(event, minute)]
  if consequence(event, @board, minute) is some(text) { news.push(text) }
  report(news)
  if event.card_to_focus() is some(id) { focus.go_to_card(id) }
}

pub fn undo() {
  claim announce called

  var day = newest_day()
  if not @history.can_undo() { return announce(say(:nothing_to_undo), is_refusal: true) }
  deed = recent_deed(day.diary, @now) else return announce(say(:too_late_to_undo), is_refusal: true)
  @history.undo(edit day)
  restore(day, deed, is_undo: true)
}

pub fn redo() {
  claim announce called

  var day = newest_day()
  if not @history.redo(edit day) { return announce(say(:nothing_to_redo), is_refusal: true) }
  deed = recent_deed(day.diary, @now) else {
    // A History can't be looked into without taking the step, so that's taken back.
    @history.undo(edit day)
    return announce(say(:too_late_to_redo), is_refusal: true)
  }

  restore(day, deed, is_undo: false)
}

// A tab that was asleep may not have heard of another's changes, which Undo would then erase.
fn newest_day() -> Day {
  known = copy @store.value.day
  @store.read_again()
  if @store.value.day != known { @history.clear() }
  @present_day
}

fn restore(take day: Day, deed: Entry, is_undo: Bool) {
  proved require @now - deed.at <= 5

  // The day catches up before it's saved, so that no other tab sees it behind the clock.
  events = @old_news.replay(edit day, @now)
  save(saved => saved.day = day)
  text = event_text(deed.event, deed.at)
  var news: List<Text> = [say(if is_undo { :undone(text) } else { :redone(text) })]
  for therapist in moved_untold(if is_undo { [] } else { [deed.event] + events }) {
    news.push(say(:now(state_text(therapist))))
  }

  // The entry gives the end that has just been taken back, and not the one that stands.
  if is_undo
      and deed.event is :minutes_added(person, _)
      and @board.therapist(person.id) is some(it) {
    news.push(say(:now(state_text(it))))
  }

  report(news + events.map(event => event_text(event, @now)))
  if deed.event.card_to_focus() is some(id) { focus.go_to_card(id) } else { focus.hold() }
}

pub fn start_practice() {
  start_over(practice_from(minute_of(WallClock.now())), say(:practice_begun))
}

pub fn end_practice() { start_over(Saved { day: Day() }, say(:practice_ended)) }

data InRealUse {}

// This checks the newest value, since another tab may have begun a real board.
fn start_over(fresh: Saved, news: Str) {
  save(saved => {
    if not saved.has_nothing_to_lose() { fail InRealUse {} }
    saved = fresh
  }) catch _ {
    return announce(say(:board_is_real), is_refusal: true)
  }

  @history.clear()
  report([news] + catch_up())
}

pub fn skip_ahead(minutes: u32) {
  save(saved => if saved.is_practice { saved.minutes_ahead += minutes })
  news = catch_up()
  report([say(:time_is(clock(@now)))] + news)
}

task warn_of_unreadable {
  run while @store.is_unreadable or @is_unreadable

  @was_unreadable = true
  announce(label(:unreadable), is_refusal: true)
}

task keep_time {
  @now = present_minute()
  note_all_heard()
  keep_up()

  // A timer stands still while the device sleeps, so one that was set for the next minute would
  // leave the board behind for up to a minute after it wakes.
  loop {
    await sleep(1s - Duration.from_ms(WallClock.now().ms() % 1000))
    if present_minute() != @now { keep_up() }
  }
}

fn present_minute() -> Minute { minute_of(WallClock.now()) + @store.value.minutes_ahead }

// Call this before going by `board` or `now` in a handler, since the tab may have been asleep.
pub fn keep_up() {
  // This runs in tabs that nobody touches, where saving the board could erase another's change.
  claim never uses Storage.set except [ticks.add]

  @store.read_again()
  before = @now
  news = catch_up()
  if not news.is_empty() or has_become_ready(before) { report(news) }
}

// As a treatment runs over, someone may stop being kept for a party, with no event to say so.
fn has_become_ready(before: Minute) -> Bool {
  before < @now and @board.next_match(@now) is not none and @board.next_match(before) is none
}

// Brings the board up to the present minute, and returns whatever that brings.
fn catch_up() -> List<Text> {
  before = @now
  pass_time().map(event => event_text(event, @now)) + fallen_due(before)
}

// Another tab's change may have come just before news that this one has told, and taken it back.
fn pass_time() -> List<Event> {
  @now = present_minute()

  // Most minutes change nothing, and then there's nothing to note.
  var trial = @board.without_work()
  if trial.tick(@now).is_empty() { return [] }
  last = @diary.last()?.number else 0
  ticks.add(@store.value.revision, @now, if @store.found is none { @first_minute } else { none })
  focus.hold()
  news_after(last).map(entry => entry.event)
}

fn news_after(number: Int) -> List<Entry> {
  @diary.filter(it => it.number > number and not @old_news.has(it.event, it.at))
}

// The caller has to announce these, since they're given only once.
fn fallen_due(before: Minute) -> List<Text> {
  due = reminders(@board, @told_overdue, before, @now)
  @told_overdue = all_overdue()
  due
}

fn all_overdue() -> Map<Int, Int> {
  Map.of(@board.line.filter_map(it => (it.id, try it.overdue_since(@now))), it => it)
}

fn hear_other_tab() {
  claim announce called
  claim never uses Storage.set except [ticks.add]

  @history.clear()
  var unheard = news_after(@heard.entry)
  if unheard.size > most_read_at_once { unheard.clear() }
  var news = unheard.map(entry => event_text(entry.event, entry.at))
  if news.is_empty() { news.push(say(:changed_elsewhere)) }
  before = @now
  events = pass_time()

  // Undo moves a card without leaving an entry, so this goes by the cards themselves too.
  news += moved_untold(unheard.map(entry => entry.event) + events).map(state_text)
  report(news + events.map(event => event_text(event, @now)) + fallen_due(before))
  focus.hold()
}

// Those whose cards aren't where a listener would take them to be, after hearing these events.
fn moved_untold(events: [Event]) -> List<Therapist> {
  @board.line.filter(therapist => {
    last_move: read Event? = events.last_where(event => event.moved_cards().has(therapist.id))
    told = if last_move is some(event) { lane_after(event) } else { @heard.lanes.get(therapist.id) }
    told is some(lane) and lane != lane_of(therapist.state)
  })
}

fn report(take news: List<Text>) {
  note_all_heard()

  // A change can move a treatment's end, or bring one back, with no minute passing.
  news += fallen_due(@now)
  if ready_text(@board, @now) is some(text) { news.push(text) }
  announce(news.join(" "))
}

fn note_all_heard() {
  @heard = all_heard()
  @old_news.note(@diary, @now)
}

fn all_heard() -> Heard {
  Heard {
    entry: @diary.last()?.number else 0,
    lanes: Map.of(@board.line, it => (it.id, lane_of(it.state))),
  }
}
