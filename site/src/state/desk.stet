// The front desk's state: the day that's saved in this browser, and the time. Every change is made
// here, and announced from here.
import json { Json }
import locale
import storage
import time { Date }
import extra/undo { History }
import ../rules/board { Step }
import ../rules/day { Day, Entry, last_deed }
import ../rules/pay { Total, totals, work_between }
import ../rules/practice { practice_day }
import ../rules/therapists { Therapist }
import ../rules/treatments { Minute }
import ../words/outlook { consequence, ready_text }
import ../words/phrases { say }
import ../words/sentences { event_text, reminders }
import ../words/times { bounds_of, minute_of }
import ./announcer { announce }
import ./focus

data Saved is Json { day: Day }

var first_visit = Saved { day: practice_day(minute_of(Clock.now())) }
live store = storage.slot("fair-turns", @first_visit, on.outside_change: hear_other_tab())

pub var now: Minute = minute_of(Clock.now())
pub live board = @store.value.day.board
pub live diary = @store.value.day.diary

// The therapists by name, for lists that shouldn't change with every turn.
pub live team = by_name(@board.line)

// The number of the last entry in the diary that this tab has announced.
var heard = 0
var history = History<Day>.new(max_steps: 20)

fn by_name(take therapists: List<Therapist>) -> List<Therapist> {
  locale.sort_by(edit therapists, it => it.name)
  therapists
}

pub fn name_of(id: Int?) -> Text { @board.therapist(id else return "")?.name else "" }

pub fn totals_on(day: Date) -> List<Total> {
  (from, to) = bounds_of(day)
  totals(@team.map(it => it.person()), work_between(@board.work, from, to))
}

// Fails with a Refusal, which is the caller's to explain.
pub fn perform(step: Step) {
  keep_up()
  minute = @now
  (before, event) = @store.change(saved => (copy saved.day, saved.day.apply(step, minute)))
  @history.record(before)
  var news: List<Text> = [event_text(event, minute)]
  if consequence(event, @board, minute) is some(text) { news.push(text) }
  report(news)
  if event.moved_card() is some(id) { focus.go_to_card(id) }
}

pub fn undo() {
  var day = newest_day()
  deed = copy last_deed(day.diary)
  if not @history.undo(edit day) { return announce(say(:nothing_to_undo), is_refusal: true) }
  restore(day, deed, is_undo: true)
}

pub fn redo() {
  var day = newest_day()
  if not @history.redo(edit day) { return announce(say(:nothing_to_redo), is_refusal: true) }
  restore(day, last_deed(day.diary), is_undo: false)
}

// A tab that was asleep may not have heard of another's changes, which Undo would then erase.
fn newest_day() -> Day {
  known = copy @store.value.day
  @store.read_again()
  if @store.value.day != known { @history.clear() }
  @store.value.day
}

fn restore(day: Day, deed: Entry?, is_undo: Bool) {
  entry = deed else panic("each step in the history wrote an entry")
  @store.change(saved => saved.day = day)
  text = event_text(entry.event, entry.at)
  report([say(if is_undo { :undone(text) } else { :redone(text) })] + catch_up())
  if entry.event.moved_card() is some(id) { focus.go_to_card(id) }
}

task keep_time {
  @heard = last_entry()
  loop {
    keep_up()
    await sleep(1m - Duration.from_ms(Clock.now().ms() % 60_000))
  }
}

fn keep_up() {
  news = catch_up()
  if not news.is_empty() { report(news) }
}

// Brings the board up to the present minute, and returns whatever that brings.
fn catch_up() -> List<Text> {
  (before, minute) = (@now, minute_of(Clock.now()))
  @now = minute
  var news = List<Text>()

  // Most minutes change nothing, and then there's nothing to save.
  var trial = @board.without_work()
  if not trial.tick(minute).is_empty() {
    news = @store.change(saved => saved.day.tick(minute)).map(event => event_text(event, minute))
    focus.hold()
  }

  news + reminders(@board, before, minute)
}

fn hear_other_tab() {
  @history.clear()
  news = @diary.filter(entry => entry.number > @heard).map(it => event_text(it.event, it.at))
  report(if news.is_empty() { [say(:changed_elsewhere)] } else { news })
  focus.hold()
}

fn report(take news: List<Text>) {
  @heard = last_entry()
  if ready_text(@board, @now) is some(text) { news.push(text) }
  announce(news.join(" "))
}

fn last_entry() -> Int { @diary.last()?.number else 0 }
