// The front desk's state: the day that's saved in this browser, and the time. Every change is made
// here, and announced from here.
import json { Json }
import locale
import storage
import time { Date }
import ../rules/board { Step }
import ../rules/day { Day }
import ../rules/pay { Total, totals, work_between }
import ../rules/practice { practice_day }
import ../rules/therapists { Therapist }
import ../rules/treatments { Minute }
import ../words/outlook { consequence, ready_text }
import ../words/phrases { say }
import ../words/sentences { event_text, reminders }
import ../words/times { bounds_of, minute_of }
import ./announcer { announce }
import ./focus

data Saved is Json { day: Day }

var first_visit = Saved { day: practice_day(minute_of(Clock.now())) }
live store = storage.slot("fair-turns", @first_visit, on.outside_change: hear_other_tab())

pub var now: Minute = minute_of(Clock.now())
pub live board = @store.value.day.board
pub live diary = @store.value.day.diary

// The therapists by name, for lists that shouldn't change with every turn.
pub live team = by_name(@board.line)

// The number of the last entry in the diary that this tab has announced.
var heard = 0

fn by_name(take therapists: List<Therapist>) -> List<Therapist> {
  locale.sort_by(edit therapists, it => it.name)
  therapists
}

pub fn name_of(id: Int?) -> Text { @board.therapist(id else return "")?.name else "" }

pub fn totals_on(day: Date) -> List<Total> {
  (from, to) = bounds_of(day)
  totals(@team.map(it => it.person()), work_between(@board.work, from, to))
}

// Fails with a Refusal, which is the caller's to explain.
pub fn perform(step: Step) {
  keep_up()
  minute = @now
  event = @store.change(saved => saved.day.apply(step, minute))
  var news: List<Text> = [event_text(event, minute)]
  if consequence(event, @board, minute) is some(text) { news.push(text) }
  report(news)
  if event.moved_card() is some(id) { focus.go_to_card(id) }
}

task keep_time {
  @heard = last_entry()
  loop {
    keep_up()
    await sleep(1m - Duration.from_ms(Clock.now().ms() % 60_000))
  }
}

// Brings the board up to the present minute, and announces whatever that brings.
fn keep_up() {
  (before, minute) = (@now, minute_of(Clock.now()))
  @now = minute
  var news = List<Text>()

  // Most minutes change nothing, and then there's nothing to save.
  var trial = @board.without_work()
  if not trial.tick(minute).is_empty() {
    news = @store.change(saved => saved.day.tick(minute)).map(event => event_text(event, minute))
    focus.hold()
  }

  news.append(reminders(@board, before, minute))
  if not news.is_empty() { report(news) }
}

fn hear_other_tab() {
  news = @diary.filter(entry => entry.number > @heard).map(it => event_text(it.event, it.at))
  report(if news.is_empty() { [say(:changed_elsewhere)] } else { news })
  focus.hold()
}

fn report(take news: List<Text>) {
  @heard = last_entry()
  if ready_text(@board, @now) is some(text) { news.push(text) }
  announce(news.join(" "))
}

fn last_entry() -> Int { @diary.last()?.number else 0 }
