// The front desk as the views see it: the board at the present minute, and the way to change it.
import locale
import time { Date }
import ../rules/board { Step }
import ../rules/keeping { keeping_on }
import ../rules/pay { Total, totals, work_between }
import ../rules/therapists { Therapist }
import ../words/outlook { consequence }
import ../words/sentences { event_text }
import ../words/times { bounds_of }
import ./announcer { announce }
import ./focus
import ./history
import ./news { Elapsed }
import ./saving
import ./timekeeping

pub live now = timekeeping.now
pub live board = saving.present_day.board
pub live diary = saving.present_day.diary
pub live next_in_turn = @board.next_in_turn(@now)?.id
pub live keeping = keeping_on(@board, @now)

// The therapists by name, for lists that shouldn't change with every turn.
pub live team = by_name(@board.line)

// These are in one file so that they start in this order, and the warning comes before any news.
task warn_of_unreadable {
  run while saving.needs_warning

  saving.warn_of_unreadable()
}

task keep_time { await timekeeping.keep_time() }

fn by_name(take therapists: List<Therapist>) -> List<Therapist> {
  locale.sort_by(edit therapists, it => it.name)
  therapists
}

pub fn name_of(id: Int?) -> Text { @board.therapist(id else return "")?.name else "" }

pub fn totals_on(day: Date) -> List<Total> {
  (from, to) = bounds_of(day)
  totals(@team.map(it => it.person()), work_between(@board.work, from, to))
}

// Fails with a Refusal, which is the caller's to explain.
pub fn perform(step: Step) {
  claim if succeeds { announce called }

  timekeeping.catch_up()
  minute = @now
  (before, event) = saving.save(saved => (copy saved.day, saved.day.apply(step, minute)))
  history.record(before)
  var lead: List<Text> = [event_text(event, minute)]
  if consequence(event, @board, minute) is some(text) { lead.push(text) }
  news.report(lead, Elapsed { since: minute })
  if event.card_to_focus() is some(id) { focus.go_to_card(id) }
}
