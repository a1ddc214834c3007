// Undo and Redo, which put back a whole earlier day.
import extra/undo { History }
import ../rules/day { Day, Entry, recent_deed }
import ../rules/events { Event }
import ../rules/therapists { Therapist }
import ../words/phrases { Phrase, say }
import ../words/sentences { event_text, state_text }
import ./announcer { announce }
import ./focus
import ./news { Elapsed }
import ./saving
import ./timekeeping

var steps = History<Day>.new(max_steps: 20)

pub fn record(take before: Day) { @steps.record(before) }

pub fn clear() { @steps.clear() }

pub fn undo() {
  claim announce called

  var day = newest_day()
  if not @steps.can_undo() { return announce(say(:nothing_to_undo), is_refusal: true) }
  deed = recent_deed(day.diary, timekeeping.now)
    else return announce(say(:too_late_to_undo), is_refusal: true)
  @steps.undo(edit day)
  elapsed = put_back(day, deed)

  // The deed's own words give what was taken back, and not what stands.
  changed = news.moved_untold([]) + news.resized_untold()
  tell(:undone(event_text(deed.event, deed.at)), changed, elapsed)
  follow(deed.event)
}

pub fn redo() {
  claim announce called

  var day = newest_day()
  if not @steps.redo(edit day) { return announce(say(:nothing_to_redo), is_refusal: true) }
  deed = recent_deed(day.diary, timekeeping.now) else {
    // A History can't be looked into without taking the step, so that's taken back.
    @steps.undo(edit day)
    return announce(say(:too_late_to_redo), is_refusal: true)
  }

  elapsed = put_back(day, deed)
  moved_on = news.moved_untold([deed.event] + elapsed.events)
  tell(:redone(event_text(deed.event, deed.at)), moved_on, elapsed)
  follow(deed.event)
}

// A tab that was asleep may not have heard of another's changes, which Undo would then erase.
fn newest_day() -> Day {
  if saving.finds_new_day() { clear() }
  saving.present_day
}

fn put_back(take day: Day, deed: Entry) -> Elapsed {
  proved require timekeeping.now - deed.at <= 5

  // The day catches up before it's saved, so that no other tab sees it behind the clock.
  events = news.replay(edit day)
  saving.save(saved => saved.day = day)
  Elapsed { since: timekeeping.now, events }
}

// Says what was undone or redone, and then how each of these cards now stands.
fn tell(deed: Phrase, cards: [Therapist], elapsed: Elapsed) {
  news.report([say(deed)] + cards.map(it => say(:now(state_text(it)))), elapsed)
}

fn follow(event: Event) {
  if event.card_to_focus() is some(id) { focus.go_to_card(id) } else { focus.hold() }
}
