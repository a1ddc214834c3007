// What this tab does when another saves a change.
import ../words/phrases { say }
import ../words/sentences { event_text, state_text }
import ./announcer { announce }
import ./focus
import ./history
import ./news
import ./ticks
import ./timekeeping

// More entries than this from another tab are left to the diary.
const most_read_at_once = 8

pub fn hear_change() {
  claim announce called
  claim never uses Storage.set except [ticks.add]

  history.clear()
  var unheard = news.untold_entries()
  if unheard.size > most_read_at_once { unheard.clear() }
  var lead = unheard.map(entry => event_text(entry.event, entry.at))
  if lead.is_empty() { lead.push(say(:changed_elsewhere)) }
  elapsed = timekeeping.advance_silently()

  // Undo moves a card without leaving an entry, so this goes by the cards themselves too.
  lead += news.moved_untold(unheard.map(entry => entry.event) + elapsed.events).map(state_text)
  news.report(lead, elapsed)
  focus.hold()
}
