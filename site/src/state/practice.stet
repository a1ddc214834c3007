// The practice day: beginning it again, putting its clock forward, and leaving it for a real board.
import ../rules/day { Day }
import ../words/phrases { say }
import ../words/times { clock, minute_of }
import ./announcer { announce }
import ./desk
import ./history
import ./news
import ./saving { Saved, practice_from }
import ./timekeeping
import ./wall_clock { WallClock }

pub fn start() {
  start_over(practice_from(minute_of(WallClock.now())), say(:practice_begun))
}

pub fn end() { start_over(Saved { day: Day() }, say(:practice_ended)) }

data InRealUse {}

// This checks the newest value, since another tab may have begun a real board.
fn start_over(fresh: Saved, greeting: Str) {
  saving.save(saved => {
    if not saved.has_nothing_to_lose() { fail InRealUse {} }
    saved = fresh
  }) catch _ {
    return announce(say(:board_is_real), is_refusal: true)
  }

  history.clear()
  news.report([greeting], timekeeping.advance_silently())
}

pub fn skip_ahead(minutes: u32) {
  saving.save(saved => if saved.is_practice { saved.minutes_ahead += minutes })
  elapsed = timekeeping.advance_silently()
  news.report([say(:time_is(clock(desk.now)))], elapsed)
}
