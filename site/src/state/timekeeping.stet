// Keeps the board up with the device's clock.
import storage
import ../rules/treatments { Minute }
import ../words/times { minute_of }
import ./focus
import ./news { Elapsed }
import ./saving
import ./ticks { ticks_key }
import ./wall_clock { WallClock }

pub var now: Minute = minute_of(WallClock.now())

// A hidden tab's timers are slowed, so it also looks at the clock when another tab notes a tick.
live _other_clocks = storage.watch(ticks_key, on.outside_change: catch_up())

// This runs for as long as the page is open.
pub fn keep_time() {
  @now = present_minute()
  news.begin()
  catch_up()

  // A timer stands still while the device sleeps, so one that was set for the next minute would
  // leave the board behind for up to a minute after it wakes.
  loop {
    await sleep(1s - Duration.from_ms(WallClock.now().ms() % 1000))
    if present_minute() != @now { catch_up() }
  }
}

fn present_minute() -> Minute { minute_of(WallClock.now()) + saving.minutes_ahead }

// Takes in another tab's save and the passing of time, and announces any news. Call this before
// going by the board or the time in a handler, since the tab may have been asleep.
pub fn catch_up() {
  // This runs in tabs that nobody touches, where saving the board could erase another's change.
  claim never uses Storage.set except [ticks.add]

  saving.read_again()
  elapsed = advance_silently()
  if news.has_any(elapsed) { news.report([], elapsed) }
}

// Moves `now` to the present minute, ending the rests and dropping the bookings whose time is over.
// It announces nothing, so the caller has to report what it returns.
pub fn advance_silently() -> Elapsed {
  since = copy @now
  @now = present_minute()

  // Most minutes change nothing, and then there's nothing to note.
  var trial = saving.present_day.board.without_work()
  if trial.tick(@now).is_empty() { return Elapsed { since } }
  last_entry = news.last_entry()
  saving.note_tick(@now)
  focus.hold()
  Elapsed { since, events: news.untold_after(last_entry).map(entry => entry.event) }
}
