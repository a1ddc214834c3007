// The front desk's state: the day that's saved in this browser, and the time.
import json { Json }
import storage
import ../rules/day { Day }
import ../rules/practice { practice_day }
import ../rules/treatments { Minute }
import ../words/times { minute_of }

data Saved is Json { day: Day }

var first_visit = Saved { day: practice_day(minute_of(Clock.now())) }
live store = storage.slot("fair-turns", @first_visit)

pub var now: Minute = minute_of(Clock.now())
pub live board = @store.value.day.board
