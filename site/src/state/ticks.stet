// A browser has no lock on its storage, so a tab that saved the board as a rest ended could erase
// what someone had just done in another. Each tab makes time's changes on its own copy instead, and
// they're saved with a person's next change. Until then just their minutes are noted, apart from
// the board, so that a reload or another tab comes to the same diary.
import json { Json }
import storage
import ../rules/day { Day }
import ../rules/treatments { Minute }

pub const ticks_key = "fair-turns-ticks"

// The minutes at which time has changed one revision of the saved board. If no board is saved,
// `practice_from` is when the practice day that stands in for it was opened.
pub data Ticks is Json {
  revision: Int = 0,
  minutes: List<Minute> = [],
  practice_from: Minute? = none,
}

fn Ticks.minutes_for(self, revision: Int) -> List<Minute> {
  if @revision == revision { @minutes } else { [] }
}

pub fn Ticks.play(self, take day: Day, revision: Int) -> Day {
  for minute in @minutes_for(revision) { _ = day.tick(minute) }
  day
}

// If the note is lost, the page only notices those changes again.
live note = storage.slot(ticks_key, Ticks {}, shows_notice: false)

// The minutes that this tab plays over the saved board, to bring it up to the present. This doesn't
// follow the note, which another tab may be writing for a board that's out of date.
pub var since_save = @note.value

// It takes in any earlier minutes that another tab noticed while this one slept.
pub fn add(revision: Int, minute: Minute, practice_from: Minute?) {
  @note.read_again()
  var minutes = @since_save.minutes_for(revision)
  for noticed in @note.value.minutes_for(revision) + [minute] { minutes.push_unique(noticed) }
  @since_save = Ticks { revision, minutes, practice_from }
  @note.set(@since_save)
}
