// The day that's saved in this browser, and where it's kept.
import json { Json }
import page { StorageArea }
import storage
import ../rules/day { Day }
import ../rules/practice { practice_day }
import ../rules/treatments { Minute }
import ../words/labels { label }
import ../words/times { minute_of }
import ./announcer { announce }
import ./other_tabs
import ./ticks
import ./wall_clock { WallClock }

const board_key = "fair-turns"

// Only a practice day's clock can be put forward. `revision` counts the saves.
pub data Saved is Json {
  day: Day,
  is_practice: Bool = false,
  minutes_ahead: u32 = 0,
  revision: Int = 0,
}

pub fn practice_from(minute: Minute) -> Saved {
  Saved { day: practice_day(minute), is_practice: true }
}

pub fn Saved.has_nothing_to_lose(self) -> Bool {
  @is_practice or (@day.board.line.is_empty() and @day.board.work.is_empty())
}

var first_minute = ticks.since_save.practice_from else minute_of(WallClock.now())
var first_visit = practice_from(@first_minute)
var area = prepare_area()

live store =
  storage.slot(board_key, @first_visit, area: @area, on.outside_change: other_tabs.hear_change())

pub live is_practice = @store.value.is_practice
pub live minutes_ahead = @store.value.minutes_ahead
pub live has_nothing_to_lose = @store.value.has_nothing_to_lose()

// The saved day, with what time has done to it since.
pub live present_day = ticks.since_save.play(@store.value.day, @store.value.revision)

// The practice day that stands in for an unreadable board may be saved, and can then be read.
var was_unreadable = has_unread_board(@area)
pub live is_unreadable = @was_unreadable and @is_practice
pub live needs_warning = @store.is_unreadable or @is_unreadable

pub fn warn_of_unreadable() {
  @was_unreadable = true
  announce(label(:unreadable), is_refusal: true)
}

// Only :unsent outlasts a power cut. Earlier versions saved in :local, so their board is copied
// over, once. If there's no room for the copy, it goes on being worked where it is.
fn prepare_area() -> StorageArea {
  if Storage.get(:unsent, board_key) is not none { return :unsent }
  earlier = Storage.get(:local, board_key) else return :unsent
  if Storage.set(:unsent, board_key, earlier) { :unsent } else { :local }
}

// A slot keeps text that it couldn't read under this key, from its next save on.
fn has_unread_board(area: StorageArea) -> Bool {
  Storage.get(area, "{board_key}.unread") is not none
}

// This is only for what a person does. What time has done since the last save goes along with it.
pub fn save<R: Owned, E>(make_change: pure fn(edit Saved) -> R fails E) -> R fails E {
  unsaved = copy ticks.since_save
  @store.change(newest => {
    revision = newest.revision
    newest.day = unsaved.play(newest.day, revision)
    outcome = make_change(edit newest)
    newest.revision = revision + 1
    outcome
  })
}

// Time has changed the board at this minute, which isn't a reason to save it.
pub fn note_tick(minute: Minute) {
  ticks.add(@store.value.revision, minute, if @store.found is none { @first_minute } else { none })
}

// Takes in a save of another tab's that this one slept through.
pub fn read_again() { @store.read_again() }

// Does the same, and says whether the day has turned out to be different.
pub fn finds_new_day() -> Bool {
  known = copy @store.value.day
  @store.read_again()
  @store.value.day != known
}
