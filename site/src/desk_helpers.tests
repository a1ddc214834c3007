// Page tests begin at 9:00 on the practice day, whose line is Mai, Dũng, Thảo, Lan, Minh, Tuấn,
// Hoa.
import json
import test_tabs { BrowserTab, css, open_blank_tab, open_tab, role, wait }
import time
import ./rules/day { Day }
import ./rules/treatments { Length, Treatment, usual_lengths }
import ./state/saving { Saved }
import ./state/voice { Speaker }
import ./state/wall_clock { WallClock }

with Speaker = Listener {}, WallClock = SleepyClock {}

// A live region keeps only its last few lines, so the voice is turned on to get them all.
pub data Listener {}

pub Listener is Speaker {
  fn speak(self, _text: Str, _language: Str) {}
  fn hush(self) {}
}

// How many announcements have had these words, in all the tabs whose voice is on.
pub fn times_said(words: Str) -> Int {
  Speaker.speak.calls.count(it => it.args.text.contains(words))
}

// It shows 9:00 until a test moves it.
pub shared type SleepyClock { pub slept: Duration = 0s }

pub SleepyClock is WallClock {
  fn now(self) -> Moment {
    (time.parse("2027-03-01T09:00:00Z") else panic("it's valid")) + @slept
  }
}

// The date jumps midway between two of the page's timers, so it hasn't looked at the clock since.
pub fn sleep_device(length: Duration) {
  wait(1500ms)
  WallClock.slept += length
}

// The device sleeps until then, and the key has `tab` look at the clock at once.
pub fn press_at(tab: BrowserTab, past_nine: Duration, key: Str) -> ignorable Text {
  sleep_device(past_nine - WallClock.slept)
  tab.press(key)
  heard(tab)
}

pub fn card(name: Str) -> Text { css(".therapist[aria-label^='{name}.']") }

// The names in each lane, as in "Mai Dũng | Lan | | Thảo".
pub fn lanes(tab: BrowserTab) -> Text {
  ["available", "with_client", "resting", "away"]
    .map(lane => tab.texts(css("#lane-{lane} .name")).join(" "))
    .join(" | ")
}

// The last thing that a screen reader was given, which has to be in the caption too.
pub fn heard(tab: BrowserTab) -> Text {
  wait(1s)
  line = tab.texts(css("[aria-live=polite].sr-only p")).last() else ""
  expect tab.texts(css("#caption")) == [line]
  line
}

// Dũng is booked at 9:45, so with 10 minutes of rest his last room for a walk-in is at 9:05.
pub const dung_is_next = "Dũng has the next turn. The line: Mai, away; Dũng; Thảo, away; "
  + "Lan, with a client; Minh; Tuấn; Hoa, with a client."

pub const minh_is_next = "Minh has the next turn. The line: Mai, away; Dũng, booked at 9:45; "
  + "Thảo, away; Lan, with a client; Minh; Tuấn; Hoa, with a client."

pub fn open_with_no_queue(away: [Text]) -> BrowserTab {
  tab = open_tab("/")
  tab.click("Remove Chú Khoa")
  for name in away { tab.press_in(card(name), "4") }
  tab
}

pub fn text_to_save(day: Day) -> Text { json.encode(Saved { day }) }

pub fn saved_text(tab: BrowserTab) -> Text? { tab.stored(:unsent, "fair-turns") }

// Opens the page on a board that this version saved. A test can't reach that area before a visit.
pub fn open_saved(text: Str) -> BrowserTab {
  tab = open_tab("/")
  tab.store(:unsent, "fair-turns", text, is_heard: false)
  tab.reload()
  tab
}

// Opens it on one that an earlier version left, in the area that those versions used.
pub fn open_after_update(text: Str, is_storage_full: Bool = false) -> BrowserTab {
  tab = open_blank_tab()
  tab.store(:local, "fair-turns", text)
  tab.set_storage_full(is_storage_full)
  tab.visit("/")
  tab
}

// For tabs that have a browser each, so that a test decides when a save arrives, and whether the
// tab that it reaches is awake to hear of it.
pub fn pass_save(from: BrowserTab, to: BrowserTab, is_heard: Bool = true) {
  to.store(:unsent, "fair-turns", saved_text(from), is_heard: is_heard)
}

// A desk's screen, two laptops', a zoomed one's, a phone's and a magnifier's.
pub const window_sizes: List<(Int, Int)> = [
  (1366, 800), (1366, 650), (1366, 480), (853, 533), (390, 800), (640, 400),
]

// Asking for a size moves the test to Chromium, since the simulated browser lays nothing out.
pub fn open_in_window(size: (Int, Int)) -> BrowserTab {
  tab = open_tab("/")
  tab.resize(size.0, size.1)
  expect tab.bounding_box(css("html")).width <= F64(size.0)
  tab
}

pub fn marked(tab: BrowserTab) -> List<Text> {
  names = tab.texts(css(".therapist:has(.flag) .name"))
  expect tab.texts(css(".next .name")) == names
  names
}

// Those whose cards show that they're kept, which have to be the ones that say it.
pub fn shown_kept(tab: BrowserTab) -> List<Text> {
  names = tab.texts(css(".therapist:has(.kept) .name"))
  expect tab.texts(css(".therapist[aria-label*='Kept for a party'] .name")) == names
  names
}

// What T says, and whose cards have the mark.
pub fn ask_whose_turn(tab: BrowserTab) -> (Text, List<Text>) {
  tab.press("t")
  (heard(tab), marked(tab))
}

pub fn take_half_hour_walk_in(tab: BrowserTab) -> Text {
  tab.press("n")
  tab.click("30")
  tab.click("Add walk-in")
  heard(tab)
}

// The names in the order of their places in line.
pub fn in_line(tab: BrowserTab) -> Text {
  (names, places) = (tab.texts(css(".therapist .name")), tab.texts(css(".therapist .place")))
  List.filled_by(names.size, at => (places[at], names[at])).sorted().map(it => it.1).join(" ")
}

// Each entry with its time, as "9:05 Minh has rested and is available." The newest comes first.
pub fn diary(tab: BrowserTab) -> List<Text> {
  tab.click(role(:tab, "Diary"))
  entries = tab.texts(css(".diary li"))
  tab.click(role(:tab, "Board"))
  entries
}

pub data Wish { treatment: Treatment, minutes: Length, asks_for: Text? }

pub fn wish(treatment: Treatment, minutes: Length, asks_for: Text? = none) -> Wish {
  Wish { treatment, minutes, asks_for }
}

pub const two_bodies = [wish(:body, 60), wish(:body, 60)]

// Fills in the form for a walk-in or a party, in either language, and leaves it open.
pub fn fill_in(tab: BrowserTab, wishes: [Wish]) {
  tab.press("n")
  for member, wanted in wishes {
    if member > 0 { tab.click(css("#add-companion")) }
    tab.click(css("#treatment-{member}-{wanted.treatment.name}"))
    length = usual_lengths.find(wanted.minutes) else panic("the form offers it")
    tab.click(css("label:nth-of-type({length + 1}) > [name=length-{member}]"))
    if wanted.asks_for is some(name) {
      tab.type(css("fieldset:has(> label > [name=length-{member}]) + .pair select"), name)
    }
  }
}

pub fn walk_in(tab: BrowserTab, wishes: [Wish]) -> Text {
  fill_in(tab, wishes)
  tab.click(css("dialog footer .primary"))
  heard(tab)
}
