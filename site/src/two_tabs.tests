// What a tab hears of another's changes, and that a tab which nobody touches erases none of them,
// even as the minute turns. What Undo may reach with two tabs open is in undo.tests.
import test_tabs { BrowserTab, TabStorageArea, css, open_tab, role, wait }
import ./desk_helpers {
  card, diary, fill_in, heard, in_line, lanes, open_with_no_queue, pass_save, saved_text, wish,
}

with test_tabs

test "a move outlasts a reload, and is announced in another tab" {
  (tab, other) = (open_tab("/"), open_tab("/"))
  other.focus(card("Mai"))
  tab.press_in(card("Mai"), "4")
  expect heard(other) == "Mai is away." and other.is_focused(card("Mai"))
  tab.reload()
  expect lanes(tab) == "Dũng Tuấn | Lan Hoa | Minh | Mai Thảo"
}

test "a card that's moved by Undo in another tab is announced here" {
  (tab, other) = (open_tab("/"), open_tab("/"))
  other.press_in(card("Lan"), "3")
  other.press("ctrl+z")
  expect heard(tab) == "The board was changed in another tab. Lan is with a client until 9:20."
}

test "after too many changes in another tab to read out, each moved card is still told" {
  (tab, other) = (open_tab("/"), open_tab("/", browser: "other"))
  for key in "414141414".chars { other.press_in(card("Mai"), "{key}") }
  pass_save(other, tab)
  expect heard(tab) == "The board was changed in another tab. Mai is away."
}

type Stored = List<(TabStorageArea, Text, Text?)>

fn stored_in(tab: BrowserTab) -> Stored {
  [TabStorageArea.local, :unsent].flat_map(
    area => tab.stored_keys(area).map(key => (area, copy key, tab.stored(area, key)))
  )
}

// A real tab sees another's write only a moment later, and a test's sees it at once. So these two
// have a browser each, and `pass_writes` carries their writes across.
data Tabs { worked: BrowserTab, idle: BrowserTab, shared: Stored }

fn beside(worked: BrowserTab) -> Tabs {
  (idle, shared) = (open_tab("/", browser: "idle"), stored_in(worked))
  for (area, key, text) in shared { idle.store(area, key, text) }
  idle.reload()
  Tabs { worked, idle, shared }
}

// Where both have written, the idle tab's write is the later one, and stands.
fn Tabs.pass_writes(edit self) {
  while stored_in(@worked) != stored_in(@idle) {
    late = stored_in(@idle).filter(it => not @shared.has(it))
    rest = stored_in(@worked).filter(it => late.all(over => (over.0, over.1) != (it.0, it.1)))
    for (area, key, text) in rest.filter(it => not @shared.has(it)) { @idle.store(area, key, text) }
    for (area, key, text) in late { @worked.store(area, key, text) }
    @shared = late + rest
  }

  @shared = stored_in(@worked)
}

// The page's clock starts just after 9:00.
fn wait_until(since_nine: Duration) {
  wait(since_nine - Duration.from_ms(Clock.now().ms() % 3_600_000))
}

// The idle tab's write can erase the note of a rest's end, which then gets the minute at which it's
// next noticed.
fn untimed_diary(tab: BrowserTab) -> List<Text> {
  diary(tab).map(entry => entry.cut(' ').1 else panic("an entry begins with its time"))
}

const instants = [5m - 1ms, 5m, 5m + 1ms]

test "beside an idle tab, a finish stays and a rest ends too, at any instant around its minute" {
  var tabs = beside(open_with_no_queue(away: []))
  wait_until(instants[each(0..instants.size)])
  tabs.worked.press_in(card("Lan"), "3")
  wait(100ms)
  tabs.pass_writes()
  for tab in [tabs.worked, tabs.idle] {
    for _ in 0..2 {
      expect lanes(tab) == "Mai Dũng Minh Tuấn | Hoa | Lan | Thảo"
      news = untimed_diary(tab)[..3].map(it => it.cut(',').0.text()).sorted()
      expect news
        == ["Chú Khoa left the queue.", "Lan finished", "Minh has rested and is available."]
      tab.press("p")
      expect heard(tab).contains("Lan 120;") and heard(tab).ends_with("In all, 300.")
      tab.reload()
    }
  }
}

test "beside an idle tab, a walk-in stays and a rest ends too, at any instant around its minute" {
  var tabs = beside(open_with_no_queue(away: []))
  fill_in(tabs.worked, [wish(:foot, 60)])
  wait_until(instants[each(0..instants.size)])
  tabs.worked.press("enter")
  wait(100ms)
  tabs.pass_writes()
  for tab in [tabs.worked, tabs.idle] {
    expect lanes(tab) == "Dũng Minh Tuấn | Lan Hoa Mai |  | Thảo"
    expect tab.name_of(card("Mai")).ends_with("For client 8.") and in_line(tab).ends_with(" Mai")
  }
}

// Each kind of change, as the keys that lead up to it from a screen's control. The last one makes
// it.
const changes: List<(Text, Text, Text)> = [
  ("Board", card("Lan"), "m"),
  ("Board", card("Mai"), "4"),
  ("Board", card("Minh"), "4"),
  ("Board", card("Mai"), "4 ctrl+z"),
  ("Board", card("Mai"), "4 ctrl+z ctrl+shift+z"),
  ("Board", card("Hoa"), "3 shift+tab enter"),
  ("Board", card("Tuấn"), "b a enter"),
  ("Board", card("Mai"), "n tab tab tab tab enter enter"),
  ("Board", "Remove Chú Khoa", "enter"),
  ("Board", "Skip 10 minutes", "enter"),
  ("Board", "Start it again", "enter"),
  ("Board", "Use your own team", "enter tab enter"),
  ("Bookings", "Cancel Chị Hạnh at 9:45", "enter"),
  ("Team", "Edit Mai", "enter a enter"),
  ("Team", "Save house rules", "enter"),
]

fn board_and_diary(tab: BrowserTab) -> (Text, List<Text>, List<Text>) {
  tab.click(role(:tab, "Board"))
  (lanes(tab), tab.texts(css(".therapist, .queue li, .clock")), untimed_diary(tab))
}

test "any change beside an idle tab ends as it would with no second tab" {
  set_time_limit(120s)
  (screen, control, chords) = changes[each(0..changes.size)]
  (alone, keys) = (open_tab("/", browser: "alone"), chords.words().list())
  var tabs = beside(open_tab("/"))
  wait(3m)
  for tab in [alone, tabs.worked] {
    tab.click(role(:tab, screen))
    tab.focus(control)
    for key in keys[..keys.size - 1] { tab.press(key) }
  }

  tabs.pass_writes()
  wait_until(5m + each(-1ms, 1ms))
  before = saved_text(alone)
  for tab in [alone, tabs.worked] { tab.press(keys[keys.size - 1]) }
  expect saved_text(alone) != before
  wait(100ms)
  tabs.pass_writes()
  expected = board_and_diary(alone)
  for tab in [tabs.worked, tabs.idle] {
    expect board_and_diary(tab) == expected
    tab.reload()
    expect board_and_diary(tab) == expected
  }
}

const minh_is_back = "Minh has rested and is available. Chú Khoa can start with Minh. Press S."

test "either tab keeps time if the other is closed, and both do if neither is" {
  var tabs = [open_tab("/"), open_tab("/")].list()
  if each(false, true) { tabs[0].press_in(card("Mai"), "4") }
  wait(2m)
  if each(some(0), some(1), none) is some(closed) { tabs.remove(closed).close() }
  wait(3m)
  for tab in tabs { expect heard(tab) == minh_is_back }
}

test "the idle tab doesn't tell of a rest's end again when the change reaches it" {
  var tabs = beside(open_with_no_queue(away: []))
  wait_until(5m - 1ms)
  tabs.worked.press_in(card("Lan"), "3")
  wait(100ms)
  tabs.pass_writes()
  expect heard(tabs.idle) == "The board was changed in another tab. Lan is resting until 9:14."
  expect heard(tabs.worked) == "Minh has rested and is available."
}

test "a rest's end keeps its minute, and isn't told again, after a reload or in a new tab" {
  tab = open_tab("/")
  if each(false, true) { tab.press_in(card("Mai"), "4") }
  wait(12m)
  tab.reload()
  for opened in [tab, open_tab("/")] {
    wait(1s)
    expect opened.has_text(css("#caption"), "Every change is announced here.")
    expect diary(opened)[0] == "9:05 Minh has rested and is available."
  }
}
