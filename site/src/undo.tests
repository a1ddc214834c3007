// What Undo and Redo may change, and what they say.
import test_tabs { BrowserTab, css, open_tab, role, wait }
import ./desk_helpers {
  Listener, SleepyClock, card, diary, heard, lanes, open_saved, open_with_no_queue, pass_save,
  press_at, sleep_device, text_to_save, times_said, walk_in, wish,
}
import ./rules/helpers { lan }
import ./rules/practice { practice_day }
import ./state/voice { Speaker }
import ./state/wall_clock { WallClock }
import ./words/times { minute_of }

with test_tabs, Speaker = Listener {}, WallClock = SleepyClock {}

test "undoing a turn gives the place back, and it can be done again" {
  tab = open_tab("/")
  tab.press("ctrl+z")
  expect heard(tab) == "There's nothing to undo."
  for key in ["n", "enter", "ctrl+z"] { tab.press(key) }
  expect heard(tab).starts_with("Undone: Tuấn takes client 8") and tab.is_focused(card("Tuấn"))
  expect tab.name_of(card("Tuấn")) == "Tuấn. Available. Place 6 in line."
  tab.press("y")
  expect heard(tab).starts_with("At 8:48, Hoa took")
  tab.press("ctrl+shift+z")
  expect heard(tab).starts_with("Done again: Tuấn takes client 8")
  expect lanes(tab) == "Mai Dũng | Lan Hoa Tuấn | Minh | Thảo"
}

test "the skip that's explained follows Undo and Redo" {
  tab = open_with_no_queue(away: [])
  reason = "Dũng couldn't finish and rest before a booking at 9:45. Dũng kept their place."
  latest = "At 9:00, Tuấn took client 8: body massage, 60 minutes. {reason}"
  earlier = "At 8:48, Hoa took client 6: body massage, 90 minutes. {reason}"
  _ = walk_in(tab, [wish(:body, 60)])
  for control in [card("Dũng"), "Why was Dũng skipped?"] { tab.click(control) }
  expect heard(tab) == latest
  for (key, answer) in [("ctrl+z", earlier), ("ctrl+shift+z", latest)] {
    tab.press(key)
    tab.press_in(card("Dũng"), "shift+y")
    expect heard(tab) == answer
  }
}

test "undo takes back what a person did, and not what the clock or a refusal did" {
  tab = open_tab("/")
  tab.press_in(card("Lan"), "3")
  tab.press("1")
  sleep_device(5m)
  wait(1s)
  tab.click("Undo")
  expect heard(tab).starts_with("Undone: Lan finished, 60 paid minutes.")
  expect lanes(tab) == "Mai Dũng Minh Tuấn | Lan Hoa |  | Thảo"
  tab.press("p")
  expect heard(tab).ends_with("In all, 240.")
}

test "a treatment that began an hour ago can't be undone" {
  tab = open_with_no_queue(away: [])
  for key in ["n", "enter"] { tab.press(key) }
  press_at(tab, 60m, "c")
  tab.press_in(card("Tuấn"), "3")
  tab.press("ctrl+z")
  expect heard(tab)
    == "Undone: Tuấn finished, 60 paid minutes. Resting until 10:10. "
      + "Now Tuấn is with a client until 10:00. Time is up for Tuấn's client."
  tab.press("ctrl+z")
  expect heard(tab) == "It's too late to undo that."
  expect tab.name_of(card("Tuấn")).starts_with("Tuấn. With a client. Place 7 in line.")
  tab.press("ctrl+shift+z")
  expect heard(tab) == "Done again: Tuấn finished, 60 paid minutes. Resting until 10:10."
  tab.press("p")
  expect heard(tab).contains("Tuấn 105;") and heard(tab).ends_with("In all, 300.")
}

test "it's too late to undo in the sixth minute" {
  tab = open_with_no_queue(away: ["Mai"])
  press_at(tab, 6m, "c")
  tab.press("ctrl+z")
  expect heard(tab) == "It's too late to undo that."
  expect lanes(tab) == "Dũng Minh Tuấn | Lan Hoa |  | Mai Thảo"
}

test "Undo goes by the real time on waking, to the end of the fifth minute" {
  tab = open_with_no_queue(away: ["Mai"])
  (slept, news) = each((359s, "Undone: Mai is away."), (360s, "It's too late to undo that."))
  sleep_device(slept)
  tab.press("ctrl+z")
  expect heard(tab).starts_with(news)
}

test "the time to redo runs from the change, and not from its Undo" {
  tab = open_with_no_queue(away: [])
  tab.press_in(card("Lan"), "3")
  press_at(tab, 3m, "ctrl+z")
  press_at(tab, 6m, "c")
  for _ in 0..2 {
    tab.press("ctrl+shift+z")
    expect heard(tab) == "It's too late to redo that."
    expect lanes(tab) == "Mai Dũng Minh Tuấn | Lan Hoa |  | Thảo"
  }
}

test "Undo says where the card is, and doesn't repeat the end of a rest" {
  tab = open_with_no_queue(away: ["Mai"])
  expect press_at(tab, 5m, "c") == "Minh has rested and is available."
  tab.click("Undo")
  expect heard(tab) == "Undone: Mai is away. Now Mai is available." and tab.is_focused(card("Mai"))
  expect lanes(tab) == "Mai Dũng Minh Tuấn | Lan Hoa |  | Thảo"
  expect diary(tab)[..2]
    == ["9:05 Minh has rested and is available.", "9:00 Chú Khoa left the queue."]
}

test "Redo doesn't repeat the end of a rest, in this tab or in another" {
  (tab, other) = (open_with_no_queue(away: []), open_tab("/"))
  tab.press_in(card("Lan"), "3")
  press_at(tab, 3m, "ctrl+z")
  press_at(tab, 5m, "c")
  tab.press("ctrl+shift+z")
  expect heard(tab) == "Done again: Lan finished, 60 paid minutes. Resting until 9:10."
  expect heard(other) == "The board was changed in another tab. Lan is resting until 9:10."
}

test "Undo tells of a rest's end that hasn't been told yet" {
  tab = open_with_no_queue(away: ["Minh"])
  press_at(tab, 5m, "c")
  tab.press("ctrl+z")
  expect heard(tab)
    == "Undone: Minh is away. Now Minh is available. Minh has rested and is available."
}

test "Redo says where the card is if its rest is over, since that isn't told again" {
  (tab, other) = (open_with_no_queue(away: ["Minh"]), open_tab("/"))
  tab.press("1")
  press_at(tab, 5m, "c")
  for key in ["ctrl+z", "ctrl+shift+z"] { tab.press(key) }
  expect heard(tab) == "Done again: Minh is resting until 9:05. Now Minh is available."
  expect heard(other) == "Minh is resting until 9:05. Minh is available."
}

test "undo never erases what another tab has done, even if this one missed it" {
  (tab, other) = (open_tab("/"), open_tab("/", browser: "other"))
  tab.press_in(card("Mai"), "4")
  other.press_in(card("Thảo"), "1")
  pass_save(other, tab, is_heard: each(true, false))
  tab.press("ctrl+z")
  wait(1s)
  expect tab.texts(css("[aria-live] p")).has("There's nothing to undo.")
  expect lanes(tab) == "Mai Dũng Thảo Tuấn | Lan Hoa | Minh | "
}

test "a tab that missed another's change builds on it, and can't undo past it" {
  (tab, other) = (open_tab("/"), open_tab("/", browser: "other"))
  tab.press_in(card("Mai"), "4")
  other.press_in(card("Thảo"), "1")
  pass_save(other, tab, is_heard: false)
  tab.press_in(card("Tuấn"), "4")
  wait(1s)
  expect tab.texts(css("[aria-live] p")).has("Tuấn is away.")
  expect lanes(tab) == "Mai Dũng Thảo | Lan Hoa | Minh | Tuấn"
  for _ in 0..2 { tab.press("ctrl+z") }
  expect lanes(tab).starts_with("Mai Dũng Thảo")
}

test "Undo outlasts a rest's end, though a second tab saw it too" {
  (_, tab) = (open_tab("/"), open_tab("/"))
  sleep_device(3m)
  wait(1s)
  tab.press_in(card("Mai"), "4")
  sleep_device(3m)
  wait(1s)
  tab.press("ctrl+z")
  expect heard(tab).starts_with("Undone: Mai is away. Now Mai is available.")
}

test "Undo and Redo say the same in Vietnamese" {
  tab = open_with_no_queue(away: [])
  tab.click("Tiếng Việt")
  for name in ["Tuấn", "Mai"] { tab.press_in(card(name), "4") }
  tab.press("ctrl+z")
  expect heard(tab) == "Đã hoàn tác: Mai vắng mặt. Bây giờ Mai đang rảnh."
  press_at(tab, 6m, "c")
  tab.press("ctrl+z")
  expect heard(tab) == "Đã quá muộn để hoàn tác việc đó."
  tab.press("ctrl+shift+z")
  expect heard(tab) == "Đã quá muộn để làm lại việc đó."
}

type Pause = Int where 1 <= it <= 6
type Deed = move_card | queue_client | undo | redo | pause(Pause) | skip_ahead
type Deeds = List<Deed> where it.size <= 10

// Who is away and how many are waiting, which time alone never changes.
type Shown = (List<Text>, Int)

data Change { minute: Int, before: Shown, after: Shown }

fn shown(tab: BrowserTab) -> Shown {
  (tab.texts(css("#lane-away .name")), tab.count(css(".queue li")))
}

test "any run of Undo and Redo reaches just the changes of the last 5 minutes" (deeds: Deeds) {
  set_time_limit(120s)
  tab = open_tab("/")
  var minute = 0, done = List<Change>(), undone = List<Change>()
  for deed in [Deed.move_card].list() + deeds + [:redo, :undo, :undo] {
    before = shown(tab)
    match deed {
      :move_card | :queue_client => {
        make_change(tab, deed)
        done.push(Change { minute, before, after: shown(tab) })
        undone.clear()
      }
      :undo => {
        tab.press("ctrl+z")
        expect shown(tab)
          == (pass_on(tab, edit done, edit undone, minute, "undo")?.before else before)
      }
      :redo => {
        tab.press("ctrl+shift+z")
        expect shown(tab)
          == (pass_on(tab, edit undone, edit done, minute, "redo")?.after else before)
      }
      :pause(minutes) => {
        press_at(tab, WallClock.slept + 1m * minutes, "c")
        minute += minutes
      }
      :skip_ahead => {
        tab.click("Skip 10 minutes")
        minute += 10
      }
    }
  }
}

fn make_change(tab: BrowserTab, deed: Deed) {
  if deed == :move_card {
    return tab.press_in(card("Mai"), if shown(tab).0.has("Mai") { "1" } else { "4" })
  }

  tab.press("n")
  for control in ["Hot stones", "Add walk-in"] { tab.click(control) }
}

// Returns the change that should have been reached, or else checks what was said instead.
fn pass_on(
  tab: BrowserTab,
  edit from: List<Change>,
  edit to: List<Change>,
  minute: Int,
  verb: Str,
) -> Change? {
  said = tab.texts(css("#caption"))[0]
  change = copy from.last() else {
    expect said == "There's nothing to {verb}."
    return none
  }

  if minute - change.minute > 5 {
    expect said == "It's too late to {verb} that."
    return none
  }

  to.push(change)
  from.pop()
}

// Lan's rest ends at 9:01, and Dũng's booking lapses at 9:02.
fn open_just_before_news() -> BrowserTab {
  now = minute_of(WallClock.now())
  var day = practice_day(now - 103)
  _ = day.apply(:move_card(lan, :finish), now - 9)
  _ = day.tick(now)
  tab = open_saved(text_to_save(day))
  tab.press("v")
  tab
}

type Slip = move_lan | move_dung | rename_lan | undo | redo | minute_passes
type Slips = List<Slip> where it.size <= 8

test "whatever is undone or redone, each tab tells of a rest's end or a lapse once" (slips: Slips) {
  set_time_limit(120s)
  expect_news_once(slips)
}

test "a rest's end is told once, even if Undo took it away for a while or changed its name" {
  expect_news_once(
    each<List<Slip>>(
      [:move_lan, :move_lan, :minute_passes, :undo, :undo, :redo, :redo],
      [:rename_lan, :minute_passes, :minute_passes, :minute_passes, :undo, :redo],
    )
  )
}

fn expect_news_once(slips: [Slip]) {
  (tab, _) = (open_just_before_news(), open_tab("/"))
  var minute = 0
  for slip in slips.list() + [:minute_passes, :undo, :redo] {
    (told, was_resting) = (times_said(" has rested"), tab.is_visible(css("#lane-resting .name")))
    make_slip(tab, slip)
    wait(1s)
    if slip == :minute_passes { minute += 1 }
    if told == 0 and slip == :minute_passes and was_resting {
      expect times_said(" has rested") == 2
    } else if told == 0 and tab.has_text(css("#caption"), " has rested") {
      // A rest was put back that's over by now. The other tab may only say where the card is.
      expect slip is :undo | :redo and 1 <= times_said(" has rested") <= 2
    } else {
      expect times_said(" has rested") == told
    }

    expect times_said("was never begun") == if minute < 2 { 0 } else { 2 }
  }

  lapses = diary(tab).filter(it => it.contains("was never begun")).map(it => it.cut(' ').0)
  expect lapses.join(" ") == if minute < 2 { "" } else { "9:02" }
}

fn make_slip(tab: BrowserTab, slip: Slip) {
  match slip {
    :move_lan | :move_dung => {
      target = if slip == :move_lan { css("#card-{lan}") } else { card("Dũng") }
      tab.press_in(target, if tab.name_of(target).contains("Away.") { "1" } else { "4" })
    }
    :rename_lan => {
      name = tab.texts(css("#card-{lan} .name"))[0]
      tab.click(role(:tab, "Team"))
      tab.click("Edit {name}")
      tab.type("Name", "{name}h")
      tab.press("enter")
      tab.click(role(:tab, "Board"))
    }
    :undo => tab.press("ctrl+z")
    :redo => tab.press("ctrl+shift+z")
    :minute_passes => press_at(tab, WallClock.slept + 1m, "c")
  }
}
