// What Undo and Redo may change, and what they say.
import test_tabs { BrowserTab, css, open_tab, role, wait }
import ./desk_helpers { card, heard, lanes, open_with_no_queue }

with test_tabs

test "a treatment that began an hour ago can't be undone" {
  tab = open_with_no_queue(away: [])
  for key in ["n", "enter"] { tab.press(key) }
  wait(60m)
  tab.press_in(card("Tuấn"), "3")
  tab.press("ctrl+z")
  expect heard(tab)
    == "Undone: Tuấn finished, 60 paid minutes. Resting until 10:10. "
      + "Now Tuấn is with a client until 10:00."
  tab.press("ctrl+z")
  expect heard(tab) == "It's too late to undo that."
  expect tab.name_of(card("Tuấn")).starts_with("Tuấn. With a client. Place 7 in line.")
  tab.press("ctrl+shift+z")
  expect heard(tab) == "Done again: Tuấn finished, 60 paid minutes. Resting until 10:10."
  tab.press("p")
  expect heard(tab).contains("Tuấn 105;") and heard(tab).ends_with("In all, 300.")
}

test "it's too late to undo in the sixth minute" {
  tab = open_with_no_queue(away: ["Mai"])
  wait(6m)
  tab.press("ctrl+z")
  expect heard(tab) == "It's too late to undo that."
  expect lanes(tab) == "Dũng Minh Tuấn | Lan Hoa |  | Mai Thảo"
}

test "the time to redo runs from the change, and not from its Undo" {
  tab = open_with_no_queue(away: [])
  tab.press_in(card("Lan"), "3")
  wait(3m)
  tab.press("ctrl+z")
  wait(3m)
  for _ in 0..2 {
    tab.press("ctrl+shift+z")
    expect heard(tab) == "It's too late to redo that."
    expect lanes(tab) == "Mai Dũng Minh Tuấn | Lan Hoa |  | Thảo"
  }
}

test "Undo says where the card is, and doesn't repeat the end of a rest" {
  tab = open_with_no_queue(away: ["Mai"])
  wait(5m)
  expect heard(tab) == "Minh has rested and is available."
  tab.click("Undo")
  expect heard(tab) == "Undone: Mai is away. Now Mai is available." and tab.is_focused(card("Mai"))
  expect lanes(tab) == "Mai Dũng Minh Tuấn | Lan Hoa |  | Thảo"
  expect diary(tab)[..2]
    == ["9:05 Minh has rested and is available.", "9:00 Chú Khoa left the queue."]
}

test "nor does Redo repeat it, in this tab or in another" {
  (tab, other) = (open_with_no_queue(away: []), open_tab("/"))
  tab.press_in(card("Lan"), "3")
  wait(3m)
  tab.press("ctrl+z")
  wait(2m)
  tab.press("ctrl+shift+z")
  expect heard(tab) == "Done again: Lan finished, 60 paid minutes. Resting until 9:10."
  expect heard(other) == "The board was changed in another tab. Lan is resting until 9:10."
}

fn diary(tab: BrowserTab) -> List<Text> {
  tab.click(role(:tab, "Diary"))
  tab.texts(css(".diary li"))
}

type Pause = Int where 1 <= it <= 6
type Deed = move_card | queue_client | undo | redo | pause(Pause) | skip_ahead
type Deeds = List<Deed> where it.size <= 10

// Who is away and how many are waiting, which time alone never changes.
type Shown = (List<Text>, Int)

data Change { minute: Int, before: Shown, after: Shown }

fn shown(tab: BrowserTab) -> Shown {
  (tab.texts(css("#lane-away .name")), tab.count(css(".queue li")))
}

test "any run of Undo and Redo reaches just the changes of the last 5 minutes" (deeds: Deeds) {
  set_time_limit(120s)
  tab = open_tab("/")
  var minute = 0, done = List<Change>(), undone = List<Change>()
  for deed in [Deed.move_card].list() + deeds + [:redo, :undo, :undo] {
    before = shown(tab)
    match deed {
      :move_card | :queue_client => {
        make_change(tab, deed)
        done.push(Change { minute, before, after: shown(tab) })
        undone.clear()
      }
      :undo => {
        tab.press("ctrl+z")
        expect shown(tab)
          == (pass_on(tab, edit done, edit undone, minute, "undo")?.before else before)
      }
      :redo => {
        tab.press("ctrl+shift+z")
        expect shown(tab)
          == (pass_on(tab, edit undone, edit done, minute, "redo")?.after else before)
      }
      :pause(minutes) => {
        wait(1m * minutes)
        minute += minutes
      }
      :skip_ahead => {
        tab.click("Skip 10 minutes")
        minute += 10
      }
    }
  }
}

fn make_change(tab: BrowserTab, deed: Deed) {
  if deed == :move_card {
    return tab.press_in(card("Mai"), if shown(tab).0.has("Mai") { "1" } else { "4" })
  }

  tab.press("n")
  for control in ["Hot stones", "Add walk-in"] { tab.click(control) }
}

// Returns the change that should have been reached, or else checks what was said instead.
fn pass_on(
  tab: BrowserTab,
  edit from: List<Change>,
  edit to: List<Change>,
  minute: Int,
  verb: Str,
) -> Change? {
  said = tab.texts(css("#caption"))[0]
  change = copy from.last() else {
    expect said == "There's nothing to {verb}."
    return none
  }

  if minute - change.minute > 5 {
    expect said == "It's too late to {verb} that."
    return none
  }

  to.push(change)
  from.pop()
}
