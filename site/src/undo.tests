// What Undo and Redo may change, and what they say.
import test_tabs { wait }
import ./desk_helpers { card, heard, lanes, open_with_no_queue }

with test_tabs

test "a treatment that began an hour ago can't be undone" {
  tab = open_with_no_queue(away: [])
  for key in ["n", "enter"] { tab.press(key) }
  wait(60m)
  tab.press_in(card("Tuấn"), "3")
  tab.press("ctrl+z")
  expect heard(tab).starts_with("Undone: Tuấn finished, 60 paid minutes. Resting until 10:10.")
  tab.press("ctrl+z")
  expect heard(tab) == "It's too late to undo that."
  expect tab.name_of(card("Tuấn")).starts_with("Tuấn. With a client. Place 7 in line.")
  tab.press("ctrl+shift+z")
  expect heard(tab) == "Done again: Tuấn finished, 60 paid minutes. Resting until 10:10."
  tab.press("p")
  expect heard(tab).contains("Tuấn 105;") and heard(tab).ends_with("In all, 300.")
}

test "it's too late to undo in the sixth minute" {
  tab = open_with_no_queue(away: ["Mai"])
  wait(6m)
  tab.press("ctrl+z")
  expect heard(tab) == "It's too late to undo that."
  expect lanes(tab) == "Dũng Minh Tuấn | Lan Hoa |  | Mai Thảo"
}

test "the time to redo runs from the change, and not from its Undo" {
  tab = open_with_no_queue(away: [])
  tab.press_in(card("Lan"), "3")
  wait(3m)
  tab.press("ctrl+z")
  wait(3m)
  for _ in 0..2 {
    tab.press("ctrl+shift+z")
    expect heard(tab) == "It's too late to redo that."
    expect lanes(tab) == "Mai Dũng Minh Tuấn | Lan Hoa |  | Thảo"
  }
}
