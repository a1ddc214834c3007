import test_tabs { css, open_tab, wait }
import ../desk_helpers { card, heard, lanes }

with test_tabs

test "undoing a turn gives the place back, and it can be done again" {
  tab = open_tab("/")
  tab.press("ctrl+z")
  expect heard(tab) == "There's nothing to undo."
  for key in ["n", "enter", "ctrl+z"] { tab.press(key) }
  expect heard(tab).starts_with("Undone: Tuấn takes client 8") and tab.is_focused(card("Tuấn"))
  expect tab.name_of(card("Tuấn")) == "Tuấn. Available. Place 6 in line."
  tab.press("y")
  expect heard(tab).starts_with("At 8:48, Hoa took")
  tab.press("ctrl+shift+z")
  expect heard(tab).starts_with("Done again: Tuấn takes client 8")
  expect lanes(tab) == "Mai Dũng | Lan Hoa Tuấn | Minh | Thảo"
}

test "undo takes back what a person did, and not what the clock or a refusal did" {
  tab = open_tab("/")
  tab.press_in(card("Lan"), "3")
  tab.press("1")
  wait(6m)
  tab.click("Undo")
  expect heard(tab).starts_with("Undone: Lan finished, 60 paid minutes.")
  expect lanes(tab) == "Mai Dũng Minh Tuấn | Lan Hoa |  | Thảo"
  tab.press("p")
  expect heard(tab).ends_with("In all, 240.")
}

test "undo never erases what another tab has done, even if this one missed it" {
  (tab, other) = (open_tab("/"), open_tab("/", browser: "other"))
  tab.press_in(card("Mai"), "4")
  other.press_in(card("Thảo"), "1")
  tab.store(:local, "fair-turns", other.stored(:local, "fair-turns"), is_heard: each(true, false))
  tab.press("ctrl+z")
  wait(1s)
  expect tab.texts(css("[aria-live] p")).has("There's nothing to undo.")
  expect lanes(tab) == "Mai Dũng Thảo Tuấn | Lan Hoa | Minh | "
}
