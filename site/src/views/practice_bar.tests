import test_tabs { BrowserTab, css, open_tab, role, wait }
import ../desk_helpers { card, heard, lanes, open_after_update, open_saved, pass_save }

with test_tabs

fn begin_own_board(tab: BrowserTab) {
  tab.click("Use your own team")
  tab.click("Begin")
}

fn add_therapist(tab: BrowserTab, name: Str) {
  tab.click("Add a therapist")
  tab.type("Name", name)
  tab.press("enter")
}

test "a practice day's clock can be put forward, and the day begun again" {
  tab = open_tab("/")
  tab.click("Skip 10 minutes")
  expect heard(tab)
    == "It's 9:10. Minh has rested and is available. Chú Khoa can start with Minh. Press S."
  tab.reload()
  expect tab.texts(css(".clock")) == ["9:10"]
  tab.click("Start it again")
  expect tab.texts(css(".clock")) == ["9:00"]
  expect lanes(tab) == "Mai Dũng Tuấn | Lan Hoa | Minh | Thảo"
}

test "a real board begins empty, at the real time, and every screen says what it lacks" {
  set_time_limit(120s)
  tab = open_tab("/")
  tab.press_in(card("Mai"), "4")
  tab.click("Skip 10 minutes")
  begin_own_board(tab)
  expect tab.texts(css(".clock")) == ["9:00"] and tab.is_focused("Add a therapist")
  for (key, answer) in [
    ("t", "There's nobody on the team yet."),
    ("b", "There's nobody on the team yet."),
    ("y", "No walk-in has been taken yet."),
    ("c", "There's nobody on the team yet."),
    ("ctrl+z", "There's nothing to undo."),
  ] {
    tab.press(key)
    expect heard(tab) == answer
  }

  for (screen, text) in [
    ("Bookings", "No bookings are coming up."),
    ("Paid minutes", "There's nobody on the team yet."),
    ("Diary", "Nothing has happened yet."),
    ("Board", "Go back to practice"),
  ] {
    tab.click(role(:tab, screen))
    expect tab.has_text(role(:tabpanel), text)
  }
}

test "a new team takes its first walk-in" {
  tab = open_tab("/")
  begin_own_board(tab)
  add_therapist(tab, "An")
  for key in ["c", "1", "n", "enter"] { tab.press(key) }
  expect heard(tab) == "An takes client 1: body massage, 60 minutes, until 10:00."
}

test "a tab that still shows the practice can't erase a real board" {
  (tab, other) = (open_tab("/"), open_tab("/", browser: "other"))
  begin_own_board(other)
  add_therapist(other, "An")
  pass_save(other, tab, is_heard: false)
  tab.click("Start it again")
  tab.reload()
  expect lanes(tab) == " |  |  | An"
}

type Damaged = before_opening | before_update | while_open

fn open_damaged(damaged: Damaged) -> BrowserTab {
  match damaged {
    :before_opening => open_saved("damaged")
    :before_update => open_after_update("damaged")
    :while_open => {
      tab = open_tab("/")
      tab.store(:unsent, "fair-turns", "damaged")
      tab
    }
  }
}

test "a saved board that can't be read is reported, and kept" {
  tab = open_damaged(each<Damaged>(:before_opening, :before_update))
  expect tab.has_text(role(:alert), "The saved board couldn't be read")
  tab.press_in(card("Mai"), "4")
  expect tab.stored(:unsent, "fair-turns.unread") == "damaged"
}

test "the warning is said aloud, and doesn't go away by itself" {
  tab = open_damaged(each<Damaged>(:before_opening, :before_update))
  wait(6m)
  expect tab.is_visible(css(".alert", showing: "The saved board couldn't be read"))
  expect tab.texts(css("[aria-live] p"))[0].starts_with("The saved board couldn't be read")
}

type Meanwhile = time_passes | card_moves | reload | restart_practice
type Meanwhiles = List<Meanwhile> where it.size <= 3

test "whatever happens on the practice day, the warning stays until a real board is begun" (
  damaged: Damaged,
  deeds: Meanwhiles,
) {
  tab = open_damaged(damaged)
  expect heard(tab).starts_with("The saved board couldn't be read")
  for deed in deeds {
    match deed {
      :time_passes => tab.click("Skip 10 minutes")
      :card_moves => tab.press_in(card("Mai"), "4")
      :reload => tab.reload()
      :restart_practice => tab.click("Start it again")
    }

    expect tab.count(css(".alert")) == 1
  }

  begin_own_board(tab)
  expect tab.count(css(".alert")) == 0 and tab.stored(:unsent, "fair-turns.unread") == "damaged"
}

test "news that comes while a question is open is read when it's answered" {
  tab = open_tab("/")
  tab.click("Use your own team")
  wait(6m)
  expect tab.count(css(".page > [aria-live] p")) == 0
  tab.press("escape")
  expect heard(tab).starts_with("Minh has rested")
}
