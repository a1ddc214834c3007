import test_tabs { BrowserTab, css, open_tab, role, wait }
import ../desk_helpers { card, heard, lanes, open_with_no_queue, pass_save }

with test_tabs

fn begin_own_board(tab: BrowserTab) {
  tab.click("Use your own team")
  tab.click("Begin")
}

fn add_therapist(tab: BrowserTab, name: Str) {
  tab.click("Add a therapist")
  tab.type("Name", name)
  tab.press("enter")
}

test "a practice day's clock can be put forward, and the day begun again" {
  tab = open_tab("/")
  tab.click("Skip 10 minutes")
  expect heard(tab)
    == "It's 9:10. Minh has rested and is available. Chú Khoa can start with Minh. Press S."
  tab.reload()
  expect tab.texts(css(".clock")) == ["9:10"]
  tab.click("Start it again")
  expect tab.texts(css(".clock")) == ["9:00"]
  expect lanes(tab) == "Mai Dũng Tuấn | Lan Hoa | Minh | Thảo"
}

test "skipping ahead tells each piece of news once, and a new practice day tells it afresh" {
  tab = open_with_no_queue(away: [])
  time_is_up = "Time is up for Lan's client."
  for news in ["9:10. Minh has rested and is available.", "9:20. {time_is_up}", "9:30."] {
    tab.click("Skip 10 minutes")
    expect heard(tab) == "It's {news}"
  }

  tab.reload()
  expect heard(tab) == time_is_up
  tab.click("Start it again")
  expect heard(tab) == "A new practice day has begun."
  for _ in 0..2 { tab.click("Skip 10 minutes") }
  expect heard(tab) == "It's 9:20. {time_is_up} Chú Khoa can start with Minh. Press S."
}

test "a real board begins empty, at the real time, and every screen says what it lacks" {
  set_time_limit(120s)
  tab = open_tab("/")
  tab.press_in(card("Mai"), "4")
  tab.click("Skip 10 minutes")
  begin_own_board(tab)
  expect tab.texts(css(".clock")) == ["9:00"] and tab.is_focused("Add a therapist")
  for (key, answer) in [
    ("t", "There's nobody on the team yet."),
    ("b", "There's nobody on the team yet."),
    ("y", "No walk-in has been taken yet."),
    ("c", "There's nobody on the team yet."),
    ("ctrl+z", "There's nothing to undo."),
  ] {
    tab.press(key)
    expect heard(tab) == answer
  }

  for (screen, text) in [
    ("Bookings", "No bookings are coming up."),
    ("Paid minutes", "There's nobody on the team yet."),
    ("Diary", "Nothing has happened yet."),
    ("Board", "Go back to practice"),
  ] {
    tab.click(role(:tab, screen))
    expect tab.has_text(role(:tabpanel), text)
  }
}

test "a new team takes its first walk-in" {
  tab = open_tab("/")
  begin_own_board(tab)
  add_therapist(tab, "An")
  for key in ["c", "1", "n", "enter"] { tab.press(key) }
  expect heard(tab) == "An takes client 1: body massage, 60 minutes, until 10:00."
}

test "a tab that still shows the practice can't erase a real board" {
  (tab, other) = (open_tab("/"), open_tab("/", browser: "other"))
  begin_own_board(other)
  add_therapist(other, "An")
  pass_save(other, tab, is_heard: false)
  tab.click("Start it again")
  tab.reload()
  expect lanes(tab) == " |  |  | An"
}

test "news that comes while a question is open is read when it's answered" {
  tab = open_tab("/")
  tab.click("Use your own team")
  wait(6m)
  expect tab.count(css(".page > [aria-live] p")) == 0
  tab.press("escape")
  expect heard(tab).starts_with("Minh has rested")
}
