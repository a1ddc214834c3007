import test_tabs { css, open_tab, role, wait }
import ../desk_helpers {
  card, heard, lanes, open_after_update, open_saved, pass_save, text_to_save,
}
import ../rules/board { max_work_kept }
import ../rules/helpers { body, booked_up_day, foot, together }
import ../rules/parties { Arrival }
import ../rules/treatments { Treatment }

with test_tabs

test "undoing a turn gives the place back, and it can be done again" {
  tab = open_tab("/")
  tab.press("ctrl+z")
  expect heard(tab) == "There's nothing to undo."
  for key in ["n", "enter", "ctrl+z"] { tab.press(key) }
  expect heard(tab).starts_with("Undone: Tuấn takes client 8") and tab.is_focused(card("Tuấn"))
  expect tab.name_of(card("Tuấn")) == "Tuấn. Available. Place 6 in line."
  tab.press("y")
  expect heard(tab).starts_with("At 8:48, Hoa took")
  tab.press("ctrl+shift+z")
  expect heard(tab).starts_with("Done again: Tuấn takes client 8")
  expect lanes(tab) == "Mai Dũng | Lan Hoa Tuấn | Minh | Thảo"
}

test "undo takes back what a person did, and not what the clock or a refusal did" {
  tab = open_tab("/")
  tab.press_in(card("Lan"), "3")
  tab.press("1")
  wait(5m)
  tab.click("Undo")
  expect heard(tab).starts_with("Undone: Lan finished, 60 paid minutes.")
  expect lanes(tab) == "Mai Dũng Minh Tuấn | Lan Hoa |  | Thảo"
  tab.press("p")
  expect heard(tab).ends_with("In all, 240.")
}

test "undo never erases what another tab has done, even if this one missed it" {
  (tab, other) = (open_tab("/"), open_tab("/", browser: "other"))
  tab.press_in(card("Mai"), "4")
  other.press_in(card("Thảo"), "1")
  pass_save(other, tab, is_heard: each(true, false))
  tab.press("ctrl+z")
  wait(1s)
  expect tab.texts(css("[aria-live] p")).has("There's nothing to undo.")
  expect lanes(tab) == "Mai Dũng Thảo Tuấn | Lan Hoa | Minh | "
}

test "a tab that missed another's change builds on it, and can't undo past it" {
  (tab, other) = (open_tab("/"), open_tab("/", browser: "other"))
  tab.press_in(card("Mai"), "4")
  other.press_in(card("Thảo"), "1")
  pass_save(other, tab, is_heard: false)
  tab.press_in(card("Tuấn"), "4")
  wait(1s)
  expect tab.texts(css("[aria-live] p")).has("Tuấn is away.")
  expect lanes(tab) == "Mai Dũng Thảo | Lan Hoa | Minh | Tuấn"
  for _ in 0..2 { tab.press("ctrl+z") }
  expect lanes(tab).starts_with("Mai Dũng Thảo")
}

test "a card that's moved by Undo in another tab is announced here" {
  (tab, other) = (open_tab("/"), open_tab("/"))
  other.press_in(card("Lan"), "3")
  other.press("ctrl+z")
  expect heard(tab) == "The board was changed in another tab. Lan is with a client until 9:20."
}

test "after too many changes in another tab to read out, each moved card is still told" {
  (tab, other) = (open_tab("/"), open_tab("/", browser: "other"))
  for key in "414141414".chars { other.press_in(card("Mai"), "{key}") }
  pass_save(other, tab)
  expect heard(tab) == "The board was changed in another tab. Mai is away."
}

test "a change that can't be saved is reported" {
  tab = open_tab("/")
  tab.set_storage_full(true)
  tab.press_in(card("Mai"), "4")
  expect tab.has_text(role(:alert), "couldn't be saved")
}

test "changes that can't be saved stay on the board" {
  tab = open_tab("/")
  tab.press_in(card("Mai"), "4")
  tab.set_storage_full(true)
  for name in ["Dũng", "Tuấn"] { tab.press_in(card(name), "4") }
  tab.press("t")
  wait(6m)
  expect lanes(tab) == "Minh | Lan Hoa |  | Mai Dũng Thảo Tuấn"
}

// A browser that's killed can lose the last minute of every area but :unsent.
test "a change that has been announced outlasts a power cut" {
  tab = open_tab("/")
  tab.press_in(card("Mai"), "4")
  wait(2m)
  on_disk = tab.stored(:local, "fair-turns")
  tab.press_in(card("Lan"), "3")
  expect heard(tab).starts_with("Lan finished, 60 paid minutes.")
  tab.store(:local, "fair-turns", on_disk, is_heard: false)
  tab.reload()
  expect lanes(tab) == "Dũng Tuấn | Hoa | Lan Minh | Mai Thảo"
}

// The practice day, as the page saved it before the ids had their claims.
const first_version: Str = embed "golden/first_version.json"

test "a board that the first version saved is still read" {
  tab = open_after_update(first_version)
  expect lanes(tab) == "Dũng Tuấn | Lan Hoa | Minh | Mai Thảo"
  expect tab.name_of(card("Lan")) == "Lan. With a client. Place 4 in line. Body massage until 9:20."
  tab.click(role(:tab, "Diary"))
  expect tab.has_text(css(".diary"), "Passed over, keeping their place: Mai, Dũng, Thảo, and Lan.")
}

test "its treatments can be lengthened, though they name no client" {
  tab = open_after_update(first_version)
  tab.press_in(card("Lan"), "m")
  expect heard(tab) == "Lan adds 15 minutes: body massage, 75 minutes, until 9:35."
}

test "that board is carried on from, even if there's no room to copy it" {
  tab = open_after_update(first_version, is_storage_full: each(false, true))
  tab.set_storage_full(false)
  for name in ["Dũng", "Tuấn"] {
    tab.press_in(card(name), "4")
    tab.reload()
  }

  expect lanes(tab) == " | Lan Hoa | Minh | Mai Dũng Thảo Tuấn"
}

// Twenty therapists, with all the work and diary that are kept, 60 bookings and a queue of 15.
fn largest_day(now: Minute) -> Day {
  var day = Day(), minute = now - 60 * (max_work_kept / 20 + 1)
  for id in 1..=20 {
    _ = day.apply(:add_therapist("Therapist {id}", Treatment.all.list()), minute)
    _ = day.apply(:move_card(id, :come_back), minute)
  }

  while minute < now {
    for _ in 0..20 {
      _ = day.apply(:walk_in("Nguyễn Thị Thu Hương", foot, none), minute)
    }

    for id in 1..=20 { _ = day.apply(:move_card(id, :finish), minute + 30) }
    minute += 60
    _ = day.tick(minute)
  }

  for n in 0..60 {
    _ = day.apply(:book(n % 20 + 1, "Mr Nam", foot, now + 120 + n * 30), now)
  }

  for _ in 0..35 { _ = day.apply(:walk_in("", body(60), none), now) }
  day
}

test "the largest board that's kept can still be worked" {
  set_time_limit(120s)
  saved = text_to_save(largest_day(minute_of(Clock.now())))
  expect saved.size < 1_500_000

  // After an update, the browser has to hold it twice.
  tab = if each(false, true) { open_after_update(saved) } else { open_saved(saved) }
  expect tab.count(css(".queue li")) == 15
  tab.press("t")
  expect heard(tab).starts_with("Nobody is available. The line: Therapist 1, with a client;")
  tab.press_in(card("Therapist 1"), "3")
  tab.click("Pay in full")
  expect heard(tab) == "Therapist 1 finished, 60 paid minutes. Resting until 9:10."
  tab.press("ctrl+z")
  expect heard(tab).ends_with("Now Therapist 1 is with a client until 10:00.")
  tab.click(role(:tab, "Bookings"))
  expect tab.is_visible("1–25 of 60")
}

// Ten parties of two to four join that queue, each with a client behind it.
fn largest_day_with_parties(now: Minute) -> Day {
  var day = largest_day(now)
  for n in 0..10 {
    party = List.filled_by(2 + n % 3, member => Arrival { order: body(45 + 15 * member) })
    for step in [together(party), :walk_in("", foot, none)] { _ = day.apply(step, now) }
  }

  day
}

test "so it can with a long queue of parties" {
  set_time_limit(120s)
  tab = open_saved(text_to_save(largest_day_with_parties(minute_of(Clock.now()))))
  expect tab.count(css(".queue li")) == 35
  tab.press("n")
  for _ in 0..3 { tab.click("Add a companion") }
  expected = tab.texts(css("#outcome"))[0]
  tab.press("enter")
  expect heard(tab).ends_with("are waiting together. {expected}") and expected.starts_with("About ")
  tab.press_in(card("Therapist 20"), "m")
  expect heard(tab)
    == "Therapist 20 adds 15 minutes for client 70: body massage, 75 minutes, until 10:15."
}

test "a board that's booked for a month gives the same waits, whoever waits for someone away" {
  set_time_limit(120s)
  (is_away_awaited, waiting) = each((true, 14), (false, 13))
  tab = open_saved(text_to_save(booked_up_day(minute_of(Clock.now()), is_away_awaited)))
  tab.press("e")
  expect heard(tab).starts_with(
    "{waiting} clients are waiting. For a new client, at 60 minutes: Body massage, about 64 minutes."
  )
}

// The first 20 treatments of February 23 have made way for later ones.
test "a day whose work is no longer all kept isn't passed off as whole" {
  set_time_limit(120s)
  tab = open_saved(text_to_save(largest_day(minute_of(Clock.now()))))
  tab.click(role(:tab, "Paid minutes"))
  tab.type("Day", "2027-02-23")
  expect tab.texts(role(:alert)).any(it => it.starts_with("Some of this day's treatments"))
  expect tab.is_disabled("Download as a spreadsheet")
  tab.type("Day", "2027-02-24")
  expect tab.texts(css("h2")) == ["14,400 paid minutes on February 24, 2027"]
  expect tab.count(css(".alert")) == 0 and tab.is_enabled("Download as a spreadsheet")
}
