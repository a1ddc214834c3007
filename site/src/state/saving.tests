// What's kept in the browser, and that the boards of earlier versions still open.
import test_tabs { BrowserTab, css, open_tab, role, wait }
import ../desk_helpers {
  card, diary, heard, lanes, open_after_update, open_saved, open_with_no_queue,
}

with test_tabs

test "a change that can't be saved is reported" {
  tab = open_tab("/")
  tab.set_storage_full(true)
  tab.press_in(card("Mai"), "4")
  expect tab.has_text(role(:alert), "couldn't be saved")
}

test "changes that can't be saved stay on the board" {
  tab = open_tab("/")
  tab.press_in(card("Mai"), "4")
  tab.set_storage_full(true)
  for name in ["Dũng", "Tuấn"] { tab.press_in(card(name), "4") }
  tab.press("t")
  wait(6m)
  expect lanes(tab) == "Minh | Lan Hoa |  | Mai Dũng Thảo Tuấn"
}

// A browser that's killed can lose the last minute of every area but :unsent.
test "a change that has been announced outlasts a power cut" {
  tab = open_tab("/")
  tab.press_in(card("Mai"), "4")
  wait(2m)
  on_disk = tab.stored(:local, "fair-turns")
  tab.press_in(card("Lan"), "3")
  expect heard(tab).starts_with("Lan finished, 60 paid minutes.")
  tab.store(:local, "fair-turns", on_disk, is_heard: false)
  tab.reload()
  expect lanes(tab) == "Dũng Tuấn | Hoa | Lan Minh | Mai Thảo"
}

test "what time did to an untouched page keeps its minutes, before the next save and after it" {
  tab = open_with_no_queue(away: [])
  wait(110m)
  tab.reload()
  expect heard(tab) == "Time is up for Lan's client. Time is up for Hoa's client."
  tab.press_in(card("Mai"), "4")
  tab.reload()
  expect diary(tab)[..4] == [
    "10:50 Mai is away.",
    "10:45 The booking for Chị Hạnh at 9:45 was never begun. Dũng is no longer held.",
    "9:05 Minh has rested and is available.",
    "9:00 Chú Khoa left the queue.",
  ]
}

// The practice day, as the page saved it before the ids had their claims.
const first_version: Str = embed "golden/first_version.json"

test "a board that the first version saved is still read" {
  tab = open_after_update(first_version)
  expect lanes(tab) == "Dũng Tuấn | Lan Hoa | Minh | Mai Thảo"
  expect tab.name_of(card("Lan")) == "Lan. With a client. Place 4 in line. Body massage until 9:20."
  tab.click(role(:tab, "Diary"))
  expect tab.has_text(css(".diary"), "Passed over, keeping their place: Mai, Dũng, Thảo, and Lan.")
}

test "the first version's treatments can be lengthened, though they name no client" {
  tab = open_after_update(first_version)
  tab.press_in(card("Lan"), "m")
  expect heard(tab) == "Lan adds 15 minutes: body massage, 75 minutes, until 9:35."
}

test "an earlier version's board is carried on from, even if there's no room to copy it" {
  tab = open_after_update(first_version, is_storage_full: each(false, true))
  tab.set_storage_full(false)
  for name in ["Dũng", "Tuấn"] {
    tab.press_in(card(name), "4")
    tab.reload()
  }

  expect lanes(tab) == " | Lan Hoa | Minh | Mai Dũng Thảo Tuấn"
}

type Damaged = before_opening | before_update | while_open

fn open_damaged(damaged: Damaged) -> BrowserTab {
  match damaged {
    :before_opening => open_saved("damaged")
    :before_update => open_after_update("damaged")
    :while_open => {
      tab = open_tab("/")
      tab.store(:unsent, "fair-turns", "damaged")
      tab
    }
  }
}

test "a saved board that can't be read is reported, and kept" {
  tab = open_damaged(each<Damaged>(:before_opening, :before_update))
  expect tab.has_text(role(:alert), "The saved board couldn't be read")
  tab.press_in(card("Mai"), "4")
  expect tab.stored(:unsent, "fair-turns.unread") == "damaged"
}

test "the warning of an unreadable board is said aloud, and doesn't go away by itself" {
  tab = open_damaged(each<Damaged>(:before_opening, :before_update))
  wait(6m)
  expect tab.is_visible(css(".alert", showing: "The saved board couldn't be read"))
  expect tab.texts(css("[aria-live] p"))[0].starts_with("The saved board couldn't be read")
}

type Meanwhile = time_passes | card_moves | reload | restart_practice
type Meanwhiles = List<Meanwhile> where it.size <= 3

test "the warning of an unreadable board stays until a real one is begun, come what may" (
  damaged: Damaged,
  deeds: Meanwhiles,
) {
  tab = open_damaged(damaged)
  expect heard(tab).starts_with("The saved board couldn't be read")
  for deed in deeds {
    match deed {
      :time_passes => tab.click("Skip 10 minutes")
      :card_moves => tab.press_in(card("Mai"), "4")
      :reload => tab.reload()
      :restart_practice => tab.click("Start it again")
    }

    expect tab.count(css(".alert")) == 1
  }

  for button in ["Use your own team", "Begin"] { tab.click(button) }
  expect tab.count(css(".alert")) == 0 and tab.stored(:unsent, "fair-turns.unread") == "damaged"
}

test "a page that opens on an unreadable board warns of that before it gives any news" {
  tab = open_damaged(:before_opening)
  for _ in 0..2 { tab.click("Skip 10 minutes") }
  tab.reload()
  expect heard(tab).starts_with("Time is up for Lan's client.")
  expect tab.texts(css("[aria-live] p"))[0].starts_with("The saved board couldn't be read")
}
