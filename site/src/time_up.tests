// When the page says that time is up. Lan's treatment is due to end at 9:20.
import test_tabs { BrowserTab, css, open_tab, wait }
import ./desk_helpers {
  Listener, SleepyClock, card, heard, open_with_no_queue, press_at, sleep_device, times_said,
}
import ./state/voice { Speaker }
import ./state/wall_clock { WallClock }

with test_tabs, Speaker = Listener {}, WallClock = SleepyClock {}

const time_is_up = "Time is up for Lan's client."
const addition = "Lan adds 15 minutes for Cô Yến: body massage, 75 minutes, until 9:35."

fn open_on_lan() -> BrowserTab {
  tab = open_with_no_queue(away: [])
  tab.focus(card("Lan"))
  tab
}

test "an Undo that brings back an end which has passed says that time is up, once" {
  tab = open_on_lan()
  (key, undone) = each(("m", addition), ("3", "Lan finished, 60 paid minutes. Resting until 9:28."))
  press_at(tab, 18m, key)
  news = "Undone: {undone} Now Lan is with a client until 9:20. {time_is_up}"
  expect press_at(tab, 22m, "ctrl+z") == news
  expect press_at(tab, 23m, "c") == news
}

test "an Undo that brings back an end still to come leaves the clock to say that time is up" {
  tab = open_on_lan()
  press_at(tab, 18m, "m")
  expect press_at(tab, 19m, "ctrl+z") == "Undone: {addition} Now Lan is with a client until 9:20."
  expect press_at(tab, 20m, "c") == time_is_up
}

test "M says that time is up if the new end has come, though that was said of the old one" {
  tab = open_on_lan()
  expect press_at(tab, 35m, "m") == "{addition} {time_is_up}"
  expect press_at(tab, 35m, "m")
    == "Lan adds 15 minutes for Cô Yến: body massage, 90 minutes, until 9:50."
}

test "Redo says that time is up if the end that it brings back has come" {
  tab = open_on_lan()
  for key in ["m", "ctrl+z"] { press_at(tab, 32m, key) }
  expect press_at(tab, 36m, "ctrl+shift+z") == "Done again: {addition} {time_is_up}"
}

test "a page that opens after a treatment's end says that time is up" {
  open_with_no_queue(away: []).close()
  sleep_device(25m)
  expect heard(open_tab("/")) == "Minh has rested and is available. {time_is_up}"
}

test "a second tab says that time is up after the first undoes added minutes" {
  (tab, other) = (open_on_lan(), open_tab("/"))
  press_at(tab, 18m, "m")
  press_at(tab, 22m, "ctrl+z")
  expect heard(other) == "The board was changed in another tab. {time_is_up}"
}

test "time is said to be up again if the clock is put back, and reaches the end again" {
  tab = open_on_lan()
  press_at(tab, 20m, "c")
  for minute in [19m, 20m] { press_at(tab, minute, "c") }
  expect tab.count(css("[aria-live] p"), showing: time_is_up) == 2
}

test "that time is up is said in Vietnamese too" {
  tab = open_with_no_queue(away: [])
  tab.click("Tiếng Việt")
  tab.focus(card("Lan"))
  expect press_at(tab, 35m, "m").ends_with("75 phút, đến 9:35. Khách của Lan đã hết giờ.")
}

type Deed = add_minutes | finish | undo | redo | soon_after | long_after | clock_put_back | reload
type Deeds = List<Deed> where it.size <= 8

// It's none unless Lan's card shows that time is up, and changes with her treatment's end.
fn overdue_card(tab: BrowserTab) -> Text? {
  if tab.count(css("#card-1.overdue")) == 1 { tab.name_of(card("Lan")) } else { none }
}

fn act(tab: BrowserTab, deed: Deed) {
  match deed {
    :add_minutes => tab.press_in(card("Lan"), "m")
    :finish => {
      tab.press_in(card("Lan"), "3")
      if tab.is_visible("Pay in full") { tab.click("Pay in full") }
    }
    :undo => tab.press("ctrl+z")
    :redo => tab.press("ctrl+shift+z")
    :soon_after => sleep_device(2m)
    :long_after => sleep_device(16m)
    :clock_put_back => sleep_device(-2m)
    :reload => tab.reload()
  }
}

test "each tab says that time is up just when its card comes to show that" (deeds: Deeds) {
  set_time_limit(120s)
  (tab, other) = (open_with_no_queue(away: []), open_tab("/"))
  tab.press("v")
  sleep_device(19m)
  wait(2s)
  for deed in deeds {
    (before, said) = (overdue_card(tab), times_said(time_is_up))
    act(tab, deed)
    wait(2s)
    after = overdue_card(tab)
    expect overdue_card(other) == after
    tabs_to_tell = if after is none {
      0
    } else if after != before {
      2
    } else if deed == :reload {
      1
    } else {
      0
    }

    expect times_said(time_is_up) - said == tabs_to_tell
  }
}
