// What the board says just after the date has jumped, as it does when a device wakes.
import test_tabs { css, open_tab, wait }
import ./desk_helpers {
  SleepyClock, ask_whose_turn, card, diary, dung_is_next, heard, lanes, marked, minh_is_next,
  open_with_no_queue, pass_save, sleep_device, take_half_hour_walk_in,
}
import ./state/wall_clock { WallClock }

with test_tabs, WallClock = SleepyClock {}

test "T agrees with a walk-in as soon as the device wakes" {
  tab = open_with_no_queue(away: ["Mai"])
  sleep_device(41m)
  expect ask_whose_turn(tab) == (minh_is_next, ["Minh"])
  expect take_half_hour_walk_in(tab).starts_with("Minh takes client 8")
}

test "the mark catches up within a second of waking, with no key pressed" {
  tab = open_with_no_queue(away: ["Mai"])
  tab.focus(card("Minh"))
  sleep_device(6m)
  wait(1s)
  expect marked(tab) == ["Minh"] and tab.texts(css(".clock")) == ["9:06"]
  expect heard(tab) == "Minh has rested and is available." and tab.is_focused(card("Minh"))
}

test "T and the mark follow a clock that's put back" {
  tab = open_with_no_queue(away: ["Mai"])
  sleep_device(6m)
  wait(1m)
  expect marked(tab) == ["Minh"]
  sleep_device(-3m)
  expect ask_whose_turn(tab) == (dung_is_next, ["Dũng"])
}

test "a form that's opened on waking names who would really start" {
  tab = open_with_no_queue(away: ["Mai"])
  tab.focus(card("Minh"))
  sleep_device(6m)
  tab.press("n")
  expect tab.texts(css("#outcome"))[0].starts_with("Minh can start now.")
  tab.press("enter")
  expect heard(tab).starts_with("Minh takes client 8") and tab.is_focused(card("Minh"))
}

test "a card that's sent to a client on waking goes by the real time" {
  tab = open_tab("/")
  sleep_device(15m)
  (name, news) = each(("Minh", "Minh takes Chú Khoa"), ("Dũng", "Dũng takes Chị Hạnh, who booked"))
  tab.press_in(card(name), "2")
  expect heard(tab).starts_with(news) and tab.is_focused(card(name))
}

test "a treatment that's finished on waking has its whole rest" {
  tab = open_tab("/")
  sleep_device(4m)
  tab.press_in(card("Lan"), "3")
  expect heard(tab) == "Lan finished, 60 paid minutes. Resting until 9:14."
}

test "on waking, one card's key doesn't start another's client" {
  tab = open_tab("/")
  tab.press("n")
  tab.click("Hot stones")
  tab.click("Add walk-in")
  tab.press_in(card("Thảo"), "1")
  expect heard(tab).ends_with("Client 8 can start with Thảo. Press S.")

  // By now Minh has rested, and his client came first.
  sleep_device(5m)
  tab.press("2")
  expect lanes(tab) == "Mai Dũng Thảo Minh Tuấn | Lan Hoa |  | "
}

test "a tab that slept through another's change goes by it, and by the time" {
  (tab, other) = (open_with_no_queue(away: ["Dũng"]), open_tab("/", browser: "other"))
  other.click("Remove Chú Khoa")
  for name in ["Dũng", "Mai", "Minh"] { other.press_in(card(name), "4") }
  other.press_in(card("Thảo"), "3")
  sleep_device(6m)
  wait(1m)
  pass_save(other, tab, is_heard: false)
  sleep_device(5m)
  tab.press("t")
  wait(1s)
  expect tab.texts(css("[aria-live] p")).any(it => it.starts_with("Thảo has the next turn."))
  expect marked(tab) == ["Thảo"]
}

test "a tab that slept through a rest's end gives it the minute at which another saw it" {
  (tab, other) = (open_tab("/"), open_tab("/", browser: "other"))
  sleep_device(5m)
  other.press("t")
  WallClock.slept += 7m
  tab.store(:local, "fair-turns-ticks", other.stored(:local, "fair-turns-ticks"), is_heard: false)
  expect heard(tab).starts_with("Minh has rested and is available.")
  expect diary(tab)[0] == "9:05 Minh has rested and is available."
}

test "whether a finish is too early goes by the real time, even if the clock was put back" {
  tab = open_with_no_queue(away: [])
  (slept, news) = each(
    (33m, "Hoa finished, 90 paid minutes. Resting until 9:43."),
    (-20m, "Hoa has worked 0 of 90 minutes."),
  )
  sleep_device(slept)
  tab.press_in(card("Hoa"), "3")
  expect heard(tab) == news
}
