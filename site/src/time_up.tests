// When the page says that time is up. Lan's treatment is due to end at 9:20.
import test_tabs { BrowserTab, css, open_tab, wait }
import ./desk_helpers { Listener, SleepyClock, card, heard, open_with_no_queue, sleep_device }
import ./state/voice { Speaker }
import ./state/wall_clock { WallClock }

with test_tabs, Speaker = Listener {}, WallClock = SleepyClock {}

const time_is_up = "Time is up for Lan's client."
const addition = "Lan adds 15 minutes for Cô Yến: body massage, 75 minutes, until 9:35."

fn press_at(tab: BrowserTab, past_nine: Duration, key: Str) -> Text {
  sleep_device(past_nine - WallClock.slept)
  tab.press_in(css("#card-1"), key)
  heard(tab)
}

test "an Undo that brings back an end which has passed says that time is up, once" {
  tab = open_with_no_queue(away: [])
  (key, undone) = each(("m", addition), ("3", "Lan finished, 60 paid minutes. Resting until 9:28."))
  _ = press_at(tab, 18m, key)
  news = "Undone: {undone} Now Lan is with a client until 9:20. {time_is_up}"
  expect press_at(tab, 22m, "ctrl+z") == news
  expect press_at(tab, 23m, "c") == news
}

test "one that comes before that end leaves it to the clock" {
  tab = open_with_no_queue(away: [])
  _ = press_at(tab, 18m, "m")
  expect press_at(tab, 19m, "ctrl+z") == "Undone: {addition} Now Lan is with a client until 9:20."
  expect press_at(tab, 20m, "c") == time_is_up
}

test "M says so if the new end has come, though it was said of the old one" {
  tab = open_with_no_queue(away: [])
  expect press_at(tab, 35m, "m") == "{addition} {time_is_up}"
  expect press_at(tab, 35m, "m")
    == "Lan adds 15 minutes for Cô Yến: body massage, 90 minutes, until 9:50."
}

test "so does Redo" {
  tab = open_with_no_queue(away: [])
  for key in ["m", "ctrl+z"] { _ = press_at(tab, 32m, key) }
  expect press_at(tab, 36m, "ctrl+shift+z") == "Done again: {addition} {time_is_up}"
}

test "it's said in Vietnamese too" {
  tab = open_with_no_queue(away: [])
  tab.click("Tiếng Việt")
  expect press_at(tab, 35m, "m").ends_with("75 phút, đến 9:35. Khách của Lan đã hết giờ.")
}
