// Finishing a treatment before half of its time has passed.
import test_tabs { BrowserTab, css, open_tab, role, wait }
import ../desk_helpers { Listener, card, heard, lanes, open_with_no_queue }
import ../state/voice { Speaker }

with test_tabs, Speaker = Listener {}

fn expect_question(tab: BrowserTab, question: Str) {
  expect heard(tab) == question and tab.is_visible(role(:dialog, question))
  expect tab.texts(css("dialog [aria-live] p")).last() == question
  expect tab.texts(css("dialog button")) == ["Pay the minutes worked", "Pay in full", "Cancel"]
  expect tab.is_focused("Cancel")
}

fn paid(tab: BrowserTab) -> Text {
  tab.press("p")
  heard(tab)
}

test "an early finish by key, menu or drag asks first, and Cancel changes nothing" {
  set_time_limit(120s)
  tab = open_with_no_queue(away: [])
  tab.press_in(card("Mai"), "v")
  match each("key", "menu", "drag") {
    "key" => tab.press_in(card("Hoa"), "3")
    "menu" => for target in [card("Hoa"), role(:menuitem, "Finish, and rest")] { tab.click(target) }
    else => tab.drag(card("Hoa"), css("#lane-resting"))
  }

  expect_question(tab, "Hoa has worked 12 of 90 minutes.")
  expect Speaker.speak.calls.last()?.args.text == "Hoa has worked 12 of 90 minutes."
  tab.press(each("escape", "enter"))
  expect lanes(tab) == "Mai Dũng Tuấn | Lan Hoa | Minh | Thảo" and tab.is_focused(card("Hoa"))
  expect paid(tab).ends_with("In all, 240.")
}

test "an early finish goes by the time of its answer, and the whole rest follows" {
  tab = open_with_no_queue(away: [])
  tab.press_in(card("Hoa"), "3")
  (delay, answer, news) = each(
    (0m, "Pay in full", "Hoa finished, 90 paid minutes. Resting until 9:10."),
    (2m, "Pay the minutes worked", "Hoa finished, 14 paid minutes. Resting until 9:12."),
    (40m, "Pay the minutes worked", "Hoa finished, 52 paid minutes. Resting until 9:50."),
  )
  wait(delay)
  tab.click(answer)
  expect heard(tab) == news and tab.is_focused(card("Hoa"))
}

test "a finish asks nothing once half of the time has passed" {
  tab = open_with_no_queue(away: [])
  wait(32m)
  tab.press_in(card("Hoa"), "3")
  expect_question(tab, "Hoa has worked 44 of 90 minutes.")
  tab.press("escape")
  wait(1m)
  tab.press("3")
  expect heard(tab) == "Hoa finished, 90 paid minutes. Resting until 9:43."
}

test "half of 45 minutes has passed after 23, and not after 22" {
  tab = open_with_no_queue(away: [])
  tab.press("n")
  for control in ["45", "Add walk-in"] { tab.click(control) }
  wait(22m)
  tab.press("3")
  expect_question(tab, "Tuấn has worked 22 of 45 minutes.")
  tab.press("escape")
  wait(1m)
  tab.press("3")
  expect heard(tab) == "Tuấn finished, 45 paid minutes. Resting until 9:33."
}

test "an answer about an early finish ends no treatment but the one that was asked about" {
  (tab, other) = (open_with_no_queue(away: []), open_tab("/"))
  tab.press_in(card("Hoa"), "3")
  other.press_in(card("Hoa"), "enter")
  for key in ["down", "enter"] { other.press(key) }
  wait(10m)
  if each(true, false) {
    other.press("n")
    for control in ["Hot stones", "30", "Add walk-in"] { other.click(control) }
    expect heard(other).starts_with("Hoa takes client 8: hot stones, 30 minutes, until 9:40.")
  }

  before = other.name_of(card("Hoa"))
  tab.click(each("Pay in full", "Pay the minutes worked"))
  expect heard(tab) == "That treatment is no longer under way, so nothing was changed."
  expect tab.name_of(card("Hoa")) == before and tab.is_focused(card("Hoa"))
  expect paid(tab).contains("Hoa 57;")
}

test "an answer about an early finish pays for no length that the question didn't give" {
  (tab, other) = (open_with_no_queue(away: []), open_tab("/"))
  tab.press_in(card("Hoa"), "3")
  other.press_in(card("Hoa"), "m")
  wait(1s)
  tab.click(each("Pay in full", "Pay the minutes worked"))
  expect heard(tab)
    == "That treatment's length was changed in another tab, so it's still under way. Finish it again."
  tab.press("3")
  expect_question(tab, "Hoa has worked 12 of 105 minutes.")
}

test "an early finish asks its question in Vietnamese too" {
  tab = open_with_no_queue(away: [])
  tab.click("Tiếng Việt")
  tab.press_in(card("Hoa"), "3")
  expect heard(tab) == "Hoa đã làm 12 trong 90 phút."
  expect tab.texts(css("dialog button")) == ["Tính số phút đã làm", "Tính đủ cả suất", "Hủy"]
}
