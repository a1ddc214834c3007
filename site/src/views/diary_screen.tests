import test_tabs { css, open_tab, role }
import ../desk_helpers { card }

with test_tabs

test "the diary has the newest first, with the reasons for each skip" {
  tab = open_tab("/")
  tab.click(role(:tab, "Diary"))
  expect tab.texts(css(".diary li"))[..3] == [
    "8:57 Chú Khoa is waiting for Minh: acupressure, 60 minutes.",
    "8:55 Minh finished, 90 paid minutes. Resting until 9:05.",
    "8:50 Tuấn has rested and is available.",
  ]
  expect tab.texts(css(".reasons")).last()
    == "Minh doesn't give that treatment. Nobody lost their place."
}

// The practice day begins with 29 entries.
test "a long diary is shown a part at a time" {
  set_time_limit(120s)
  tab = open_tab("/")
  tab.focus(card("Mai"))
  for _ in 0..11 {
    for key in ["4", "1"] { tab.press(key) }
  }

  tab.click(role(:tab, "Diary"))
  expect tab.count(css(".diary li")) == 50
  tab.click("Show earlier")
  expect tab.texts(css(".diary li:focus"))
    == ["6:30 Lan joined the team, last in line, and is away for now."]
}
