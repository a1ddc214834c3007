import test_tabs { css, open_tab, role }
import ./desk_helpers { card, heard, lanes }

with test_tabs

test "a first visit shows a shift that's under way" {
  tab = open_tab("/")
  expect lanes(tab) == "Mai Dũng Tuấn | Lan Hoa | Minh | Thảo"
  expect tab.texts(css(".place")) == [1, 2, 6, 4, 7, 5, 3].map(it => "Place {it} in line")
  expect tab.texts(css(".next .name")) == ["Mai"]
}

test "the example in README.md runs as it's shown" {
  tab = open_tab("/")
  if each(false, true) { tab.click("Start it again") }
  for (keys, answer) in [
    (
      "t",
      "Mai has the next turn. The line: Mai; Dũng; Thảo, away; Lan, with a client; Minh, resting; "
        + "Tuấn; Hoa, with a client.",
    ),
    (
      "n enter",
      "Tuấn takes client 8: body massage, 60 minutes, until 10:00. "
        + "Passed over, keeping their place: Mai and Dũng.",
    ),
    (
      "left down shift+y",
      "At 9:00, Tuấn took client 8: body massage, 60 minutes. "
        + "Dũng couldn't finish and rest before a booking at 9:45. Dũng kept their place.",
    ),
    ("down 3", "Lan finished, 60 paid minutes. Resting until 9:10."),
    (
      "p",
      "Paid minutes today: Lan 120; Minh 90; Hoa 45; Tuấn 45; Dũng 0; Mai 0; Thảo 0. In all, 300.",
    ),
  ] {
    for key in keys.words() { tab.press(key) }
    expect heard(tab) == answer
  }
}

test "a card tells a screen reader its lane, its place and its times" {
  tab = open_tab("/")
  expect tab.name_of(card("Dũng")) == "Dũng. Available. Place 2 in line. Booked at 9:45."
  expect tab.name_of(card("Minh")) == "Minh. Resting. Place 5 in line. Until 9:05."
  expect tab.name_of(card("Lan"))
    == "Lan. With a client. Place 4 in line. Body massage until 9:20. For Cô Yến."
  expect tab.texts(css(".countdown")) == ["20 minutes left", "78 minutes left", "5 minutes left"]
  (bar, track) =
    (tab.bounding_boxes(css(".progress > span"))[0], tab.bounding_boxes(css(".progress"))[0])
  expect (bar.width / track.width - 40.0 / 60.0).abs() < 0.01
}

test "a card names its client, whether they gave a name, took a ticket or booked" {
  tab = open_tab("/")
  tab.click("Skip 10 minutes")
  tab.click("Skip 10 minutes")
  tab.press_in(card("Dũng"), "2")
  tab.reload()
  expect tab.texts(css(".therapist .client")) == ["For Chị Hạnh", "For Cô Yến", "For client 6"]
  tab.click("Tiếng Việt")
  expect tab.name_of(card("Hoa")).contains("Xoa bóp toàn thân đến 10:18. Cho khách số 6.")
}

test "every screen fits a phone" {
  tab = open_tab("/")
  tab.resize(360, 740)
  for screen in ["Board", "Bookings", "Paid minutes", "Diary", "Team"] {
    tab.click(role(:tab, screen))
    expect not tab.overflows_horizontally(css("html"))
  }
}

test "a party fits a phone, on the form and in the queue" {
  tab = open_tab("/")
  tab.resize(360, 740)
  tab.press("n")
  for _ in 0..3 { tab.click("Add a companion") }
  expect not tab.overflows_horizontally(css("dialog"))
  tab.press("enter")
  expect tab.count(css(".queue .member")) == 4 and not tab.overflows_horizontally(css("html"))
}

test "the same board can be worked in Vietnamese" {
  tab = open_tab("/")
  tab.press_in(card("Mai"), "4")
  tab.click("Tiếng Việt")
  expect tab.attribute(css("html"), "lang") == "vi"
  for key in ["n", "enter"] { tab.press(key) }
  expect heard(tab)
    == "Tuấn nhận khách số 8: xoa bóp toàn thân, 60 phút, đến 10:00. "
      + "Bỏ qua nhưng vẫn giữ chỗ: Dũng."
  tab.click("English")
  expect tab.name_of(card("Mai")) == "Mai. Away. Place 1 in line."
}

test "nothing breaks under random clicks and keys" {
  set_time_limit(120s)
  open_tab("/").run_random_steps(80)
}
