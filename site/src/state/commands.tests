import test_tabs { css, open_tab, role, wait }
import ../desk_helpers {
  ask_whose_turn, card, dung_is_next, heard, marked, minh_is_next, open_with_no_queue, saved_text,
  take_half_hour_walk_in, walk_in, wish,
}

with test_tabs

test "T says whose turn it is, and R says it again" {
  tab = open_tab("/")
  tab.press_in(card("Mai"), "4")
  tab.press("t")
  answer = "Dũng has the next turn. The line: Mai, away; Dũng; Thảo, away; Lan, with a client; "
    + "Minh, resting; Tuấn; Hoa, with a client."
  expect heard(tab) == answer
  tab.press("r")
  expect heard(tab) == answer and tab.count(css("[aria-live] p", text: answer)) == 2
  expect tab.is_focused(card("Mai"))
}

test "Y gives the reasons as they were at the last turn" {
  tab = open_tab("/")
  tab.press_in(card("Thảo"), "1")
  tab.press("y")
  expect heard(tab)
    == "At 8:48, Hoa took client 6: body massage, 90 minutes. "
      + "Mai doesn't give that treatment. Dũng couldn't finish and rest before a booking at 9:45. "
      + "Thảo was away. Lan was with a client. Nobody lost their place."
}

test "anyone can ask about their own last skip" {
  tab = open_tab("/")
  tab.press("shift+y")
  expect heard(tab) == "Go to a card first, with C."
  tab.press_in(card("Minh"), "shift+y")
  expect heard(tab)
    == "At 6:55, Hoa took client 2: foot massage, 45 minutes. "
      + "Minh doesn't give that treatment. Minh kept their place."
  tab.click(card("Tuấn"))
  tab.click("Why was Tuấn skipped?")
  expect heard(tab) == "The diary has no turn in which Tuấn was passed over."
}

// Minh rests until 9:05, takes the client who is waiting for him, and has rested again by 10:15.
// Hoa can't fit an hour between 10:28 and her booking, after which she has rested by 12:40.
test "the waits are heard and shown" {
  tab = open_tab("/")
  tab.press("e")
  expect heard(tab)
    == "1 client is waiting. For a new client, at 60 minutes: "
      + "No wait for body massage, foot massage, head and shoulders, and acupressure. "
      + "Hot stones, about 220 minutes. Cupping, about 75 minutes."
  tab.press_in(card("Minh"), "4")
  tab.press_in(card("Tuấn"), "4")
  expect tab.texts(css(".waits li")) == [
    "Body massage 30 min, Lan", "Foot massage Now, Mai", "Head and shoulders Now, Mai",
    "Acupressure Nobody here", "Hot stones 220 min, Hoa", "Cupping 115 min, Dũng",
  ]
}

test "the help and the palette list the keys, and C goes to the cards" {
  tab = open_tab("/")
  tab.press("?")
  expect tab.has_text(role(:dialog), "Start a waiting client")
  tab.press("escape")
  tab.press("c")
  expect tab.is_focused(card("Mai"))
  tab.press("ctrl+k")
  tab.type(css("dialog input"), "walk")
  tab.press("enter")
  expect tab.is_visible(role(:dialog, "New walk-in"))
  tab.press("enter")
  expect tab.is_focused(card("Tuấn"))
}

test "a letter that's typed in a card's menu or a form isn't a command" {
  tab = open_tab("/")
  tab.press_in(card("Mai"), "enter")
  tab.press("t")
  tab.press("escape")
  tab.press("n")
  tab.press("y")
  expect tab.has_text(css("#caption"), "Every change is announced here.")
}

test "news that comes while the palette is open is read when it closes" {
  tab = open_tab("/")
  tab.press("ctrl+k")
  wait(6m)
  expect tab.count(css(".page > [aria-live] p")) == 0
  tab.press("escape")
  expect heard(tab).starts_with("Minh has rested")
}

test "news that was still to be read when a form opened is read in the form" {
  tab = open_tab("/")
  tab.press_in(card("Thảo"), "1")
  wait(1s)
  tab.press_in(card("Mai"), "4")
  tab.press("n")
  wait(1s)
  expect tab.texts(css("dialog [aria-live] p")) == ["Mai is away."]
}

test "news that was still to be read when the palette opened waits for it to close" {
  tab = open_tab("/")
  tab.press_in(card("Mai"), "4")
  tab.press("ctrl+k")
  wait(1s)
  expect tab.count(css(".page > [aria-live] p")) == 0
  tab.press("escape")
  expect heard(tab) == "Mai is away."
}

test "Shift+Y explains the latest skip" {
  tab = open_tab("/")
  for key in ["n", "enter"] { tab.press(key) }
  tab.press_in(card("Minh"), "shift+y")
  expect heard(tab)
    == "At 9:00, Tuấn took client 8: body massage, 60 minutes. "
      + "Minh was resting until 9:05. Minh kept their place."
}

test "a request by name doesn't hide the last real skip, even if it counts as a turn" {
  tab = open_tab("/")
  if each(false, true) {
    for control in [role(:tab, "Team"), role(:checkbox), "Save house rules"] { tab.click(control) }
  }

  for key in ["n", "enter"] { tab.press(key) }
  wait(6m)
  tab.press("s")

  // Every version has saved a reason for those ahead of the one who was asked for.
  expect saved_text(tab) is some(saved)
    and saved.contains(`"name":"Dũng"},"reason":"not_asked_for"`)
  tab.reload()
  if each(true, false) {
    tab.press_in(card("Dũng"), "shift+y")
  } else {
    for control in [card("Dũng"), "Why was Dũng skipped?"] { tab.click(control) }
  }

  expect heard(tab)
    == "At 9:00, Tuấn took client 8: body massage, 60 minutes. "
      + "Dũng couldn't finish and rest before a booking at 9:45. Dũng kept their place."
  tab.press("y")
  expect heard(tab).starts_with("At 9:06, Minh took Chú Khoa: acupressure, 60 minutes.")
}

test "someone who was only ahead of a request was never passed over" {
  tab = open_tab("/")
  for button in ["Use your own team", "Begin"] { tab.click(button) }
  for name in ["An", "Bình"] {
    tab.click("Add a therapist")
    tab.type("Name", name)
    tab.press("enter")
  }

  tab.press("c")
  for name in ["An", "Bình"] { tab.press_in(card(name), "1") }
  expect walk_in(tab, [wish(:body, 60, asks_for: "Bình")]).starts_with("Bình takes client 1")
  tab.press_in(card("An"), "shift+y")
  expect heard(tab) == "The diary has no turn in which An was passed over."
  tab.click("Tiếng Việt")
  tab.press_in(card("An"), "shift+y")
  expect heard(tab) == "Nhật ký không có lượt nào An bị bỏ qua."
}

test "someone whose booking leaves no room for a walk-in doesn't have the next turn" {
  tab = open_tab("/")
  tab.press_in(card("Mai"), "4")
  wait(41m)
  tab.press("t")
  expect heard(tab).starts_with("Minh has the next turn.")
  expect tab.texts(css(".next .name")) == ["Minh"]
}

test "a walk-in and its rest may end just as a booking starts" {
  tab = open_with_no_queue(away: ["Mai"])
  wait(5m)
  expect ask_whose_turn(tab) == (dung_is_next, ["Dũng"])
  expect take_half_hour_walk_in(tab) == "Dũng takes client 8: body massage, 30 minutes, until 9:35."
}

test "the mark moves by itself, in silence, and whoever is held keeps their place" {
  tab = open_with_no_queue(away: ["Mai"])
  tab.focus(card("Dũng"))
  wait(5m)
  expect heard(tab) == "Minh has rested and is available."
  (read_out, summary) = (tab.texts(css("[aria-live] p")), tab.name_of(card("Dũng")))
  expect marked(tab) == ["Dũng"]
  wait(1m)
  expect marked(tab) == ["Minh"] and tab.is_focused(card("Dũng"))
  expect tab.texts(css("[aria-live] p")) == read_out
  expect tab.name_of(card("Dũng")) == summary and summary.contains("Place 2 in line.")
  expect ask_whose_turn(tab) == (minh_is_next, ["Minh"])
  expect take_half_hour_walk_in(tab).starts_with("Minh takes client 8: body massage, 30 minutes")
}

test "the room that's needed before a booking goes by the house's rest" {
  tab = open_with_no_queue(away: ["Mai"])
  wait(6m)
  tab.click(role(:tab, "Team"))
  tab.type("Minutes of rest after each client", "5")
  tab.click("Save house rules")
  tab.click(role(:tab, "Board"))
  wait(4m)
  expect ask_whose_turn(tab) == (dung_is_next, ["Dũng"])
  wait(1m)
  expect ask_whose_turn(tab) == (minh_is_next, ["Minh"])
}

test "a late client's booking keeps the next turn from its therapist until it's canceled" {
  tab = open_with_no_queue(away: ["Mai"])
  wait(50m)
  expect ask_whose_turn(tab) == (minh_is_next, ["Minh"])
  tab.click(role(:tab, "Bookings"))
  tab.click("Cancel Chị Hạnh at 9:45")
  tab.click(role(:tab, "Board"))
  expect ask_whose_turn(tab) == (dung_is_next, ["Dũng"])
}

test "T tells everyone being booked from nobody being available" {
  tab = open_with_no_queue(away: ["Mai"])
  wait(6m)
  for name in ["Minh", "Tuấn"] { tab.press_in(card(name), "4") }
  others = "Thảo, away; Lan, with a client; Minh, away; Tuấn, away; Hoa, with a client."
  expect ask_whose_turn(tab)
    == ("Nobody can take a walk-in now. The line: Mai, away; Dũng, booked at 9:45; {others}", [])
  tab.press_in(card("Dũng"), "4")
  expect ask_whose_turn(tab)
    == ("Nobody is available. The line: Mai, away; Dũng, away; {others}", [])
}

test "a booking is read out even behind whoever is next" {
  tab = open_with_no_queue(away: [])
  wait(6m)
  answer = "Mai has the next turn. The line: Mai; Dũng, booked at 9:45; Thảo, away; "
    + "Lan, with a client; Minh; Tuấn; Hoa, with a client."
  expect ask_whose_turn(tab) == (answer, ["Mai"])
}

test "T allows for bookings in Vietnamese too" {
  tab = open_with_no_queue(away: ["Mai", "Minh", "Tuấn"])
  wait(6m)
  tab.click("Tiếng Việt")
  answer = "Lúc này không ai nhận được khách không hẹn trước. Thứ tự: Mai, vắng mặt; "
    + "Dũng, có hẹn lúc 9:45; Thảo, vắng mặt; Lan, đang có khách; Minh, vắng mặt; "
    + "Tuấn, vắng mặt; Hoa, đang có khách."
  expect ask_whose_turn(tab) == (answer, [])
}

test "no key is met with silence, even on an empty board" {
  tab = open_tab("/")
  if each(false, true) {
    for button in ["Use your own team", "Begin"] { tab.click(button) }
  }

  wait(1s)
  said = tab.count(css("[aria-live] p"))
  command = Command.all[each(0..Command.all.size)]
  tab.press(command.keys.replace("mod", "ctrl"))
  wait(1s)
  expect tab.count(css("[aria-live] p")) > said
    or tab.count(css("dialog :focus, .therapist:focus")) == 1
}
