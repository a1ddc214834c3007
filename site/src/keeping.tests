// Therapists who are kept for a waiting party.
import test_tabs { css, role, wait }
import ./desk_helpers {
  ask_whose_turn, card, heard, in_line, marked, open_with_no_queue, shown_kept, two_bodies, walk_in,
  wish,
}

with test_tabs

const two_shoulders = [wish(:shoulders, 60), wish(:shoulders, 60)]

const for_tuan_and_dung = [
  wish(:acupressure, 60, asks_for: "Tuấn"),
  wish(:cupping, 60, asks_for: "Dũng"),
]

test "a later client doesn't get a therapist who is kept, even after a reload" {
  tab = open_with_no_queue(away: [])
  _ = walk_in(tab, two_bodies)
  expect walk_in(tab, [wish(:acupressure, 30)])
    == "Client 10 is waiting: acupressure, 30 minutes. About 75 minutes, with Minh at 10:15."
  tab.reload()
  expect tab.texts(css(".queue .muted"))
    == ["About 5 minutes, with Minh and Tuấn at 9:05.", "About 75 minutes, with Minh at 10:15."]
  tab.press("s")
  expect heard(tab) == "No waiting client can start yet."
  wait(5m)
  expect heard(tab)
    == "Minh has rested and is available. Client 8 and client 9 can start with Minh and Tuấn. Press S."
}

test "T, the mark and Y treat being kept like a booking" {
  tab = open_with_no_queue(away: [])
  expect walk_in(tab, two_shoulders).ends_with("with Mai and Minh at 9:05.")
  answer = "Dũng has the next turn. The line: Mai, kept for a party at 9:05; Dũng; Thảo, away; "
    + "Lan, with a client; Minh, resting; Tuấn; Hoa, with a client."
  expect ask_whose_turn(tab) == (answer, ["Dũng"])
  expect walk_in(tab, [wish(:foot, 30)])
    == "Dũng takes client 10: foot massage, 30 minutes, until 9:30. "
      + "Passed over, keeping their place: Mai."
  tab.press("y")
  expect heard(tab)
    == "At 9:00, Dũng took client 10: foot massage, 30 minutes. "
      + "Mai was kept for a party at 9:05. Nobody lost their place."
  expect in_line(tab).starts_with("Mai ")
}

test "a kept therapist's card shows and says so, until the party is split" {
  tab = open_with_no_queue(away: [])
  _ = walk_in(tab, two_shoulders)
  expect shown_kept(tab) == ["Mai"] and tab.texts(css(".kept")) == ["Kept for a party"]
  expect tab.name_of(card("Mai")) == "Mai. Available. Place 1 in line. Kept for a party."
  tab.click("Split client 8 and client 9")
  expect shown_kept(tab) == [] and marked(tab) == ["Mai"]
}

test "a card doesn't say Kept for a party while there's room for a walk-in first" {
  tab = open_with_no_queue(away: [])
  tab.press_in(card("Lan"), "m")
  party = [wish(:foot, 30, asks_for: "Mai"), wish(:foot, 30, asks_for: "Lan")]
  expect walk_in(tab, party).ends_with("with Mai and Lan at 9:45.")
  wait(5m)
  expect shown_kept(tab) == [] and marked(tab) == ["Mai"]
  wait(1m)
  expect shown_kept(tab) == ["Mai"] and marked(tab) == ["Minh"]
}

// With a longer rest, neither Mai's booking nor the party after it leaves room for a walk-in.
test "a card doesn't say Kept for a party where T reads a booking" {
  tab = open_with_no_queue(away: [])
  tab.press_in(card("Mai"), "b")
  tab.type("Client's name", "Anh Nam")
  tab.type("Time", "09:05")
  for control in ["Foot massage", "30", "Book", role(:tab, "Team")] { tab.click(control) }
  tab.type("Minutes of rest after each client", "20")
  for control in ["Save house rules", role(:tab, "Board")] { tab.click(control) }
  _ = walk_in(tab, [wish(:foot, 30, asks_for: "Mai"), wish(:foot, 30, asks_for: "Tuấn")])
  (answer, _) = ask_whose_turn(tab)
  expect answer.contains("Mai, booked at 9:05;")
    and answer.contains("Tuấn, kept for a party at 9:45;")
  expect shown_kept(tab) == ["Tuấn"]
}

test "a kept therapist takes a later client, even by name, only if they'd have rested in time" {
  tab = open_with_no_queue(away: [])
  expect walk_in(tab, for_tuan_and_dung)
    == "Client 8 and client 9 are waiting together. About 115 minutes, with Tuấn and Dũng at 10:55."
  (later, news) = each(
    (
      15m,
      "Tuấn takes client 10: foot massage, 90 minutes, until 10:45. Asked for by name, so no turn is used.",
    ),
    (
      16m,
      "Client 10 is waiting for Tuấn: foot massage, 90 minutes. About 169 minutes, with Tuấn at 12:05.",
    ),
  )
  wait(later)
  expect walk_in(tab, [wish(:foot, 90, asks_for: "Tuấn")]) == news
}

test "a later party goes round those who are kept" {
  tab = open_with_no_queue(away: [])
  _ = walk_in(tab, two_shoulders)
  expect walk_in(tab, [wish(:foot, 30), wish(:foot, 30)])
    == "Together: Dũng takes client 10: foot massage, 30 minutes, until 9:30. "
      + "Tuấn takes client 11: foot massage, 30 minutes, until 9:30. "
      + "Passed over, keeping their place: Mai."
  expect ask_whose_turn(tab).0.starts_with("Nobody can take a walk-in now.") and marked(tab) == []
}

test "a kept therapist can still be booked or sent away, and then others are kept" {
  tab = open_with_no_queue(away: [])
  _ = walk_in(tab, two_shoulders)
  if each(true, false) {
    tab.press_in(card("Mai"), "4")
  } else {
    tab.press_in(card("Mai"), "b")
    tab.type("Client's name", "Anh Nam")
    tab.click("Foot massage")
    tab.click(role(:button, "Book"))
  }

  expect tab.texts(css(".queue .muted")) == ["About 30 minutes, with Lan and Minh at 9:30."]
}

test "a party is worded in Vietnamese too" {
  tab = open_with_no_queue(away: [])
  tab.click("Tiếng Việt")
  expect walk_in(tab, two_shoulders)
    == "Khách số 8 và khách số 9 đang chờ cùng nhau. Khoảng 5 phút, Mai và Minh nhận lúc 9:05."
  expect ask_whose_turn(tab).0.contains("Mai, được giữ cho một nhóm khách lúc 9:05;")
  expect tab.name_of(card("Mai")).ends_with("Được giữ cho một nhóm khách.")
  expect walk_in(tab, [wish(:foot, 30), wish(:foot, 30)])
    == "Cùng lúc: Dũng nhận khách số 10: xoa bóp chân, 30 phút, đến 9:30. "
      + "Tuấn nhận khách số 11: xoa bóp chân, 30 phút, đến 9:30. Bỏ qua nhưng vẫn giữ chỗ: Mai."
  tab.click("Tách khách số 8 và khách số 9")
  expect heard(tab).starts_with("Khách số 8 và khách số 9 đang chờ riêng từng người.")
}

// Lan's treatment runs over, so the party's minute slips until Mai's booking is in its way.
test "the board says when time alone lets a waiting client have someone who was kept" {
  tab = open_with_no_queue(away: [])
  tab.press_in(card("Mai"), "b")
  tab.type("Client's name", "Anh Nam")
  tab.type("Time", "10:15")
  for control in ["Foot massage", "Book"] { tab.click(control) }
  _ = walk_in(tab, [wish(:foot, 30, asks_for: "Mai"), wish(:foot, 30, asks_for: "Lan")])
  expect walk_in(tab, [wish(:foot, 30, asks_for: "Mai")]).starts_with("Client 10 is waiting")
  wait(25m)
  expect heard(tab) == "Time is up for Lan's client."
  wait(1m)
  expect heard(tab) == "Client 10 can start with Mai. Press S."
  said = tab.texts(css("[aria-live] p"))
  wait(2m)
  expect tab.texts(css("[aria-live] p")) == said
}
