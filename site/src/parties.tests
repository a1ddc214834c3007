// Clients who come together, from the form to their start.
import test_tabs { css, open_tab, role, wait }
import ./desk_helpers {
  card, fill_in, heard, in_line, lanes, open_with_no_queue, two_bodies, walk_in, wish,
}

with test_tabs

test "a party starts together, and one Undo takes it all back" {
  tab = open_with_no_queue(away: [])
  fill_in(tab, [wish(:foot, 60), wish(:shoulders, 60)])
  expect tab.texts(css("#outcome"))
    == ["Tuấn and Mai can start now. Passed over, keeping their place: Dũng."]
  tab.press("enter")
  expect heard(tab)
    == "Together: Tuấn takes client 8: foot massage, 60 minutes, until 10:00. "
      + "Mai takes client 9: head and shoulders, 60 minutes, until 10:00. "
      + "Passed over, keeping their place: Dũng."
  expect tab.is_focused(card("Tuấn")) and tab.name_of(card("Tuấn")).contains("client 8")
  expect in_line(tab) == "Dũng Thảo Lan Minh Hoa Mai Tuấn"
  tab.press("ctrl+z")
  expect heard(tab).starts_with("Undone: Together: Tuấn takes client 8")
  expect heard(tab).ends_with("Now Mai is available. Now Tuấn is available.")
  expect in_line(tab) == "Mai Dũng Thảo Lan Minh Tuấn Hoa" and tab.is_focused(card("Tuấn"))
  expect lanes(tab) == "Mai Dũng Tuấn | Lan Hoa | Minh | Thảo"
    and tab.is_visible("Nobody is waiting.")
  tab.press("ctrl+shift+z")
  expect heard(tab).starts_with("Done again: Together:") and heard(tab).ends_with("place: Dũng.")
}

test "the first member gets the earliest therapist who leaves the others served" {
  tab = open_with_no_queue(away: [])
  (minutes, first, second) = each(
    (30, "Mai", "Dũng takes client 9: foot massage, 30 minutes, until 9:30."),
    (45, "Dũng", "Mai takes client 9: foot massage, 45 minutes, until 9:45."),
  )
  expect walk_in(tab, [wish(:foot, 30), wish(:foot, minutes)])
    == "Together: {first} takes client 8: foot massage, 30 minutes, until 9:30. {second}"
  expect in_line(tab) == "Thảo Lan Minh Tuấn Hoa Mai Dũng" and tab.is_focused(card(first))
}

test "a member's request uses a turn only if the house counts it" {
  tab = open_with_no_queue(away: [])
  (is_counted, note, line) = each(
    (false, "so no turn is used", "Mai Thảo Lan Minh Tuấn Hoa Dũng"),
    (true, "which uses a turn", "Thảo Lan Minh Tuấn Hoa Mai Dũng"),
  )
  if is_counted {
    tab.click(role(:tab, "Team"))
    for control in ["A request by name uses a turn", "Save house rules"] { tab.click(control) }
  }

  expect walk_in(tab, [wish(:foot, 30, asks_for: "Mai"), wish(:body, 30)])
    == "Together: Mai takes client 8: foot massage, 30 minutes, until 9:30. "
      + "Asked for by name, {note}. Dũng takes client 9: body massage, 30 minutes, until 9:30."
  expect in_line(tab) == line
}

test "a party that the team can't take is refused, and uses no ticket" {
  tab = open_with_no_queue(away: [])
  (stones, for_tuan) = (wish(:hot_stone, 60), wish(:body, 60, asks_for: "Tuấn"))
  party = if each(true, false) { [stones, stones, stones].list() } else { [for_tuan, for_tuan] }
  expect walk_in(tab, party) == "The team can't take these clients together."
  expect tab.texts(css("#outcome.refused")) == ["The team can't take these clients together."]
  tab.press("escape")
  expect walk_in(tab, [stones, stones])
    == "Client 8 and client 9 are waiting together. Nobody who is here can take them."
}

test "a party is entered by keyboard, and a companion begins with the previous member's order" {
  tab = open_with_no_queue(away: [])
  for key in ["n", "right", "tab", "left", "left", "tab", "tab", "tab", "enter"] { tab.press(key) }
  expect tab.is_focused(css(".companion [name=treatment-1]:checked"))
  for key in ["left", "tab", "tab", "tab"] { tab.press(key) }
  tab.type(css("input:focus"), " Bà Tám ")
  for key in ["tab", "tab", "enter", "enter"] { tab.press(key) }
  expect heard(tab)
    == "Together: Mai takes client 8: foot massage, 30 minutes, until 9:30. "
      + "Dũng takes Bà Tám: body massage, 30 minutes, until 9:30. "
      + "Tuấn takes client 10: body massage, 30 minutes, until 9:30."
}

test "a party has up to four, and removing a companion leaves the others as they were" {
  tab = open_with_no_queue(away: [])
  fill_in(tab, [
    wish(:foot, 30),
    wish(:cupping, 60),
    wish(:body, 45, asks_for: "Tuấn"),
    wish(:body, 30),
  ])
  expect not tab.is_visible("Add a companion")
  tab.click("Remove companion 1")
  expect tab.is_focused("Add a companion")
  expect tab.texts(css(".companion label:has(> :checked)"))
    == ["Body massage", "45", "Body massage", "30"]
  expect tab.texts(css("#outcome")) == ["Mai, Tuấn, and Dũng can start now."]
  for _ in 0..2 { tab.click("Remove companion 1") }
  tab.click("Add walk-in")
  expect heard(tab) == "Mai takes client 8: foot massage, 30 minutes, until 9:30."
}

test "an Enter that's held adds or removes one companion, and doesn't send the form" {
  tab = open_with_no_queue(away: [])
  tab.press("n")
  for (button, companions) in [("Add a companion", 1), ("Remove companion 1", 0)] {
    tab.focus(button)
    tab.key_down("enter")
    tab.key_repeat("enter")
    tab.key_up("enter")
    expect tab.is_visible(role(:dialog)) and tab.count(css(".companion")) == companions
  }
}

test "two desks that both fill in a party don't share a therapist, and each hears of the other's" {
  (tab, other) = (open_with_no_queue(away: []), open_tab("/"))
  for desk in [tab, other] { fill_in(desk, [wish(:foot, 30), wish(:foot, 30)]) }
  tab.press("enter")
  wait(1s)
  expect other.texts(css("dialog [aria-live] p")) == [heard(tab)]
  other.press("enter")
  expect heard(other)
    == "Client 10 and client 11 are waiting together. About 30 minutes, with Lan and Tuấn at 9:30."
  expect lanes(tab) == "Tuấn | Lan Hoa Mai Dũng | Minh | Thảo"
}

test "a party waits in one place, and starts as a waiting client does" {
  tab = open_with_no_queue(away: [])
  expect walk_in(tab, two_bodies)
    == "Client 8 and client 9 are waiting together. About 5 minutes, with Minh and Tuấn at 9:05."
  expect tab.count(css(".queue li")) == 1
    and tab.texts(css(".queue .part > div")) == [
      "Together About 5 minutes, with Minh and Tuấn at 9:05.",
      "Client 8: body massage, 60 minutes.",
      "Client 9: body massage, 60 minutes.",
    ]
  wait(5m)
  expect heard(tab)
    == "Minh has rested and is available. Client 8 and client 9 can start with Minh and Tuấn. Press S."
  (from, key, focused) = each(("Mai", "s", "Minh"), ("Minh", "2", "Minh"), ("Tuấn", "2", "Tuấn"))
  tab.press_in(card(from), key)
  expect heard(tab)
    == "Together: Minh takes client 8: body massage, 60 minutes, until 10:05. "
      + "Tuấn takes client 9: body massage, 60 minutes, until 10:05. "
      + "Passed over, keeping their place: Mai and Dũng."
  expect tab.is_focused(card(focused)) and tab.is_visible("Nobody is waiting.")
}

test "a party that's split is ordinary clients, in its place and in order" {
  tab = open_with_no_queue(away: [])
  for wishes in [two_bodies.list(), [wish(:hot_stone, 60)]] { _ = walk_in(tab, wishes) }
  tab.click("Split client 8 and client 9")
  expect heard(tab)
    == "Client 8 and client 9 are waiting separately. Client 8 can start with Tuấn. Press S."
  expect tab.texts(css(".queue li strong")) == ["Client 8", "Client 9", "Client 10"]
  expect tab.is_focused(css("#queue"))
  tab.press("ctrl+z")
  expect tab.count(css(".queue .party")) == 1
}

test "members are removed singly, and the last is an ordinary client" {
  tab = open_with_no_queue(away: [])
  _ = walk_in(tab, two_bodies)
  (leaver, stayer) = each((8, 9), (9, 8))
  tab.click("Remove client {leaver}")
  expect heard(tab)
    == "Client {leaver} left the queue. Client {stayer} can start with Tuấn. Press S."
  expect tab.count(css(".queue .party")) == 0
  tab.press("s")
  expect heard(tab).starts_with("Tuấn takes client {stayer}: body massage")
}

test "the others stay together when the first of three leaves" {
  tab = open_with_no_queue(away: [])
  _ = walk_in(tab, two_bodies.list() + [wish(:body, 60)])
  tab.click("Remove client 8")
  expect tab.texts(css(".queue .muted")) == ["About 5 minutes, with Minh and Tuấn at 9:05."]
  tab.click("Split client 9 and client 10")
  expect heard(tab).starts_with("Client 9 and client 10 are waiting separately.")
}

test "Y gives each reason for the client of the next therapist chosen by turn" {
  tab = open_with_no_queue(away: [])
  _ = walk_in(tab, [wish(:foot, 60), wish(:shoulders, 60)])
  reasons = "Dũng couldn't finish and rest before a booking at 9:45. "
    + "Thảo doesn't give that treatment. Lan was with a client. Minh doesn't give that treatment."
  recap = "At 9:00, Tuấn took client 8: foot massage, 60 minutes."
  tab.press("y")
  expect heard(tab)
    == "{recap} {reasons} At 9:00, Mai took client 9: head and shoulders, 60 minutes. "
      + "Nobody lost their place."
  tab.press_in(card("Minh"), "shift+y")
  expect heard(tab) == "{recap} Minh doesn't give that treatment. Minh kept their place."
  tab.click(role(:tab, "Diary"))
  expect tab.texts(css(".diary li:first-child .reasons"))
    == ["Client 8: {reasons} Nobody lost their place."]
}

test "those who are passed over are named in the line's order, whichever member it was for" {
  tab = open_with_no_queue(away: [])
  tab.press_in(card("Thảo"), "1")
  wait(5m)
  expect walk_in(tab, [wish(:acupressure, 30), wish(:cupping, 30)])
    .ends_with(" place: Mai and Thảo.")
  tab.press_in(card("Mai"), "shift+y")
  expect heard(tab)
    .starts_with("At 9:05, Dũng took client 9: cupping, 30 minutes. Mai doesn't give")
  tab.press_in(card("Thảo"), "shift+y")
  expect heard(tab)
    .starts_with("At 9:05, Minh took client 8: acupressure, 30 minutes. Thảo doesn't")
}

test "nobody is passed over for a member who asked by name" {
  tab = open_with_no_queue(away: [])
  _ = walk_in(tab, [wish(:body, 60, asks_for: "Tuấn"), wish(:foot, 60)])
  tab.press("y")
  expect heard(tab)
    == "At 9:00, Tuấn took client 8: body massage, 60 minutes. Asked for by name, so no turn is used. "
      + "At 9:00, Mai took client 9: foot massage, 60 minutes. Nobody was passed over."
}

test "a skip is for the member who went by turn, even if the house counts the other's request" {
  tab = open_with_no_queue(away: [])
  for control in [role(:tab, "Team"), role(:checkbox), "Save house rules"] { tab.click(control) }
  expect walk_in(tab, [wish(:foot, 30, asks_for: "Tuấn"), wish(:body, 30)])
    == "Together: Tuấn takes client 8: foot massage, 30 minutes, until 9:30. "
      + "Asked for by name, which uses a turn. "
      + "Dũng takes client 9: body massage, 30 minutes, until 9:30. "
      + "Passed over, keeping their place: Mai."
  tab.press_in(card("Mai"), "shift+y")
  expect heard(tab)
    == "At 9:00, Dũng took client 9: body massage, 30 minutes. "
      + "Mai doesn't give that treatment. Mai kept their place."
}

test "the team can't be changed so that a waiting party is impossible" {
  tab = open_with_no_queue(away: [])
  _ = walk_in(tab, [wish(:hot_stone, 60), wish(:hot_stone, 60)])
  tab.click(role(:tab, "Team"))
  tab.click("Remove Thảo")
  expect heard(tab) == "A waiting party needs Thảo."
  for control in ["Edit Thảo", "Hot stones", "Save"] { tab.click(control) }
  expect tab.texts(css("dialog .refused")) == ["A waiting party needs Thảo."]
  for control in ["Hot stones", "Body massage", "Save"] { tab.click(control) }
  expect heard(tab) == "Thảo's details are saved."
  tab.click("Remove Tuấn")
  expect heard(tab) == "Tuấn has left the team."
  tab.click(role(:tab, "Board"))
  tab.press_in(card("Thảo"), "1")
  expect tab.texts(css(".queue .muted")) == ["About 220 minutes, with Thảo and Hoa at 12:40."]
}

test "a party that waits for someone away holds nobody up, and has a wait only while they're here" {
  tab = open_with_no_queue(away: [])
  no_wait = "Nobody who is here can take them."
  expect walk_in(tab, [wish(:hot_stone, 60), wish(:hot_stone, 60)])
    == "Client 8 and client 9 are waiting together. {no_wait}"
  expect walk_in(tab, [wish(:foot, 60)])
    == "Mai takes client 10: foot massage, 60 minutes, until 10:00."
  tab.press_in(card("Thảo"), "1")
  expect tab.texts(css(".queue .muted")) == ["About 220 minutes, with Thảo and Hoa at 12:40."]
  tab.press("4")
  expect tab.texts(css(".queue .muted")) == [no_wait]
}
