// Giving a client 15 minutes more. Lan has been with Cô Yến since 8:20, for 60 minutes.
import test_tabs { BrowserTab, css, open_tab, role, wait }
import ./desk_helpers {
  Listener, card, diary, heard, in_line, open_with_no_queue, saved_text, walk_in, wish,
}
import ./state/voice { Speaker }

with test_tabs, Speaker = Listener {}

const first_addition = "Lan adds 15 minutes for Cô Yến: body massage, 75 minutes, until 9:35."
const second_addition = "Lan adds 15 minutes for Cô Yến: body massage, 90 minutes, until 9:50."

fn press_m(tab: BrowserTab, name: Str) -> Text {
  tab.press_in(card(name), "m")
  heard(tab)
}

fn countdown(tab: BrowserTab, name: Str) -> Text {
  tab.texts(css(".therapist[aria-label^='{name}.'] .countdown"))[0]
}

test "M moves the treatment's end, and it's paid once at its new length" {
  tab = open_with_no_queue(away: [])
  expect press_m(tab, "Lan") == first_addition and tab.is_focused(card("Lan"))
  expect countdown(tab, "Lan") == "35 minutes left"
  expect in_line(tab) == "Mai Dũng Thảo Lan Minh Tuấn Hoa"
  wait(34m)
  expect heard(tab) == "Minh has rested and is available."
  wait(1m)
  expect heard(tab) == "Time is up for Lan's client."
  tab.press("3")
  expect heard(tab) == "Lan finished, 75 paid minutes. Resting until 9:45."
  tab.press("p")
  expect heard(tab).contains(": Lan 135;") and heard(tab).ends_with("In all, 315.")
  tab.click(role(:tab, "Paid minutes"))
  expect tab.texts(css("tbody tr", showing: "Lan")) == ["Lan 135 1 1 0"]
}

test "the menu adds minutes too, and each addition is one announcement, entry and Undo" {
  tab = open_with_no_queue(away: [])
  expect heard(tab) == "Chú Khoa left the queue."
  before = diary(tab)
  tab.press("v")
  _ = press_m(tab, "Lan")
  tab.press("enter")
  if each(true, false) { tab.click(role(:menuitem, "Add 15 minutes")) } else { tab.press("m") }
  expect heard(tab) == second_addition and tab.is_focused(card("Lan"))
  expect Speaker.speak.calls.map(it => it.args.text)
    == ["Speaking aloud is on.", first_addition, second_addition]
  expect diary(tab)[..2] == ["9:00 {second_addition}", "9:00 {first_addition}"]
    and diary(tab)[2..] == before
  tab.press("ctrl+z")
  expect heard(tab) == "Undone: {second_addition} Now Lan is with a client until 9:35."
  expect countdown(tab, "Lan") == "35 minutes left" and tab.is_focused(card("Lan"))
  tab.press("ctrl+shift+z")
  expect heard(tab) == "Done again: {second_addition}"
  tab.reload()
  expect tab.name_of(card("Lan")).contains("Body massage until 9:50.")
}

test "a held key adds minutes once, on the card, in its menu or in the palette" {
  tab = open_with_no_queue(away: [])
  tab.focus(card("Lan"))
  (opening, key) =
    each(("", "m"), ("enter", "m"), ("enter down down", "enter"), ("ctrl+k", "enter"))
  for earlier in opening.words() { tab.press(earlier) }
  if opening == "ctrl+k" { tab.type(css("dialog input"), "15") }
  tab.key_down(key)
  for _ in 0..4 { tab.key_repeat(key) }
  tab.key_up(key)
  expect heard(tab) == first_addition and tab.is_focused(card("Lan"))
  expect countdown(tab, "Lan") == "35 minutes left"
}

test "added minutes go on the planned end even when time is up, which is then said again" {
  tab = open_with_no_queue(away: [])
  wait(25m)
  expect heard(tab) == "Time is up for Lan's client."
  expect tab.name_of(card("Lan")).ends_with("Time is up.")
  expect press_m(tab, "Lan") == first_addition and countdown(tab, "Lan") == "10 minutes left"
  expect tab.name_of(card("Lan")).ends_with("until 9:35. For Cô Yến.")
  wait(10m)
  expect heard(tab) == "Time is up for Lan's client."
}

test "an early finish goes by the length with its added minutes" {
  tab = open_with_no_queue(away: [])
  (additions, answer, paid) =
    each((1, "", 75), (2, "Pay the minutes worked", 40), (2, "Pay in full", 90))
  for _ in 0..additions { _ = press_m(tab, "Lan") }
  tab.press("3")
  if answer != "" {
    expect heard(tab) == "Lan has worked 40 of 90 minutes."
    tab.click(answer)
  }

  expect heard(tab) == "Lan finished, {paid} paid minutes. Resting until 9:10."
}

test "a refusal to add minutes says why, and isn't in the diary" {
  tab = open_with_no_queue(away: [])
  for _ in 0..7 { _ = press_m(tab, "Lan") }
  expect press_m(tab, "Lan").ends_with("180 minutes, until 11:20.")
  expect press_m(tab, "Hoa").ends_with("105 minutes, until 10:33.")
  expect press_m(tab, "Hoa").ends_with("120 minutes, until 10:48.")
  before = saved_text(tab)
  (name, reason) = each(
    ("Lan", "A treatment can't be longer than 180 minutes."),
    ("Mai", "Mai has no client."),
    ("Hoa", "Hoa has a booking at 11:00, and needs a rest between clients."),
  )
  expect press_m(tab, name) == reason and tab.is_focused(card(name))
  expect saved_text(tab) == before
  expect diary(tab)[0].ends_with("120 minutes, until 10:48.")
}

test "the expected waits allow for added minutes" {
  tab = open_with_no_queue(away: [])
  expect walk_in(tab, [wish(:body, 60, asks_for: "Lan")])
    .ends_with("About 30 minutes, with Lan at 9:30.")
  expect press_m(tab, "Lan") == first_addition
  expect tab.texts(css(".queue .muted")) == ["About 45 minutes, with Lan at 9:45."]
}

test "M lengthens only one member of a party, and Y gives both as they began" {
  tab = open_with_no_queue(away: [])
  start = walk_in(tab, [wish(:foot, 30), wish(:foot, 30)])
  expect press_m(tab, "Mai")
    == "Mai adds 15 minutes for client 8: foot massage, 45 minutes, until 9:45."
  expect tab.name_of(card("Dũng")).contains("Foot massage until 9:30.")
  tab.press("y")
  expect heard(tab)
    == "At 9:00, Mai took client 8: foot massage, 30 minutes. "
      + "At 9:00, Dũng took client 9: foot massage, 30 minutes. Nobody was passed over."
  expect diary(tab)[1] == "9:00 {start}"
}

test "a booked client can have added minutes" {
  tab = open_with_no_queue(away: [])
  wait(45m)
  tab.press_in(card("Dũng"), "2")
  expect press_m(tab, "Dũng")
    == "Dũng adds 15 minutes for Chị Hạnh: body massage, 75 minutes, until 11:00."
}

test "a client who came after a waiting party can't hold it up with added minutes" {
  tab = open_with_no_queue(away: [])
  party = [wish(:acupressure, 60, asks_for: "Tuấn"), wish(:cupping, 60, asks_for: "Dũng")]
  expect walk_in(tab, party).ends_with("with Tuấn and Dũng at 10:55.")
  _ = walk_in(tab, [wish(:foot, 90, asks_for: "Tuấn")])
  tab.reload()
  expect press_m(tab, "Tuấn").ends_with("105 minutes, until 10:45.")
  expect press_m(tab, "Tuấn")
    == "Tuấn is kept for a party at 10:55, and needs a rest between clients."
}

test "M lengthens nothing once the focus has left the cards" {
  tab = open_with_no_queue(away: [])
  tab.focus(card("Lan"))
  tab.focus("Undo")
  if each(true, false) {
    tab.press("m")
  } else {
    tab.press("ctrl+k")
    tab.type(css("dialog input"), "15")
    tab.press("enter")
  }

  expect heard(tab) == "Go to a card first, with C." and countdown(tab, "Lan") == "20 minutes left"
}

test "two tabs that both add minutes hear each other, and lose none" {
  (tab, other) = (open_with_no_queue(away: []), open_tab("/"))
  for desk in [tab, other] { desk.press_in(card("Lan"), "m") }
  for desk in [tab, other] {
    expect heard(desk) == second_addition and countdown(desk, "Lan") == "50 minutes left"
  }
}

test "M is in the list of keys, and works in Vietnamese" {
  tab = open_with_no_queue(away: [])
  tab.press("?")
  (names, keys) = (tab.texts(css("dialog dt")), tab.texts(css("dialog dd")))
  expect names.find("Add 15 minutes").map(at => keys[at]) == "M"
  tab.press("escape")
  tab.click("Tiếng Việt")
  tab.click(card("Lan"))
  tab.click(role(:menuitem, "Thêm 15 phút"))
  expect heard(tab) == "Lan làm thêm 15 phút cho Cô Yến: xoa bóp toàn thân, 75 phút, đến 9:35."
  for _ in 0..7 { _ = press_m(tab, "Lan") }
  expect press_m(tab, "Lan") == "Một suất không được dài quá 180 phút."
}
