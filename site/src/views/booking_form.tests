import test_tabs { BrowserTab, css, open_blank_tab, open_tab, role, wait }
import ../desk_helpers { card, heard }

with test_tabs

fn book(tab: BrowserTab, client: Str, therapist: Str, time: Str, day: Str = "2027-03-01") {
  if not tab.is_visible(role(:dialog)) { tab.press("b") }
  tab.type("Client's name", client)
  tab.type(role(:field, "Therapist"), therapist)
  tab.type("Day", day)
  tab.type(role(:field, "Time"), time)
  tab.click("Book")
}

fn listed(tab: BrowserTab) -> List<Text> {
  tab.click(role(:tab, "Bookings"))
  tab.texts(css("tbody tr")).map(row => row.replace(" Cancel", ""))
}

test "a booking keeps walk-ins off its therapist until it's canceled" {
  tab = open_tab("/")
  book(tab, "Ms Thu", "Tuấn", "10:09")
  expect heard(tab) == "Tuấn is booked for Ms Thu at 10:09: body massage, 60 minutes."
  expect tab.texts(css(".waits li"))[0] == "Body massage 30 min, Lan"
  book(tab, "Mr Sơn", "Lan", "08:00", day: "2027-03-02")
  expect listed(tab) == [
    "9:45 Chị Hạnh Dũng Body massage, 60 minutes",
    "10:09 Ms Thu Tuấn Body massage, 60 minutes",
    "11:00 Anh Bình Hoa Hot stones, 90 minutes",
    "8:00 on Mar 2 Mr Sơn Lan Body massage, 60 minutes",
  ]

  tab.click("Cancel Ms Thu at 10:09")
  expect heard(tab) == "Tuấn's booking for Ms Thu at 10:09 is canceled."
  expect tab.is_focused(css("#bookings"))
  tab.click(role(:tab, "Board"))
  expect tab.texts(css(".waits li"))[0] == "Body massage Now, Tuấn"
}

test "a booking that doesn't fit is refused with its reason, and can be mended" {
  set_time_limit(120s)
  tab = open_tab("/")
  mistakes = [
    (" ", "Lan", "12:00", "Give the client's name."),
    ("Ms Thu", "Lan", "", "Give a day and a time that are still to come."),
    ("Ms Thu", "Lan", "08:59", "That time has already passed."),
    ("Ms Thu", "Lan", "09:29", "Lan won't be free and rested until 9:30."),
    ("Ms Thu", "Mai", "12:00", "Mai doesn't give that treatment."),
    ("Ms Thu", "Dũng", "10:54", "Dũng has a booking at 9:45, and needs a rest between clients."),
  ]
  for (client, therapist, time, reason) in mistakes {
    book(tab, client, therapist, time)
    expect tab.texts(css("dialog .refused")) == [reason] and heard(tab) == reason
  }

  book(tab, "Ms Thu", "Dũng", "10:55")
  expect listed(tab).size == 3
}

test "a late client delays the next booking, and not the rest" {
  tab = open_tab("/")
  book(tab, "Ms Thu", "Dũng", "10:55")
  wait(52m)
  tab.click(card("Dũng"))
  tab.click(role(:menuitem, "Begin the booking for Chị Hạnh"))
  expect heard(tab)
    .contains("until 10:52. The booking for Ms Thu at 10:55 has to wait until 11:02.")
}

test "times are those of the device, and a card's own therapist is offered" {
  tab = open_blank_tab()
  tab.set_time_zone("Asia/Ho_Chi_Minh")
  tab.visit("/")
  tab.press_in(card("Tuấn"), "b")
  tab.type("Client's name", "Ms Thu")
  tab.press("enter")
  expect heard(tab) == "Tuấn is booked for Ms Thu at 16:30: body massage, 60 minutes."
  expect tab.is_focused(card("Tuấn"))
}

test "a slip in the year is caught" {
  tab = open_tab("/")
  book(tab, "Ms Thu", "Lan", "23:59", day: "9999-12-31")
  expect heard(tab) == "That's over a year away. Check the date."
  book(tab, "Ms Thu", "Lan", "12:00", day: "1027-03-01")
  expect heard(tab) == "Give a day and a time that are still to come."

  // The field itself turns down a year of under four digits.
  book(tab, "Ms Thu", "Lan", "12:00", day: "0027-03-01")
  expect tab.count(css("dialog input:invalid")) == 1
}

test "a booking for this day next year is heard as that" {
  tab = open_tab("/")
  book(tab, "Ms Thu", "Lan", "08:00", day: "2028-03-01")
  expect heard(tab) == "Lan is booked for Ms Thu at 8:00 on Mar 1, 2028: body massage, 60 minutes."
}

test "holding B doesn't type the client's name" {
  tab = open_tab("/")
  tab.focus(card("Mai"))
  tab.key_down("b")
  for _ in 0..3 { tab.key_repeat("b") }
  tab.key_up("b")
  expect tab.is_visible(role(:dialog, "New booking")) and tab.value("Client's name") == ""
  for letter in "bình".chars { tab.press("{letter}") }
  expect tab.value("Client's name") == "bình"
}
