import test_tabs { BoundingBox, BrowserTab, css, open_tab, role, wait }
import ../desk_helpers { card, heard, lanes, open_in_window, window_sizes }

with test_tabs

test "a walk-in goes to the first who can take them, and the skipped keep their places" {
  tab = open_tab("/")
  tab.press("n")
  expect tab.texts(css("#outcome"))
    == ["Tuấn can start now. Passed over, keeping their place: Mai and Dũng."]

  tab.press("enter")
  expect heard(tab)
    == "Tuấn takes client 8: body massage, 60 minutes, until 10:00. "
      + "Passed over, keeping their place: Mai and Dũng."
  expect tab.is_focused(card("Tuấn"))
  expect lanes(tab) == "Mai Dũng | Lan Hoa Tuấn | Minh | Thảo"
  expect tab.texts(css(".place")) == [1, 2, 4, 6, 7, 5, 3].map(it => "Place {it} in line")
  tab.press("y")
  expect heard(tab)
    == "At 9:00, Tuấn took client 8: body massage, 60 minutes. Mai doesn't give that treatment. "
      + "Dũng couldn't finish and rest before a booking at 9:45. Thảo was away. "
      + "Lan was with a client. Minh was resting until 9:05. Nobody lost their place."
}

test "the form is filled in by arrows, and a short treatment fits before a booking" {
  tab = open_tab("/")
  for key in ["n", "tab", "left", "left", "enter"] { tab.press(key) }
  expect heard(tab).starts_with("Dũng takes client 8: body massage, 30 minutes, until 9:30.")
}

test "a client who has to wait hears how long, and is called when someone is free" {
  tab = open_tab("/")
  tab.click("New walk-in")
  tab.click("Hot stones")
  tab.type("Client's name, if given", " Bà Tám ")
  tab.click("Add walk-in")
  expect heard(tab)
    == "Bà Tám is waiting: hot stones, 60 minutes. About 220 minutes, with Hoa at 12:40."
  tab.press("s")
  expect heard(tab) == "No waiting client can start yet."
  tab.press_in(card("Thảo"), "1")
  expect heard(tab) == "Thảo is available. Bà Tám can start with Thảo. Press S."
  expect tab.texts(css(".queue li > div")) == [
    "Chú Khoa: acupressure, 60 minutes. Asked for Minh. About 5 minutes, with Minh at 9:05.",
    "Bà Tám: hot stones, 60 minutes. Thảo can start now.",
  ]

  tab.click("Start a waiting client")
  expect heard(tab).starts_with("Thảo takes Bà Tám") and tab.is_focused(card("Thảo"))
}

test "a client who leaves is taken out of the queue" {
  tab = open_tab("/")
  tab.click("Remove Chú Khoa")
  expect heard(tab) == "Chú Khoa left the queue."
  expect tab.is_visible("Nobody is waiting.") and tab.is_focused(css("#queue"))
}

test "asking for someone who lacks the skill is refused, and the form stays open" {
  tab = open_tab("/")
  tab.press("n")
  tab.type("Asks for", "Mai")
  tab.click("Add walk-in")
  wait(1s)
  expect tab.texts(css("dialog [aria-live] p")) == ["Mai doesn't give that treatment."]
  tab.click("Foot massage")
  tab.click("Add walk-in")
  expect heard(tab).ends_with("Asked for by name, so no turn is used.")
  expect tab.name_of(card("Mai")).starts_with("Mai. With a client. Place 1 in line.")
}

test "sending a card to a client takes a booking, then the queue, and otherwise asks" {
  tab = open_tab("/")
  tab.press_in(card("Minh"), "2")
  expect heard(tab) == "Minh has to rest until 9:05."
  wait(15m)
  tab.press("2")
  expect heard(tab).starts_with("Minh takes Chú Khoa")
  tab.press_in(card("Dũng"), "2")
  expect heard(tab) == "Dũng takes Chị Hạnh, who booked: body massage, 60 minutes, until 10:15."
  tab.press_in(card("Tuấn"), "2")
  tab.click("Foot massage")
  expect tab.texts(css("#outcome")) == ["Mai can start now."]
}

test "a card's menu takes a client who asks for that therapist" {
  tab = open_tab("/")
  tab.click(card("Lan"))
  tab.click("A client asks for Lan")
  tab.press("enter")
  expect heard(tab)
    == "Client 8 is waiting for Lan: body massage, 60 minutes. About 30 minutes, with Lan at 9:30."
  expect tab.is_focused(card("Lan"))
}

test "a form that's left open keeps up, passes on the news, and gives the focus back" {
  tab = open_tab("/")
  tab.press_in(card("Minh"), "n")
  tab.click("Cupping")
  wait(5m + 1s)
  expect tab.texts(css("dialog [aria-live] p"))
    == ["Minh has rested and is available. Chú Khoa can start with Minh. Press S."]
  expect tab.texts(css("#outcome")) == ["About 70 minutes, with Minh at 10:15."]
  tab.press("escape")
  expect not tab.is_visible(role(:dialog)) and tab.is_focused(card("Minh"))
}

test "two desks that both fill in a walk-in don't give one therapist both" {
  (tab, other) = (open_tab("/"), open_tab("/"))
  for desk in [tab, other] { desk.press("n") }
  for desk in [tab, other] { desk.press("enter") }
  expect heard(other).starts_with("Client 9 is waiting")
  expect lanes(tab) == "Mai Dũng | Lan Hoa Tuấn | Minh | Thảo"
}

test "a newcomer waits until the client who was already waiting has started" {
  tab = open_tab("/")
  wait(5m)
  for key in ["n", "enter"] { tab.press(key) }
  expect heard(tab)
    == "Client 8 is waiting: body massage, 60 minutes. "
      + "Tuấn can take them as soon as the clients ahead have started. "
      + "Chú Khoa can start with Minh. Press S."

  // A key that's held down starts only one of them.
  tab.key_down("s")
  tab.key_repeat("s")
  tab.key_up("s")
  expect heard(tab).ends_with("Client 8 can start with Tuấn. Press S.")
}

test "sending one card to a client doesn't start a client who is waiting for another" {
  tab = open_tab("/")
  wait(5m)
  tab.press_in(card("Mai"), "2")
  expect tab.is_visible(role(:dialog, "New walk-in")) and tab.count(css(".queue li")) == 1
}

fn is_within(inner: BoundingBox, outer: BoundingBox) -> Bool {
  outer.y <= inner.y and inner.y + inner.height <= outer.y + outer.height
}

fn expect_all_in_view(tab: BrowserTab, window: BoundingBox) {
  (dialog, members) = (tab.bounding_box(role(:dialog)), tab.bounding_box(css(".members")))
  expect is_within(dialog, window)
  for part in tab.bounding_boxes(css("#outcome, dialog footer")) {
    expect is_within(part, dialog) and not part.overlaps(members)
  }

  if tab.is_focused("Add walk-in") { return }

  // A radio button's ring is drawn round its label.
  for field in tab.bounding_boxes(css(".members :focus, .members .chips label:has(:focus)")) {
    expect is_within(field, members) and is_within(field, dialog)
  }
}

test "the preview and the buttons stay in view, and never cover the field that has the focus" {
  set_time_limit(120s)
  tab = open_tab("/")
  (width, height, companions) = each((1280, 800, 1), (1280, 800, 2), (1280, 800, 3), (360, 640, 1))
  tab.resize(width, height)
  window = BoundingBox { x: 0.0, y: 0.0, width: F64(width), height: F64(height) }
  tab.press("n")
  for _ in 0..companions {
    tab.press_in("Add a companion", "enter")
    expect_all_in_view(tab, window)
  }

  tab.focus(css("#treatment-0-body"))
  for (key, last) in [("tab", "Add walk-in"), ("shift+tab", css("#treatment-0-body"))] {
    while not tab.is_focused(last) {
      tab.press(key)
      expect_all_in_view(tab, window)
    }
  }
}

test "the form opens on the chosen treatment, whatever the window's size" {
  set_time_limit(120s)
  tab = open_in_window(window_sizes[each(0..window_sizes.size)])
  (keys, order) =
    each(("enter", "60 minutes, until 10:00"), ("tab right enter", "90 minutes, until 10:30"))
  tab.press("n")
  expect tab.is_focused(role(:radio, "Body massage"))
  for key in keys.words() { tab.press(key) }
  expect heard(tab).starts_with("Tuấn takes client 8: body massage, {order}.")
}

test "the form opens on the chosen treatment from key 2, and in Vietnamese" {
  set_time_limit(120s)
  tab = open_in_window((1366, 650))
  if each(false, true) { tab.click("Tiếng Việt") }
  tab.press_in(card("Mai"), each("n", "2"))
  expect tab.is_focused(css("#treatment-0-body:checked"))
}
