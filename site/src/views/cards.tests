import test_tabs { css, open_tab, wait }
import ../desk_helpers { card, heard, lanes }

with test_tabs

test "a card is moved by its keys, announced, and keeps the focus" {
  tab = open_tab("/")
  tab.press_in(card("Mai"), "4")
  expect heard(tab) == "Mai is away." and tab.is_focused(card("Mai"))
  expect lanes(tab) == "Dũng Tuấn | Lan Hoa | Minh | Mai Thảo"
  expect tab.texts(css(".next .name")) == ["Dũng"]
  tab.press("3")
  expect heard(tab) == "Mai is resting until 9:10." and tab.is_focused(card("Mai"))
  tab.press("1")
  expect heard(tab) == "Mai is available." and tab.is_focused(card("Mai"))
  expect lanes(tab) == "Mai Dũng Tuấn | Lan Hoa | Minh | Thảo"
}

test "the rest after a client can't be skipped" {
  tab = open_tab("/")
  tab.press_in(card("Lan"), "1")
  expect heard(tab) == "Lan is with a client. Finish first, with key 3."
  tab.press("3")
  expect heard(tab) == "Lan finished, 60 paid minutes. Resting until 9:10."
  tab.press("3")
  expect heard(tab) == "Lan's card is already there."
  tab.press("1")
  expect heard(tab) == "Lan has to rest until 9:10."
  tab.press("4")
  tab.press("1")
  expect heard(tab) == "Lan is resting until 9:10." and tab.is_focused(card("Lan"))
}

test "the arrows reach every card, and Tab stops at only one" {
  tab = open_tab("/")
  tab.focus(card("Mai"))
  for name in ["Dũng", "Tuấn", "Lan", "Hoa", "Minh", "Thảo", "Mai"] {
    tab.press("down")
    expect tab.is_focused(card(name))
  }

  for name in ["Thảo", "Minh", "Lan"] {
    tab.press("left")
    expect tab.is_focused(card(name))
  }

  expect tab.texts(css(".therapist[tabindex='0'] .name")) == ["Lan"]
}

test "a card can be moved by its menu" {
  tab = open_tab("/")
  tab.press_in(card("Hoa"), "enter")
  tab.click("Client left early: pay the minutes worked")
  expect heard(tab) == "Hoa finished, 12 paid minutes. Resting until 9:10."
  expect tab.is_focused(card("Hoa"))
  tab.press("enter")
  tab.press("4")
  expect heard(tab) == "Hoa is away." and tab.is_focused(card("Hoa"))
}

test "a card that the clock moves keeps the focus, even from its open menu" {
  tab = open_tab("/")
  tab.focus(card("Minh"))
  wait(5m)
  expect heard(tab).starts_with("Minh has rested and is available.")
  expect tab.is_focused(card("Minh"))
  tab.press("3")
  tab.press("enter")
  wait(10m)
  expect lanes(tab) == "Mai Dũng Minh Tuấn | Lan Hoa |  | Thảo" and tab.is_focused(card("Minh"))
}

test "the clock doesn't take the focus from another card, or from its menu" {
  tab = open_tab("/")
  tab.press_in(card("Lan"), "enter")
  wait(5m)
  tab.press("enter")
  expect heard(tab).starts_with("Lan finished")
  tab.focus(card("Mai"))
  wait(10m)
  expect tab.is_focused(card("Mai"))
}

test "the board says when time is up, when a booking is due, and when it's missed" {
  tab = open_tab("/")
  wait(20m)
  expect heard(tab).starts_with("Time is up for Lan's client.")
  wait(25m)
  expect tab.count(css("[aria-live] p"), showing: "Time is up") == 1
  expect heard(tab).starts_with("Dũng's booking for Chị Hạnh is due.")
  expect tab.name_of(card("Lan")).ends_with("Time is up.")
  expect tab.texts(css(".overdue .countdown")) == ["25 minutes over"]
  wait(60m)
  expect heard(tab)
    .starts_with("The booking for Chị Hạnh at 9:45 was never begun. Dũng is no longer held.")
}

test "a dragged card goes by the same rules as one that's moved by a key" {
  tab = open_tab("/")
  tab.drag(card("Lan"), css("#lane-away"))
  expect heard(tab) == "Lan is with a client. Finish first, with key 3."
  tab.drag(card("Lan"), css("#lane-resting"))
  expect heard(tab).starts_with("Lan finished") and tab.is_focused(card("Lan"))
  expect not tab.is_visible(css("[role=menu]"))
}

test "a drag that's given up, or dropped nowhere, changes nothing" {
  tab = open_tab("/")
  tab.point_at(card("Mai"), 40.0, 20.0)
  tab.pointer_down()
  tab.point_at(css("#lane-away"), 50.0, 200.0)
  expect tab.texts(css(".ghost-card")) == ["Mai"] and tab.is_visible(css("#lane-away.target"))
  tab.press("escape")
  tab.pointer_up()
  tab.drag(card("Mai"), css("h1"))
  expect not tab.is_visible(css(".ghost-card"))
  expect lanes(tab) == "Mai Dũng Tuấn | Lan Hoa | Minh | Thảo"
}
