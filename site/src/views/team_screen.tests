import test_tabs { BrowserTab, css, open_tab, role }
import ../desk_helpers { card, heard, lanes, pass_save }

with test_tabs

fn open_team(browser: Str = "tab") -> BrowserTab {
  tab = open_tab("/", browser: browser)
  tab.click(role(:tab, "Team"))
  tab
}

test "a newcomer needs a name of their own and a skill, and joins at the back" {
  set_time_limit(120s)
  tab = open_team()
  tab.click("Add a therapist")
  tab.click("Save")
  expect heard(tab) == "Give a name."
  tab.type("Name", "lan")
  tab.click("Body massage")
  tab.click("Save")
  expect heard(tab) == "Choose at least one treatment."
  tab.click("Cupping")
  tab.click("Save")
  expect heard(tab).starts_with("Someone on the team has that name.")
  tab.type("Name", "Lan B")
  tab.click("Save")
  expect tab.is_focused("Add a therapist")
  expect tab.texts(css(".member > div")).last() == "Lan B Cupping"
  tab.click(role(:tab, "Board"))
  expect tab.name_of(card("Lan B")) == "Lan B. Away. Place 8 in line."
}

test "a new skill counts from the next walk-in" {
  tab = open_team()
  tab.click("Edit Mai")
  tab.click("Body massage")
  tab.click("Save")
  for key in ["n", "enter"] { tab.press(key) }
  expect heard(tab) == "Mai takes client 8: body massage, 60 minutes, until 10:00."
}

test "nobody drops the skill that a waiting client has asked them for" {
  tab = open_team()
  tab.click("Edit Minh")
  tab.click("Acupressure")
  tab.click("Save")
  expect heard(tab) == "A waiting client has asked for Minh."
  tab.click("Acupressure")
  tab.click("Cupping")
  tab.click("Save")
  expect heard(tab) == "Minh's details are saved."
}

test "someone who leaves keeps their paid minutes" {
  tab = open_team()
  tab.click("Remove Dũng")
  expect heard(tab) == "Dũng is needed for a booking at 9:45. Cancel that first."
  tab.click("Remove Tuấn")
  expect heard(tab) == "Tuấn has left the team." and tab.is_focused(css("#team"))
  tab.press("p")
  expect heard(tab).contains("Tuấn 45")
}

test "the order can be set by hand, with the keys" {
  tab = open_team()
  tab.focus(css("li:first-child:has(.member) > button"))
  for key in ["space", "down", "space"] { tab.press(key) }
  expect tab.texts(css("#caption")) == ["Mai was moved by hand to place 2 in line."]
  tab.click(role(:tab, "Board"))
  expect lanes(tab) == "Dũng Mai Tuấn | Lan Hoa | Minh | Thảo"
}

test "the house rules are saved, and follow an undo" {
  tab = open_team()
  tab.type("Minutes of rest after each client", "15")
  tab.click("A request by name uses a turn")
  tab.click("Save house rules")
  expect heard(tab) == "House rules: 15 minutes of rest, and a request by name uses a turn."
  tab.click("Undo")
  expect tab.value("Minutes of rest after each client") == "10"
  expect not tab.is_checked("A request by name uses a turn")
}

const changed_elsewhere =
  "Mai's details were changed in another tab. Close this form and open it again."

fn first_member(tab: BrowserTab) -> Text { tab.texts(css(".member > div"))[0] }

test "a form that was left open doesn't overwrite another tab's edit" {
  (tab, other) = (open_team(), open_team())
  tab.click("Edit Mai")
  for control in ["Edit Mai", "Cupping", "Save"] { other.click(control) }
  tab.type("Name", "Mai Anh")
  tab.click("Save")
  expect heard(tab) == changed_elsewhere
    and tab.texts(css("dialog .refused")) == [changed_elsewhere]
  tab.press("escape")
  expect first_member(tab) == "Mai Foot massage, head and shoulders, cupping"
  tab.click("Edit Mai")
  tab.type("Name", "Mai Anh")
  tab.click("Save")
  expect first_member(tab) == "Mai Anh Foot massage, head and shoulders, cupping"
}

type Meanwhile = rename | tick_cupping | tick_foot | send_away | edit_lan | undo
type Meanwhiles = List<Meanwhile> where it.size <= 3

fn do_meanwhile(other: BrowserTab, deed: Meanwhile) {
  name = other.texts(css(".member b"))[0]
  match deed {
    :rename => {
      other.click("Edit {name}")
      other.type("Name", if name == "Mai" { "MAI" } else { "Mai" })
      other.click("Save")
    }
    :tick_cupping => for control in ["Edit {name}", "Cupping", "Save"] { other.click(control) }
    :tick_foot => for control in ["Edit {name}", "Foot massage", "Save"] { other.click(control) }
    :edit_lan => for control in ["Edit Lan", "Cupping", "Save"] { other.click(control) }
    :send_away => {
      other.click(role(:tab, "Board"))
      other.press_in(card(name), "4")
    }
    :undo => other.click("Undo")
  }

  other.click(role(:tab, "Team"))
}

test "a form is saved just when the details are still as it found them" (
  deeds: Meanwhiles,
  is_heard: Bool,
) {
  set_time_limit(120s)
  (tab, other) = (open_team(), open_team(browser: "other"))
  found = first_member(tab)
  tab.click("Edit Mai")
  for deed in deeds { do_meanwhile(other, deed) }
  pass_save(other, tab, is_heard: is_heard)
  tab.type("Name", "Mai Anh")
  tab.click("Save")
  if first_member(other) == found {
    expect first_member(tab) == "Mai Anh Foot massage, head and shoulders"
  } else {
    expect tab.texts(css("dialog .refused")) == [changed_elsewhere]
    tab.press("escape")
    expect first_member(tab) == first_member(other)
  }

  for either in [tab, other] { either.click(role(:tab, "Board")) }
  expect lanes(tab).replace("Mai Anh", "Mai") == lanes(other)
}
