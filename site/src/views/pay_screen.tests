import test_tabs { BrowserTab, css, open_blank_tab, open_tab, role, wait }
import ../desk_helpers { card, heard }

with test_tabs

fn rows(tab: BrowserTab) -> List<Text> { tab.texts(css("tbody tr:has(.paid)")) }

test "the day's minutes are heard, shown and downloaded" {
  tab = open_tab("/")
  tab.press_in(card("Lan"), "3")
  wait(20m)
  tab.press_in(card("Dũng"), "2")
  wait(25m)
  tab.press("enter")
  tab.click("Client left early: pay the minutes worked")
  tab.press("p")
  expect heard(tab)
    == "Paid minutes today: Lan 120; Minh 90; Hoa 45; Tuấn 45; Dũng 25; Mai 0; Thảo 0. In all, 325."

  tab.click(role(:tab, "Paid minutes"))
  expect tab.texts(css("h2")) == ["325 paid minutes on March 1, 2027"]
  expect rows(tab) == [
    "Dũng 25 0 0 1", "Hoa 45 1 0 0", "Lan 120 1 1 0", "Mai 0 0 0 0", "Minh 90 1 0 0",
    "Thảo 0 0 0 0", "Tuấn 45 1 0 0",
  ]
  bars = tab.bounding_boxes(css(".bar")).map(box => box.width)
  expect (bars[1] / bars[2] - 45.0 / 120.0).abs() < 0.01

  tab.click("Download as a spreadsheet")
  file = tab.downloads()[0]
  expect file.name == "paid-minutes-2027-03-01.csv"
  expect file.text().lines()[3] == "2027-03-01,Lan,120,1,1,0"
}

// It's 1:00 there, so the first three treatments began before midnight, and Tuấn's at 23:55.
test "work belongs to the local day on which it began" {
  tab = open_blank_tab()
  tab.set_time_zone("America/Los_Angeles")
  tab.visit("/")
  tab.press("p")
  expect heard(tab) == "No minutes have been paid today."
  tab.press_in(card("Lan"), "3")
  tab.click(role(:tab, "Paid minutes"))
  expect tab.texts(css("h2")) == ["60 paid minutes on March 1, 2027"]
  tab.type("Day", "2027-02-28")
  expect tab.texts(css("h2")) == ["240 paid minutes on February 28, 2027"]
}

test "a turn that's taken from another screen goes to its card" {
  tab = open_tab("/")
  tab.click(role(:tab, "Paid minutes"))
  tab.press("n")
  tab.press("enter")
  expect tab.is_focused(card("Tuấn"))
}

test "a half-typed day leaves today showing, and a far one has no minutes" {
  tab = open_blank_tab()
  tab.set_time_zone("Asia/Ho_Chi_Minh")
  tab.visit("/")
  tab.click(role(:tab, "Paid minutes"))
  tab.type("Day", "0202-03-01")
  expect tab.texts(css("h2")) == ["240 paid minutes on March 1, 2027"]
  for day in ["1000-01-01", "9999-12-31"] {
    tab.type("Day", day)
    expect tab.texts(css("h2"))[0].starts_with("0 paid minutes")
  }
}
