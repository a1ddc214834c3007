// The page on the largest boards that it keeps.
import test_tabs { css, role }
import ./desk_helpers { card, heard, open_after_update, open_saved, text_to_save }
import ./rules/board { max_work_kept }
import ./rules/day { Day }
import ./rules/helpers { body, booked_up_day, foot, together }
import ./rules/parties { Arrival }
import ./rules/treatments { Minute, Treatment }
import ./words/times { minute_of }

with test_tabs

// Twenty therapists, with all the work and diary that are kept, 60 bookings and a queue of 15.
fn largest_day(now: Minute) -> Day {
  var day = Day(), minute = now - 60 * (max_work_kept / 20 + 1)
  for id in 1..=20 {
    _ = day.apply(:add_therapist("Therapist {id}", Treatment.all.list()), minute)
    _ = day.apply(:move_card(id, :come_back), minute)
  }

  while minute < now {
    for _ in 0..20 {
      _ = day.apply(:walk_in("Nguyễn Thị Thu Hương", foot, none), minute)
    }

    for id in 1..=20 { _ = day.apply(:move_card(id, :finish), minute + 30) }
    minute += 60
    _ = day.tick(minute)
  }

  for n in 0..60 {
    _ = day.apply(:book(n % 20 + 1, "Mr Nam", foot, now + 120 + n * 30), now)
  }

  for _ in 0..35 { _ = day.apply(:walk_in("", body(60), none), now) }
  day
}

test "the largest board that's kept can still be worked" {
  set_time_limit(120s)
  saved = text_to_save(largest_day(minute_of(Clock.now())))
  expect saved.size < 1_500_000

  // After an update, the browser has to hold it twice.
  tab = if each(false, true) { open_after_update(saved) } else { open_saved(saved) }
  expect tab.count(css(".queue li")) == 15
  tab.press("t")
  expect heard(tab).starts_with("Nobody is available. The line: Therapist 1, with a client;")
  tab.press_in(card("Therapist 1"), "3")
  tab.click("Pay in full")
  expect heard(tab) == "Therapist 1 finished, 60 paid minutes. Resting until 9:10."
  tab.press("ctrl+z")
  expect heard(tab).ends_with("Now Therapist 1 is with a client until 10:00.")
  tab.click(role(:tab, "Bookings"))
  expect tab.is_visible("1–25 of 60")
}

// Ten parties of two to four join that queue, each with a client behind it.
fn largest_day_with_parties(now: Minute) -> Day {
  var day = largest_day(now)
  for n in 0..10 {
    party = List.filled_by(2 + n % 3, member => Arrival { order: body(45 + 15 * member) })
    for step in [together(party), :walk_in("", foot, none)] { _ = day.apply(step, now) }
  }

  day
}

test "the largest board can still be worked with a long queue of parties" {
  set_time_limit(120s)
  tab = open_saved(text_to_save(largest_day_with_parties(minute_of(Clock.now()))))
  expect tab.count(css(".queue li")) == 35
  tab.press("n")
  for _ in 0..3 { tab.click("Add a companion") }
  expected = tab.texts(css("#outcome"))[0]
  tab.press("enter")
  expect heard(tab).ends_with("are waiting together. {expected}") and expected.starts_with("About ")
  tab.press_in(card("Therapist 20"), "m")
  expect heard(tab)
    == "Therapist 20 adds 15 minutes for client 70: body massage, 75 minutes, until 10:15."
}

test "a board that's booked for a month gives the same waits, whoever waits for someone away" {
  set_time_limit(120s)
  (is_away_awaited, waiting) = each((true, 14), (false, 13))
  tab = open_saved(text_to_save(booked_up_day(minute_of(Clock.now()), is_away_awaited)))
  tab.press("e")
  expect heard(tab).starts_with(
    "{waiting} clients are waiting. For a new client, at 60 minutes: Body massage, about 64 minutes."
  )
}

// The first 20 treatments of February 23 have made way for later ones.
test "a day whose work is no longer all kept isn't passed off as whole" {
  set_time_limit(120s)
  tab = open_saved(text_to_save(largest_day(minute_of(Clock.now()))))
  tab.click(role(:tab, "Paid minutes"))
  tab.type("Day", "2027-02-23")
  expect tab.texts(role(:alert)).any(it => it.starts_with("Some of this day's treatments"))
  expect tab.is_disabled("Download as a spreadsheet")
  tab.type("Day", "2027-02-24")
  expect tab.texts(css("h2")) == ["14,400 paid minutes on February 24, 2027"]
  expect tab.count(css(".alert")) == 0 and tab.is_enabled("Download as a spreadsheet")
}
