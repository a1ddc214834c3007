import test_tabs { BrowserTab, css, open_tab, role, wait }

with test_tabs

// Each stretch on a therapist's track, as the minutes from now at which it begins and ends.
fn drawn(tab: BrowserTab, id: Int) -> Text {
  track = tab.bounding_box(css("#timeline-{id}"))
  tab.bounding_boxes(css("#timeline-{id} span"))
    .map(
      box => [box.x, box.x + box.width]
        .map(x => ((x - track.x) * 300.0 / track.width).abs().to_fixed(0))
        .join("-")
    )
    .join(" ")
}

test "the timeline draws treatments, bookings and rests to scale" {
  (lan, minh, hoa) = (1, 2, 3)
  tab = open_tab("/")
  tab.click(role(:tab, "Bookings"))
  expect drawn(tab, hoa) == "0-78 78-88 120-210 210-220"
  expect drawn(tab, minh) == "0-5"

  // Lan's treatment has now run over, so her rest is still to come.
  wait(25m)
  expect drawn(tab, lan) == "0-10"
  expect tab.texts(css(".hours span")) == ["10:00", "11:00", "12:00", "13:00", "14:00"]
  expect (
    tab.bounding_boxes(css(".hours span"))[1].x
      - tab.bounding_box(css("#timeline-3 [data-kind=booking]")).x
  ).abs() < 1.0
}
