import test_tabs { BrowserTab, css, open_tab, wait }
import ../desk_helpers { card }

with test_tabs

fn is_focus_covered(tab: BrowserTab) -> Bool {
  wait(1s)
  tab.bounding_box(css(":focus")).overlaps(tab.bounding_box(css(".caption")))
}

test "a long announcement doesn't cover the card that the arrows go to" {
  tab = open_tab("/")
  tab.resize(360, 640)
  tab.press_in(card("Thảo"), "y")
  for _ in 0..6 {
    tab.press("up")
    expect not is_focus_covered(tab)
  }
}
