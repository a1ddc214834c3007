import test_tabs { BrowserTab, css, open_tab, wait }
import ../desk_helpers { card }

with test_tabs

fn is_focus_covered(tab: BrowserTab) -> Bool {
  wait(1s)
  tab.bounding_box(css(":focus")).overlaps(tab.bounding_box(css(".caption")))
}

test "no announcement covers the card that the arrows go to, in any window" {
  set_time_limit(120s)
  tab = open_tab("/")
  (width, height) = each((360, 640), (260, 580), (640, 580), (1280, 600))
  tab.resize(width, height)
  for question in ["y", "t", "e", "p"] {
    tab.press_in(card("Thảo"), question)
    for _ in 0..6 {
      tab.press("up")
      expect not is_focus_covered(tab)
    }
  }
}
