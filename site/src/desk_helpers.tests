// Page tests begin at 9:00 on the practice day, whose line is Mai, Dũng, Thảo, Lan, Minh, Tuấn,
// Hoa.
import test_tabs { BrowserTab, css, wait }

pub fn card(name: Str) -> Text { css(".therapist[aria-label^='{name}.']") }

// The names in each lane, as in "Mai Dũng | Lan | | Thảo".
pub fn lanes(tab: BrowserTab) -> Text {
  ["available", "with_client", "resting", "away"]
    .map(lane => tab.texts(css("#lane-{lane} .name")).join(" "))
    .join(" | ")
}

// The last thing that a screen reader was given, which has to be in the caption too.
pub fn heard(tab: BrowserTab) -> Text {
  wait(1s)
  line = tab.texts(css("[aria-live=polite].sr-only p")).last() else ""
  expect tab.texts(css("#caption")) == [line]
  line
}
