// Page tests begin at 9:00 on the practice day, whose line is Mai, Dũng, Thảo, Lan, Minh, Tuấn,
// Hoa.
import test_tabs { BrowserTab, css }

pub fn card(name: Str) -> Text { css(".therapist[aria-label^='{name}.']") }

// The names in each lane, as in "Mai Dũng | Lan | | Thảo".
pub fn lanes(tab: BrowserTab) -> Text {
  ["available", "with_client", "resting", "away"]
    .map(lane => tab.texts(css("#lane-{lane} .name")).join(" "))
    .join(" | ")
}
