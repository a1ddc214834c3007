import test_tabs { open_tab, wait }
import ../desk_helpers { card }

type Silent {}

Silent is Speaker {
  fn speak(self, _text: Str, _language: Str) {}
  fn hush(self) {}
}

test "the voice speaks only while it's on, which outlasts a reload"
    with test_tabs, Speaker = Silent {} {
  tab = open_tab("/")
  tab.press_in(card("Mai"), "4")
  wait(1s)
  tab.click("Speak aloud")
  wait(1s)
  tab.reload()
  for key in ["1", "v", "4"] {
    tab.press_in(card("Mai"), key)
    wait(1s)
  }

  expect Speaker.speak.calls.map(call => "{call.args.language}: {call.args.text}")
    == ["en: Speaking aloud is on.", "en: Mai is available."]
}

test "the browser's own voice can be turned on" with test_tabs {
  tab = open_tab("/")
  tab.press("v")
  wait(1s)
  expect tab.attribute("Speak aloud", "aria-pressed") == "true"
}
