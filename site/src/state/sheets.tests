import test_tabs { BrowserTab, css, open_tab, role, wait }
import ../desk_helpers { card, lanes, open_in_window, window_sizes }

with test_tabs

type Way = by_key(Text) | by_menu(item: Text) | by_palette(search: Text)

const ways_in: List<Way> = [
  :by_key("n"), :by_key("b"), :by_key("?"), :by_key("ctrl+k"),
  :by_menu("A client asks for Minh"), :by_menu("Book Minh"),
  :by_palette("New walk-in"), :by_palette("New booking"), :by_palette("Keys and rules"),
  :by_palette("Find a command"),
]

fn open_from_minh(tab: BrowserTab, way: Way) {
  match way {
    :by_key(key) => tab.press_in(card("Minh"), key)
    :by_menu(item) => {
      tab.press_in(card("Minh"), "enter")
      tab.click(item)
    }
    :by_palette(search) => {
      tab.press_in(card("Minh"), "ctrl+k")
      tab.type(css("dialog input"), search)
      tab.press("enter")
    }
  }
}

test "however a dialog is opened from a card, the focus goes back to it in its new lane" {
  set_time_limit(120s)
  tab = open_tab("/")
  open_from_minh(tab, ways_in[each(0..ways_in.size)])
  wait(6m)
  expect tab.is_visible(role(:dialog))
  tab.press("escape")
  expect lanes(tab).starts_with("Mai Dũng Minh") and tab.is_focused(card("Minh"))
}

// Where the focus is when a key goes down.
type Spot =
  | on_card(Text)
  | on_button(screen: Text, Text)
  | in_menu(Text, item: Text)
  | in_palette(Text)

fn opening_keys() -> List<(Spot, Text)> {
  var keys: List<(Spot, Text)> = [
    (:on_card("Hoa"), "3"), (:in_menu("Hoa", "Book Hoa"), "3"), (:in_menu("Mai", "Book Mai"), "2"),
  ]
  for key in ["n", "b", "?", "2", "ctrl+k"] { keys.push((:on_card("Mai"), key)) }
  for search in ["New walk-in", "New booking", "Find a command"] {
    keys.push((:in_palette(search), "enter"))
  }

  controls: List<Spot> = [
    :on_button("Board", "Use your own team"), :on_button("Bookings", "New booking"),
    :on_button("Team", "Edit Mai"), :in_menu("Hoa", "Finish, and rest"),
    :in_menu("Hoa", "Book Hoa"),
  ]
  for spot in controls { keys += [(spot, "enter"), (spot, "space")] }
  keys
}

fn open_at(spot: Spot, browser: Str) -> BrowserTab {
  tab = open_tab("/", browser: browser)
  go_to(tab, spot)
  tab
}

fn go_to(tab: BrowserTab, spot: Spot) {
  match spot {
    :on_card(name) => tab.focus(card(name))
    :on_button(screen, button) => {
      tab.click(role(:tab, screen))
      tab.focus(role(:button, button))
    }
    :in_menu(name, item) => {
      tab.press_in(card(name), "enter")
      tab.focus(role(:menuitem, item))
    }
    :in_palette(search) => {
      tab.press("ctrl+k")
      tab.type(css("dialog input"), search)
    }
  }
}

fn typed(tab: BrowserTab) -> Text? {
  field = css("dialog input:focus")
  if tab.count(field) == 1 { tab.value(field) } else { none }
}

test "any key that opens a dialog does no more when it's held than when it's tapped" {
  set_time_limit(120s)
  (spot, chord) = opening_keys()[each(0..opening_keys().size)]
  tapped = open_at(spot, "tapped")
  tapped.press(chord)
  expected = (tapped.screen(), tapped.name_of(css("dialog :focus")), typed(tapped))

  // Ctrl is let go first, which leaves its letter repeating.
  (held, key) = (open_at(spot, "held"), chord.replace("ctrl+", ""))
  if key != chord { held.key_down("ctrl") }
  held.key_down(key)
  held.key_repeat(key)
  if key != chord { held.key_up("ctrl") }
  for _ in 0..2 { held.key_repeat(key) }
  held.key_up(key)
  expect (held.screen(), held.name_of(css("dialog :focus")), typed(held)) == expected
}

test "a key that goes down in a form still repeats, even the one that opened it" {
  tab = open_tab("/")
  tab.press("b")
  tab.key_down("b")
  for _ in 0..2 { tab.key_repeat("b") }
  expect tab.value("Client's name") == "bbb"
}

// Each dialog, by the keys that open it. The second is the walk-in form with a companion.
const dialogs: List<(Spot, Text)> = [
  (:on_card("Mai"), "n"),
  (:on_card("Mai"), "n tab tab tab tab enter"),
  (:on_card("Mai"), "b"),
  (:on_card("Mai"), "?"),
  (:on_card("Mai"), "ctrl+k"),
  (:on_card("Hoa"), "3"),
  (:on_button("Team", "Edit Mai"), "enter"),
  (:on_button("Board", "Use your own team"), "enter"),
]

// What has the focus at first, and after each Tab, until it has been all the way round. A date or a
// time has several stops, and the browser may add its own, outside the page, after the last.
fn focus_trail(tab: BrowserTab, spot: Spot, opening: Str) -> List<Text> {
  go_to(tab, spot)
  for key in opening.words() { tab.press(key) }
  stops = tab.count(css("dialog :is(button, select, input:not([type=radio]), :checked)")) + 7
  var trail: List<Text> = [tab.name_of(css("dialog :focus"))]
  while trail.size < stops {
    tab.press("tab")
    if tab.count(css(":focus")) > 0 { trail.push(tab.name_of(css(":focus"))) }
  }

  tab.press("escape")
  trail
}

test "in every dialog, the focus starts and goes as in a window where nothing scrolls" {
  set_time_limit(120s)
  (spot, opening) = dialogs[each(0..dialogs.size)]
  tab = open_in_window((1366, 2000))
  expected = focus_trail(tab, spot, opening)
  for (width, height) in window_sizes + [(320, 200)] {
    tab.resize(width, height)
    expect (height, focus_trail(tab, spot, opening)) == (height, expected)
  }
}
