import test_tabs { BrowserTab, css, open_tab, role, wait }
import ../desk_helpers { card, lanes }

with test_tabs

type Way = by_key(Text) | by_menu(item: Text) | by_palette(search: Text)

const ways_in: List<Way> = [
  :by_key("n"), :by_key("b"), :by_key("?"), :by_key("ctrl+k"),
  :by_menu("A client asks for Minh"), :by_menu("Book Minh"),
  :by_palette("New walk-in"), :by_palette("New booking"), :by_palette("Keys and rules"),
  :by_palette("Find a command"),
]

fn open_from_minh(tab: BrowserTab, way: Way) {
  match way {
    :by_key(key) => tab.press_in(card("Minh"), key)
    :by_menu(item) => {
      tab.press_in(card("Minh"), "enter")
      tab.click(item)
    }
    :by_palette(search) => {
      tab.press_in(card("Minh"), "ctrl+k")
      tab.type(css("dialog input"), search)
      tab.press("enter")
    }
  }
}

test "however a dialog is opened from a card, the focus goes back to it in its new lane" {
  set_time_limit(120s)
  tab = open_tab("/")
  open_from_minh(tab, ways_in[each(0..ways_in.size)])
  wait(6m)
  expect tab.is_visible(role(:dialog))
  tab.press("escape")
  expect lanes(tab).starts_with("Mai Dũng Minh") and tab.is_focused(card("Minh"))
}
