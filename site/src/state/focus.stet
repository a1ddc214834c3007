// Keeps the keyboard's focus with a card. A card that changes lane is drawn anew, so it has to be
// given the focus again.
import ./screens

// The one card that the Tab key stops at.
pub var current_card: Int? = none

pub fn note_card(id: Int) { @current_card = id }

pub fn go_to_card(id: Int) {
  @current_card = id
  screens.show(:board)
  Window.focus("card-{id}")
}

// The card that has the focus, or whose menu does.
pub fn focused_card() -> Int? {
  id = try @current_card
  found = Window.find("#card-{id}", "aria-expanded")
  if found.any(((is_open, has_focus)) => has_focus or is_open == "true") { id } else { none }
}

// For a change that nobody here asked for. The focus follows its card, and is never taken from
// anything else.
pub action hold() {
  overlap if running

  id = focused_card() else return
  await next_draw()
  if focused_card() is none { Window.focus("card-{id}") }
}
