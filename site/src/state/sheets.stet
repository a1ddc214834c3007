// Which dialog is open.
import ./focus

pub type Sheet = walk_in(asked_for: Int?) | help | palette

pub var shown: Sheet? = none
var came_from_card = false

pub fn open(sheet: Sheet) {
  if @shown is none { @came_from_card = focus.focused_card() is not none }
  @shown = sheet
}

// A browser returns the focus by itself, but not to a card that has changed lane meanwhile.
pub fn close() {
  @shown = none
  if @came_from_card and focus.current_card is some(id) { focus.go_to_card(id) }
}
