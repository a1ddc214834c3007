// Which screen is showing.
import ../words/labels { Label }

pub table Screen | title: Label {
  board          | :board
  bookings       | :bookings
  pay            | :paid_minutes
  diary          | :diary
  team           | :team
}

pub var shown = Screen.board

pub fn show(screen: Screen) { @shown = screen }
