// Everything that has a key of its own. The buttons, the keys and the help all go by this table.
import widgets/shortcuts { Keys }
import ../words/labels { Label, label }
import ./moves
import ./sheets

pub table Command | title: Label  | keys: Str {
  walk_in         | :new_walk_in  | "n"
  start_client    | :start_client | "s"
}

pub fn Command.shortcut(self) -> shortcuts.Command<Command> {
  keys = Keys.of(@keys) else panic("the table has valid keys")
  shortcuts.Command { id: self, label: label(@title), keys }
}

pub fn run(command: Command) {
  match command {
    :walk_in => sheets.open(:walk_in(none))
    :start_client => moves.attempt(:start_waiting_client)
  }
}
