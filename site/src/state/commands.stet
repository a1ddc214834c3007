// Everything that has a key of its own. The buttons, the keys and the help all go by this table.
import widgets/shortcuts { Keys }
import ../words/answers
import ../words/labels { Label, label }
import ../words/phrases { say }
import ../words/times { day_of }
import ./announcer { announce }
import ./desk
import ./focus
import ./held_key
import ./history
import ./moves
import ./sheets
import ./timekeeping
import ./voice

// W is left alone, since the usual way of typing Vietnamese turns it into ư.
pub table Command | title: Label   | keys: Str {
  walk_in         | :new_walk_in   | "n"
  start_client    | :start_client  | "s"
  book            | :new_booking   | "b"
  add_minutes     | :add_minutes   | "m"
  whose_turn      | :whose_turn    | "t"
  why             | :why           | "y"
  why_this_card   | :why_this_card | "shift+y"
  waits           | :expected_wait | "e"
  paid_today      | :hear_paid     | "p"
  repeat          | :repeat        | "r"
  undo            | :undo          | "mod+z"
  redo            | :redo          | "mod+shift+z"
  cards           | :go_to_cards   | "c"
  voice           | :voice         | "v"
  palette         | :find_command  | "mod+k"
  help            | :help          | "?"
}

pub live keyed = Command.all.map(command => command.shortcut())

fn Command.shortcut(self) -> shortcuts.Command<Command> {
  keys = Keys.of(@keys) else panic("the table has valid keys")
  shortcuts.Command { id: self, label: label(@title), keys }
}

pub fn run(command: Command) {
  timekeeping.catch_up()
  match command {
    :walk_in => sheets.open(:walk_in(none))
    :start_client => moves.attempt(:start_waiting_client)
    :book => sheets.open(:booking(moves.first_stop else return announce(say(:no_team))))
    :add_minutes => add_minutes(sheets.card_in_use() else return announce(say(:choose_a_card)))
    :whose_turn => announce(answers.whose_turn(desk.board, desk.now))
    :why => announce(answers.why_last_turn(desk.diary, desk.now))
    :why_this_card => explain_skip(focus.current_card)
    :waits => announce(answers.expected_waits(desk.board, desk.now))
    :paid_today => announce(answers.paid_today(desk.totals_on(day_of(desk.now))))
    :repeat => announcer.repeat()
    :undo => history.undo()
    :redo => history.redo()
    :cards => focus.go_to_card(moves.first_stop else return announce(say(:no_team)))
    :voice => toggle_voice()
    :palette => sheets.open(:palette)
    :help => sheets.open(:help)
  }
}

// An Enter that's still held would go on to open the card's menu, and pick its first item.
pub fn add_minutes(id: Int) {
  held_key.ignore_until_released()
  moves.attempt(:add_minutes(id), desk.name_of(id))
}

pub fn explain_skip(id: Int?) {
  therapist =
    desk.board.line.first_where(it => id == it.id) else return announce(say(:choose_a_card))
  announce(answers.why_skipped(desk.diary, therapist.person(), desk.now))
}

fn toggle_voice() {
  voice.toggle()
  announce(say(if voice.is_on { :voice_on } else { :voice_off }))
}
