import ./board { Board, CardMove, Step }
import ./day { Day }
import ./events { Event }
import ./parties { Arrival, Arrivals }
import ./treatments { Length, Minute, Order, Rest, Slot, Treatment }

pub fn at(hour: Int, minute: Int) -> Minute { hour * 60 + minute }

pub fn body(minutes: Length) -> Order { Order { treatment: :body, minutes } }

pub fn slot(order: Order, start: Minute) -> Slot { Slot { order, start, rest: 10 } }

pub const lan = 1
pub const minh = 2
pub const hoa = 3
pub const foot = Order { treatment: :foot, minutes: 30 }

// Lan gives only body massages, and the others give foot massages too.
pub fn team() -> Board {
  var board = Board()
  _ = board.apply(:add_therapist("Lan", [:body]), 0)
  for name in ["Minh", "Hoa"] { _ = board.apply(:add_therapist(name, [:body, :foot]), 0) }
  for id in [lan, minh, hoa] { _ = board.apply(:move_card(id, :come_back), 0) }
  board
}

// The names in the order of the line.
pub fn names(board: Board) -> Text { board.line.map(it => it.name).join(" ") }

// An edit from a form that has only just been opened.
pub fn revision(board: Board, id: Int, name: Str, skills: [Treatment]) -> Step {
  :revise_therapist(board.therapist(id) else panic("they're on the team"), name, skills)
}

pub fn together(arrivals: [Arrival]) -> Step {
  :walk_in_together(Arrivals.of(arrivals.list()) else panic("a party has two to four"))
}

pub type Who = Int where 1 <= it <= 3

// Something that might happen at the desk, drawn from few enough choices that they collide.
pub type Happening =
  | walk_in(is_foot: Bool, minutes: Length, asked_for: Who?)
  | start_waiting_client
  | move_card(Who, CardMove)
  | add_minutes(Who)
  | book(Who, minutes: Length, minutes_ahead: u8)
  | wait(minutes: Rest)

// Returns what came of it, which is nothing if it was refused.
pub fn happen(edit board: Board, edit now: Minute, happening: Happening) -> List<Event> {
  step: Step = match happening {
    :walk_in(is_foot, minutes, who) => {
      :walk_in("", if is_foot { Order { ..foot, minutes } } else { body(minutes) }, who)
    }
    :start_waiting_client => :start_waiting_client
    // A session that's drawn at random would never be the one under way.
    :move_card(who, :end_as_chosen(_, pay))
        if board.therapist(who)?.state is some(:with_client(session)) => {
      :move_card(who, :end_as_chosen(session, pay))
    }
    :move_card(who, move) => :move_card(who, move)
    :add_minutes(who) => :add_minutes(who)
    :book(who, minutes, ahead) => :book(who, "Mr Nam", body(minutes), now + ahead)
    :wait(minutes) => {
      now += minutes
      return board.tick(now)
    }
  }

  [board.apply(step, now) catch _ { return [] }]
}

// Twenty therapists with a booking on each of the next 30 days. The last is away, and the others
// began an hour's treatment a minute apart. Ten clients are waiting, and then a party of three.
pub fn booked_up_day(now: Minute, is_away_awaited: Bool) -> Day {
  var day = Day()
  for id in 1..=20 {
    _ = day.apply(:add_therapist("Therapist {id}", Treatment.all.list()), now - 20)
  }

  for id in 1..=20 {
    for days in 1..=30 {
      _ = day.apply(:book(id, "Mr Nam", body(60), now + days * 24 * 60), now - 20)
    }
  }

  for id in reverse 1..=19 {
    for step in [Step.move_card(id, :come_back), :walk_in("", body(60), id)] {
      _ = day.apply(step, now - id)
    }
  }

  if is_away_awaited { _ = day.apply(:walk_in("", body(60), 20), now) }
  for _ in 0..10 { _ = day.apply(:walk_in("", body(60), none), now) }
  _ = day.apply(together(List.filled(3, Arrival { order: body(60) })), now)
  day
}
