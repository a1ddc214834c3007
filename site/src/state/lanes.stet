// The four lanes that a card moves through.
import ../rules/events { Event }
import ../rules/therapists { State }
import ../words/labels { Label }

pub table Lane | title: Label | digit: Literal {
  available    | :available   | "1"
  with_client  | :with_client | "2"
  resting      | :resting     | "3"
  away         | :away        | "4"
}

pub fn lane_of(state: State) -> Lane {
  match state {
    :available => :available
    :with_client(_) => :with_client
    :resting(_) => :resting
    :away => :away
  }
}

// The lane that an event says its cards have gone to.
pub fn lane_after(event: Event) -> Lane? {
  claim (result is none) == event.moved_cards().is_empty() or event == :party_started([])

  match event {
    :came_back(_) | :rest_ended(_) => :available
    :turn_taken(_) | :party_started(_) | :booking_begun(_, _, _) => :with_client
    :began_rest(_, _) | :finished(_, _) => :resting
    :went_away(_) => :away
    else => none
  }
}
