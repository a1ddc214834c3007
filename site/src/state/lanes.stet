// The four lanes that a card moves through.
import ../rules/therapists { State }
import ../words/labels { Label }

pub table Lane | title: Label | digit: Literal {
  available    | :available   | "1"
  with_client  | :with_client | "2"
  resting      | :resting     | "3"
  away         | :away        | "4"
}

pub fn lane_of(state: State) -> Lane {
  match state {
    :available => :available
    :with_client(_) => :with_client
    :resting(_) => :resting
    :away => :away
  }
}
