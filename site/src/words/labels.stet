// The words that stand on the page: headings, buttons and fields.
import messages

pub table Label                | text: Literal? {
  title                        | `Fair Turns`
  tagline                      | `The front desk's turn board`
  available                    | `Available`
  with_client                  | `With a client`
  resting                      | `Resting`
  away                         | `Away`
  cards                        | `Therapists`
  nobody                       | `Nobody`
  place(number: Int)           | `Place {number} in line`
  next_turn                    | `Next turn`
  until(time: Text, left: Int) | `Until {time}, {left, plural, one {# minute} other {# minutes}} left`
  time_is_up(over: Int)        | `{over, plural, =0 {Time is up} one {# minute over} other {# minutes over}}`
  booked_at(time: Text)        | `Booked at {time}`
}

pub Label is translated

pub fn label(which: Label) -> Text { say(which) }
