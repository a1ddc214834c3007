// The reasons that the board gives for saying no. They're put into words elsewhere.
import json { Json }
import ./therapists { Session }
import ./treatments { Minute }

// Why a therapist can't take a client now.
pub type Obstacle =
  | not_asked_for
  | lacks_skill
  | away
  | with_client
  | resting(until: Minute)
  | booked(at: Minute)
  | kept(at: Minute)

pub Obstacle is Json

// Why a change wasn't made.
pub type Refusal =
  | blocked(Obstacle)
  | already_there
  | has_no_client
  | too_early(therapist: Int, Session)
  | not_under_way
  | length_changed
  | too_long
  | no_booking_due
  | in_the_past
  | too_far_ahead
  | busy(until: Minute)
  | nobody_can_start
  | not_offered
  | not_together
  | name_taken
  | details_changed
  | needed_for_booking(at: Minute)
  | asked_for
  | only_giver
  | needed_by_party
  | gone
