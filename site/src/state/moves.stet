// What it means to send a card to a lane, whether by a key, its menu or a drag.
import ../rules/board { CardMove, Step }
import ../rules/refusals { Refusal }
import ../rules/therapists { Therapist }
import ./lanes { Lane, lane_of }
import ../words/sentences { refusal_text }
import ./announcer { announce }
import ./desk
import ./focus
import ./sheets
import ./timekeeping

// Where the focus goes on reaching the cards: the one that last had it, or else the first.
pub live first_stop =
  desk.board.line.min_by(it => (focus.current_card != it.id, Int(lane_of(it.state))))?.id

// `name` is that of the therapist whom the step is about, in case it's refused.
pub fn attempt(step: Step, name: Str = "") {
  claim announce called

  desk.perform(step) catch refusal { refuse(refusal, name) }
}

// A finish that's too early becomes a question.
fn refuse(refusal: Refusal, name: Str) {
  text = refusal_text(refusal, name, desk.now)
  :too_early(id, session) = refusal else return announce(text, is_refusal: true)
  sheets.open(:early_finish(id, session, text))
  announce(text)
}

pub fn move_card(therapist: Therapist, move: CardMove) {
  attempt(:move_card(therapist.id, move), therapist.name)
}

pub fn send_to(therapist: Therapist, lane: Lane) {
  match lane {
    :available => move_card(therapist, :come_back)
    :with_client => take_client(therapist.id)
    :resting if therapist.state is :with_client(_) => move_card(therapist, :finish)
    :resting => move_card(therapist, :take_break)
    :away => move_card(therapist, :go_away)
  }
}

// A card can't just be put with a client, or its owner could take a turn that isn't theirs.
fn take_client(id: Int) {
  timekeeping.catch_up()
  (board, now) = (desk.board, desk.now)
  therapist = board.therapist(id) else return refuse(:gone, "")
  if therapist.state is :with_client(_) { return refuse(:already_there, therapist.name) }
  if therapist.why_not_free(now) is some(obstacle) {
    return refuse(:blocked(obstacle), therapist.name)
  }

  if therapist.due_booking(now) is not none { return move_card(therapist, :begin_booking) }
  if board.next_match(now) is some(found)
      and found.places.any(place => board.line[place].id == id) {
    attempt(:start_waiting_client)

    // The focus stays here, even if this isn't the therapist of a party's first member.
    return focus.go_to_card(id)
  }

  sheets.open(:walk_in(none))
}
