// What it means to send a card to a lane, whether by a key, its menu or a drag.
import ../rules/board { CardMove, Step }
import ../rules/refusals { Refusal }
import ../rules/therapists { Therapist }
import ./lanes { Lane }
import ../words/sentences { refusal_text }
import ./announcer { announce }
import ./desk

// `name` is that of the therapist whom the step is about, in case it's refused.
pub fn attempt(step: Step, name: Str = "") {
  desk.perform(step) catch refusal { refuse(refusal, name) }
}

fn refuse(refusal: Refusal, name: Str) {
  announce(refusal_text(refusal, name, desk.now), is_refusal: true)
}

pub fn move_card(therapist: Therapist, move: CardMove) {
  attempt(:move_card(therapist.id, move), therapist.name)
}

pub fn send_to(therapist: Therapist, lane: Lane) {
  match lane {
    :available => move_card(therapist, :come_back)
    :with_client => move_card(therapist, :begin_booking)
    :resting if therapist.state is :with_client(_) => move_card(therapist, :finish)
    :resting => move_card(therapist, :take_break)
    :away => move_card(therapist, :go_away)
  }
}
