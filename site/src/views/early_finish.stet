// Asks what to pay for a treatment that's finished before half of its time.
import ../rules/pay { Pay }
import ../rules/therapists { Session }
import ../state/moves
import ../state/sheets
import ../words/labels { label }
import ./modal { Modal }

pub view EarlyFinish(therapist: Int, session: Session, question: Str) {
  // Unlike a form, this closes even if it's refused, since there's nothing in it to mend.
  fn answer(pay: Pay) {
    moves.attempt(:move_card(therapist, :end_as_chosen(session, pay)))
    sheets.close()
  }

  <Modal title={question}>
    <div class="row">
      <button on.click={answer(:minutes_worked)}>{label(:pay_worked)}</button>
      <button on.click={answer(:in_full)}>{label(:pay_in_full)}</button>
      <button autofocus on.click={sheets.close()}>{label(:cancel)}</button>
    </div>
  </Modal>
}
