// Says that the board is only for practice, and leads on to a real one.
import ../state/practice
import ../state/screens
import ../state/sheets
import ../words/labels { label }

const skipped_minutes = 10

action ask_to_begin() {
  skip if running

  is_sure = await sheets.ask(label(:begin_question), label(:begin_detail), label(:begin_accept))
  if not is_sure { return }
  practice.end()
  screens.show(:team)
  Window.focus("add-therapist")
}

pub view PracticeBar() {
  <aside class="practice" aria-label={label(:practice)}>
    <p><b>{label(:practice)} ". "</b>{label(:practice_hint)}</p>
    <button class="link" on.click={practice.skip_ahead(skipped_minutes)}>
      {label(:skip_ahead(skipped_minutes))}
    </button>
    <button class="link" on.click={practice.start()}>{label(:restart_practice)}</button>
    <button class="link" on.click={ask_to_begin()}>{label(:use_own_team)}</button>
  </aside>
}
