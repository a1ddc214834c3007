// Takes a walk-in, and says who would get them before anything is done.
import unicode
import ../rules/forecast { preview }
import ../rules/treatments { usual_order }
import ../state/desk
import ../state/sheets
import ../words/labels { label }
import ../words/outlook { preview_text }
import ../words/sentences { refusal_text }
import ./modal { FormButtons, Modal, OrderFields }

pub view WalkInForm(first_asked_for: Int?) {
  var order = usual_order
  var asked_for = first_asked_for
  var name = ""

  live asked_name = desk.name_of(@asked_for)
  live outcome: (Text, Bool) = (
    preview_text(preview(desk.board, :walk_in("", @order, @asked_for), desk.now), desk.now),
    false,
  ) catch refusal {
    (refusal_text(refusal, @asked_name, desk.now), true)
  }

  <Modal title={label(:new_walk_in)} described_by="outcome">
    <form on.submit={sheets.submit(:walk_in(unicode.trim(@name), @order, @asked_for), @asked_name)}>
      <OrderFields order={edit @order}/>
      <div class="pair">
        <label>
          {label(:asks_for)}
          <select value={edit @asked_for}>
            <option value="">{label(:whoever_is_next)}</option>
            for therapist in desk.team key therapist.id {
              <option value="{therapist.id}">{therapist.name}</option>
            }
          </select>
        </label>
        <label>
          {label(:optional_name)}
          <input maxlength="40" autocomplete="off" value={edit @name}/>
        </label>
      </div>
      <p id="outcome" class="outcome" class.refused={@outcome.1} role="status">{@outcome.0}</p>
      <FormButtons accept={label(:add_walk_in)}/>
    </form>
  </Modal>
}
