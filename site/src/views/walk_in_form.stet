// Takes a walk-in or a party, and says who would get them before anything is done.
import unicode
import ../rules/board { Step }
import ../rules/forecast { preview }
import ../rules/parties { Arrival, Arrivals, largest_party }
import ../rules/treatments { usual_order }
import ../state/desk
import ../state/held_key
import ../state/sheets
import ../words/labels { label }
import ../words/outlook { preview_text }
import ../words/sentences { refusal_text }
import ./modal { FormButtons, Modal, OrderFields }

fn step_for(members: [Arrival]) -> Step {
  all = members.map(it => Arrival { ..it, name: unicode.trim(it.name) })
  if all is [only] { return :walk_in(only.name, only.order, only.asked_for) }
  :walk_in_together(Arrivals.of(all) else panic("the form has room for no more"))
}

pub view WalkInForm(first_asked_for: Int?) {
  var members: List<Arrival> = [Arrival { order: usual_order, asked_for: first_asked_for }]

  live asked_name = desk.name_of(@members[0].asked_for)
  live outcome: (Text, Bool) = (
    preview_text(preview(desk.board, step_for(@members), desk.now), desk.now),
    false,
  ) catch refusal {
    (refusal_text(refusal, @asked_name, desk.now), true)
  }

  // Each of these moves the focus, and an Enter that's still held mustn't act on what has it next.
  fn add_companion() {
    held_key.ignore_until_released()
    order = copy @members[@members.size - 1].order
    @members.push(Arrival { order })
    Window.focus("treatment-{@members.size - 1}-{order.treatment.name}")
  }

  fn remove_companion(member: Size) {
    held_key.ignore_until_released()
    _ = @members.remove(member)
    Window.focus("add-companion")
  }

  <Modal title={label(:new_walk_in)} described_by="outcome">
    <form on.submit={sheets.submit(step_for(@members), @asked_name)}>
      // A browser would stop at this box too, but only in a window where it scrolls.
      <div class="members" tabindex="-1">
        // allow(old-index): the first member is never removed.
        <MemberFields arrival={edit @members[0]} member={0}/>
        for member in 1..@members.size {
          <fieldset class="companion">
            <legend>{label(:companion(member))}</legend>
            <MemberFields arrival={edit @members[member]} member={member}/>
            <div class="row">
              <button type="button" on.click={remove_companion(member)}>
                {label(:remove_companion(member))}
              </button>
            </div>
          </fieldset>
        }
        if @members.size < largest_party {
          <div class="row">
            <button id="add-companion" type="button" on.click={add_companion()}>
              {label(:add_companion)}
            </button>
          </div>
        }
      </div>
      <p id="outcome" class="outcome" class.refused={@outcome.1} role="status">{@outcome.0}</p>
      <FormButtons accept={label(:add_walk_in)}/>
    </form>
  </Modal>
}

view MemberFields(edit arrival: Arrival, member: Int) {
  <OrderFields order={edit @arrival.order} group={member} takes_focus={member == 0}/>
  <div class="pair">
    <label>
      {label(:asks_for)}
      <select value={edit @arrival.asked_for}>
        <option value="">{label(:whoever_is_next)}</option>
        for therapist in desk.team key therapist.id {
          <option value="{therapist.id}">{therapist.name}</option>
        }
      </select>
    </label>
    <label>
      {label(:optional_name)}
      <input maxlength="40" autocomplete="off" value={edit @arrival.name}/>
    </label>
  </div>
}
