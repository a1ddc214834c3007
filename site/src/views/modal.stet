// The frame and the fields that the dialogs share.
import widgets/dialog
import ../rules/treatments { Order, Treatment, usual_lengths }
import ../state/sheets
import ../words/labels { label }
import ../words/sentences { capitalized, treatment_name }
import ./caption { LiveRegion }

pub view Modal(title: Str, described_by: HtmlName? = none, children: view()) {
  <dialog.Dialog
    class="modal"
    aria-label={title}
    aria-describedby={described_by}
    on.close={sheets.close()}
  >
    <h2>{title}</h2>
    children()
    <LiveRegion/>
  </dialog.Dialog>
}

pub view FormButtons(accept: Str) {
  <footer>
    <button class="primary">{accept}</button>
    <button type="button" on.click={sheets.close()}>{label(:cancel)}</button>
  </footer>
}

pub view Problem() {
  if sheets.problem is some(text) { <p class="outcome refused">{text}</p> }
}

// These are radio buttons so that the arrows choose, and Enter sends the form from anywhere. A form
// with several orders gives each its own `group`. With `takes_focus`, the form opens on the chosen
// treatment.
pub view OrderFields(edit order: Order, group: Int = 0, takes_focus: Bool = false) {
  <fieldset class="chips">
    <legend>{label(:treatment)}</legend>
    for treatment in Treatment.all key treatment {
      <label>
        <input
          id="treatment-{group}-{treatment.name}"
          type="radio"
          name="treatment-{group}"
          checked={@order.treatment == treatment}
          autofocus={takes_focus and @order.treatment == treatment}
          on.change={@order.treatment = treatment}
        />
        {capitalized(treatment_name(treatment))}
      </label>
    }
  </fieldset>
  <fieldset class="chips">
    <legend>{label(:length)}</legend>
    for minutes in usual_lengths {
      <label>
        <input
          type="radio"
          name="length-{group}"
          checked={@order.minutes == minutes}
          on.change={@order.minutes = minutes}
        />
        "{minutes}"
      </label>
    }
  </fieldset>
}
