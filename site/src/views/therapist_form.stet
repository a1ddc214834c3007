// Adds a therapist, or changes one.
import unicode
import ../rules/therapists { Therapist }
import ../rules/treatments { Treatment }
import ../state/sheets
import ../words/labels { label }
import ../words/sentences { capitalized, treatment_name }
import ./modal { FormButtons, Modal, Problem }

pub view TherapistForm(existing: Therapist?) {
  var name = existing?.name else ""
  var skills: List<Treatment> = existing?.skills else [:body]

  fn set_skill(changed: Treatment, is_given: Bool) {
    @skills = Treatment.all.filter(it => if it == changed { is_given } else { @skills.has(it) })
  }

  fn submit() {
    trimmed = unicode.trim(@name)
    if trimmed.is_empty() { return sheets.reject(label(:needs_name)) }
    if @skills.is_empty() { return sheets.reject(label(:needs_skill)) }
    if existing is some(therapist) {
      sheets.submit(:revise_therapist(therapist, trimmed, @skills), therapist.name)
    } else {
      sheets.submit(:add_therapist(trimmed, @skills), trimmed)
    }
  }

  <Modal title={label(if existing is some(it) { :edit_named(it.name) } else { :add_therapist })}>
    <form on.submit={submit()}>
      <label>
        {label(:name)}
        <input maxlength="24" autocomplete="off" aria-required="true" value={edit @name}/>
      </label>
      <fieldset class="chips">
        <legend>{label(:skills)}</legend>
        for treatment in Treatment.all key treatment {
          <label>
            <input
              type="checkbox"
              checked={@skills.has(treatment)}
              on.change={set_skill(treatment, checked)}
            />
            {capitalized(treatment_name(treatment))}
          </label>
        }
      </fieldset>
      <Problem/>
      <FormButtons accept={label(:save)}/>
    </form>
  </Modal>
}
