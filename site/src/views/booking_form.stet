// Books a therapist for a later time.
import time { Date, TimeOfDay }
import unicode
import ../rules/treatments { Minute, usual_order }
import ../state/desk
import ../state/sheets
import ../words/labels { label }
import ../words/times { day_of, minute_at, time_of_day }
import ./modal { FormButtons, Modal, OrderFields, Problem }

// The next half hour that's at least half an hour away.
fn suggested_start(now: Minute) -> Minute { (now + 30).ceil_div(30) * 30 }

pub view BookingForm(first_therapist: Int) {
  var client = ""
  var therapist = first_therapist
  var day: Date? = day_of(suggested_start(desk.now))
  var start: TimeOfDay? = time_of_day(suggested_start(desk.now))
  var order = usual_order

  fn chosen_minute() -> Minute? { Minute.of(minute_at(try @day, try @start)) }

  fn submit() {
    name = unicode.trim(@client)
    if name.is_empty() { return sheets.reject(label(:needs_client_name)) }
    minute = chosen_minute() else return sheets.reject(label(:needs_time))
    sheets.submit(:book(@therapist, name, @order, minute), desk.name_of(@therapist))
  }

  <Modal title={label(:new_booking)}>
    <form on.submit={submit()}>
      <div class="pair">
        <label>
          {label(:client_name)}
          <input maxlength="40" autocomplete="off" aria-required="true" value={edit @client}/>
        </label>
        <label>
          {label(:therapist)}
          <select value={edit @therapist}>
            for member in desk.team key member.id {
              <option value="{member.id}">{member.name}</option>
            }
          </select>
        </label>
        <label>{label(:day)} <input type="date" value={edit @day}/></label>
        <label>{label(:time)} <input type="time" value={edit @start}/></label>
      </div>
      <OrderFields order={edit @order}/>
      <Problem/>
      <FormButtons accept={label(:book)}/>
    </form>
  </Modal>
}
