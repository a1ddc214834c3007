// One therapist's card.
import icons { Icon }
import ../rules/therapists { Therapist }
import ../rules/treatments { Minute, Slot }
import ../state/desk
import ../state/focus
import ../words/labels { label }
import ../words/sentences { called_text, capitalized, treatment_name }
import ../words/times { clock, when }
import ../state/lanes { lane_of }
import ./card_keys { press_on_card }
import ./card_menu { CardMenu }

pub view Card(therapist: Therapist, is_tab_stop: Bool) {
  var is_menu_open = false
  live place = (desk.board.place_of(therapist.id) else 0) + 1
  live is_next = desk.next_in_turn == therapist.id
  live is_kept = desk.board.is_called_kept(therapist, desk.keeping, desk.now)

  <button
    id="card-{therapist.id}"
    class="plain therapist"
    class.next={@is_next}
    class.overdue={is_overdue(therapist, desk.now)}
    aria-label={summary(therapist, @place, @is_kept, desk.now)}
    aria-describedby="skills-{therapist.id}"
    aria-haspopup="menu"
    aria-expanded={@is_menu_open}
    tabindex={if is_tab_stop { 0 } else { -1 }}
    on.focus={focus.note_card(therapist.id)}
    on.keydown={press_on_card(therapist, event)}
    on.click={@is_menu_open = true}
  >
    <span class="name">{therapist.name}</span>
    if @is_next { <span class="flag">{label(:next_turn)}</span> }
    <span class="place">{label(:place(@place))}</span>
    if @is_kept {
      <span class="kept"><Icon name={icons.users}/>{label(:kept)}</span>
    }
    if activity(therapist) is some(text) { <span class="detail">{text}</span> }
    if client_text(therapist) is some(text) { <span class="detail client">{text}</span> }
    if countdown(therapist, desk.now) is some(text) { <span class="detail countdown">{text}</span> }
    if therapist.state is :with_client(session) {
      <span class="progress">
        <span style.width="{percent_done(session.slot, desk.now)}%"></span>
      </span>
    }
    if booking_text(therapist, desk.now) is some(text) {
      <span class="booking"><Icon name={icons.calendar_clock}/>{text}</span>
    }
    <span class="skills" id="skills-{therapist.id}">
      {capitalized(therapist.skills.map(treatment_name).join(", "))}
    </span>
  </button>
  if @is_menu_open {
    <CardMenu therapist={therapist} on.close={@is_menu_open = false}/>
  }
}

// What a screen reader says for the card. It leaves out the countdown, since a name that changed
// every minute would be read again every minute.
fn summary(therapist: Therapist, place: Int, is_kept: Bool, now: Minute) -> Text {
  parts: List<Text?> = [
    therapist.name,
    label(lane_of(therapist.state).title),
    label(:place(place)),
    if is_kept { label(:kept) } else { none },
    activity(therapist),
    client_text(therapist),
    if is_overdue(therapist, now) { label(:time_is_up(0)) } else { none },
    booking_text(therapist, now),
  ]
  parts.filter_map(part => part).join(". ") + "."
}

fn activity(therapist: Therapist) -> Text? {
  match therapist.state {
    :available | :away => none
    :resting(until) => label(:until(clock(until)))
    :with_client(session) => {
      treatment = treatment_name(session.slot.order.treatment)
      capitalized(label(:treatment_until(treatment, clock(session.slot.end()))))
    }
  }
}

fn client_text(therapist: Therapist) -> Text? {
  :with_client(session) = therapist.state else return none
  label(:for_client(called_text(try session.client)))
}

fn countdown(therapist: Therapist, now: Minute) -> Text? {
  end = match therapist.state {
    :available | :away => return none
    :resting(until) => until
    :with_client(session) => session.slot.end()
  }

  label(if now < end { :minutes_left(end - now) } else { :time_is_up(now - end) })
}

fn is_overdue(therapist: Therapist, now: Minute) -> Bool {
  therapist.overdue_since(now) is not none
}

fn booking_text(therapist: Therapist, now: Minute) -> Text? {
  label(:booked_at(when((try therapist.next_booking()).slot.start, now)))
}

fn percent_done(slot: Slot, now: Minute) -> Int {
  ((now - slot.start) * 100 / slot.order.minutes).clamp(0, 100)
}
