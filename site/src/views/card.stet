// One therapist's card.
import icons { Icon }
import ../rules/therapists { Therapist }
import ../rules/treatments { Minute, Slot }
import ../state/desk
import ../state/focus
import ../words/labels { label }
import ../words/sentences { capitalized, treatment_name }
import ../words/times { clock, when }
import ../state/lanes { lane_of }
import ./card_keys { press_on_card }
import ./card_menu { CardMenu }

pub view Card(therapist: Therapist, is_tab_stop: Bool) {
  var is_menu_open = false
  live place = (desk.board.place_of(therapist.id) else 0) + 1
  live is_next = desk.board.first_available()?.id == therapist.id

  <button
    id="card-{therapist.id}"
    class="plain therapist"
    class.next={@is_next}
    class.overdue={therapist.state is :with_client(current) and current.slot.end() <= desk.now}
    aria-label={summary(therapist, @place, desk.now)}
    aria-describedby="skills-{therapist.id}"
    aria-haspopup="menu"
    aria-expanded={@is_menu_open}
    tabindex={if is_tab_stop { 0 } else { -1 }}
    on.focus={focus.note_card(therapist.id)}
    on.keydown={press_on_card(therapist, event)}
    on.click={@is_menu_open = true}
  >
    <span class="place">"{@place}"</span>
    <span class="name">{therapist.name}</span>
    if @is_next { <span class="flag">{label(:next_turn)}</span> }
    for line in details(therapist, desk.now) { <span class="detail">{line}</span> }
    if therapist.state is :with_client(session) {
      <span class="progress">
        <span style.width="{percent_done(session.slot, desk.now)}%"></span>
      </span>
    }
    if booking_text(therapist, desk.now) is some(text) {
      <span class="booking"><Icon name={icons.calendar_clock}/>{text}</span>
    }
    <span class="skills" id="skills-{therapist.id}">
      {capitalized(therapist.skills.map(treatment_name).join(", "))}
    </span>
  </button>
  if @is_menu_open {
    <CardMenu therapist={therapist} on.close={@is_menu_open = false}/>
  }
}

// What a screen reader says for the card.
fn summary(therapist: Therapist, place: Int, now: Minute) -> Text {
  var parts: List<Text> = [
    therapist.name,
    label(lane_of(therapist.state).title),
    label(:place(place)),
  ]
  parts.append(details(therapist, now))
  if booking_text(therapist, now) is some(text) { parts.push(text) }
  parts.join(". ") + "."
}

fn details(therapist: Therapist, now: Minute) -> List<Text> {
  match therapist.state {
    :available | :away => []
    :resting(until) => [label(:until(clock(until))), time_left(until, now)]
    :with_client(session) => {
      (treatment, end) = (treatment_name(session.slot.order.treatment), session.slot.end())
      [capitalized(label(:treatment_until(treatment, clock(end)))), time_left(end, now)]
    }
  }
}

fn time_left(end: Minute, now: Minute) -> Text {
  label(if now < end { :minutes_left(end - now) } else { :time_is_up(now - end) })
}

fn booking_text(therapist: Therapist, now: Minute) -> Text? {
  label(:booked_at(when((try therapist.next_booking()).slot.start, now)))
}

fn percent_done(slot: Slot, now: Minute) -> Int {
  ((now - slot.start) * 100 / slot.order.minutes).clamp(0, 100)
}
