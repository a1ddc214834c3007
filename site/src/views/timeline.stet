// A picture of everyone's next few hours, for finding a gap at a glance. It's hidden from screen
// readers, since the cards and the table say the same in words.
import ../rules/therapists { Booking, Therapist }
import ../rules/treatments { Minute }
import ../state/desk
import ../words/labels { label }
import ../words/times { clock, time_of_day }

const minutes_shown = 300

type Kind = treatment | booking | rest

data Stretch { kind: Kind, from: Int, to: Int, caption: Text = "" }

pub view Timeline() {
  live first_hour = desk.now + 60 - time_of_day(desk.now).minute

  <section class="panel" aria-hidden="true">
    <h2>{label(:next_hours(minutes_shown / 60))}</h2>
    <div class="chart">
      <div class="hours">
        for hour in @first_hour..desk.now + minutes_shown by 60 {
          <span style.left="{percent(hour - desk.now)}%">{clock(hour)}</span>
        }
      </div>
      for therapist in desk.team key therapist.id {
        <b>{therapist.name}</b>
        <div id="timeline-{therapist.id}" class="track" class.away={therapist.state == :away}>
          for i, stretch in stretches(therapist, desk.now) key i {
            <span
              data-kind={stretch.kind.name}
              style.left="{percent(stretch.from - desk.now)}%"
              style.width="{percent(stretch.to - stretch.from)}%"
            >
              {stretch.caption}
            </span>
          }
        </div>
      }
    </div>
    <p class="legend">
      <span data-kind="treatment">{label(:with_client)}</span>
      <span data-kind="booking">{label(:bookings)}</span>
      <span data-kind="rest">{label(:resting)}</span>
      <span class="away">{label(:away)}</span>
    </p>
  </section>
}

fn percent(minutes: Int) -> F64 { F64(minutes) * 100.0 / F64(minutes_shown) }

// What lies ahead of this therapist, cut to the hours that are shown.
fn stretches(therapist: Therapist, now: Minute) -> List<Stretch> {
  present: List<Stretch> = match therapist.state {
    :with_client(session) => {
      (end, rested) = (max(session.slot.end(), now), therapist.rested_by(now))
      [
        Stretch { kind: :treatment, from: now, to: end },
        Stretch { kind: :rest, from: end, to: rested },
      ]
    }
    :resting(until) => [Stretch { kind: :rest, from: now, to: until }]
    else => []
  }

  (present + therapist.bookings.flat_map(with_rest))
    .map(it => Stretch { ..it, from: max(it.from, now), to: min(it.to, now + minutes_shown) })
    .filter(it => it.from < it.to)
}

fn with_rest(booking: Booking) -> List<Stretch> {
  slot = booking.slot
  [
    Stretch { kind: :booking, from: slot.start, to: slot.end(), caption: booking.client },
    Stretch { kind: :rest, from: slot.end(), to: slot.end_of_rest() },
  ]
}
