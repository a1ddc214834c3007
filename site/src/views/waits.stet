// How long a new client would wait, for each treatment.
import ../rules/forecast { usual_waits }
import ../rules/treatments { usual_order }
import ../state/desk
import ../words/labels { label }
import ../words/sentences { capitalized, treatment_name }

pub view Waits() {
  live waits = usual_waits(desk.board, desk.now)

  <section class="panel" aria-labelledby="waits">
    <h2 id="waits">{label(:waits_heading(usual_order.minutes))}</h2>
    <ul class="waits">
      for (treatment, expected) in @waits key treatment {
        <li>
          <span>{capitalized(treatment_name(treatment))}</span>
          match expected {
            some(start) if start.at <= desk.now => <b class="success">
              {label(:now_with(start.taker.name))}
            </b>
            some(start) => <b>{label(:minutes_with(start.at - desk.now, start.taker.name))}</b>
            none => <span class="muted">{label(:nobody_here)}</span>
          }
        </li>
      }
    </ul>
  </section>
}
