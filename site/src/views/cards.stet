// Everyone's card, in four lanes. Within a lane they're in the order of their turns.
import ../state/desk
import ../state/moves
import ../words/labels { label }
import ./card { Card }
import ../state/lanes { Lane, lane_of }

pub view Cards() {
  // This role has a screen reader pass the keys on, where it would otherwise use them to browse.
  <div class="lanes" role="application" aria-label={label(:cards)} aria-describedby="card-keys">
    for lane in Lane.all key lane { <LaneOfCards lane={lane}/> }
  </div>
  <p id="card-keys" class="hint wide-only">{label(:card_keys)}</p>
}

view LaneOfCards(lane: Lane) {
  live therapists = desk.board.line.filter(it => lane_of(it.state) == lane)

  <div id="lane-{lane.name}" class="lane" data-lane={lane.name}>
    <h2>
      {label(lane.title)}
      <span class="count">" {@therapists.size}"</span>
      <span class="key wide-only" aria-hidden="true">{label(:key)} <kbd>{lane.digit}</kbd></span>
    </h2>
    if @therapists.is_empty() {
      <p class="vacant">{label(:nobody)}</p>
    } else {
      <ul aria-label={label(lane.title)}>
        for therapist in @therapists key therapist.id {
          <li><Card therapist={therapist} is_tab_stop={moves.first_stop == therapist.id}/></li>
        }
      </ul>
    }
  </div>
}
