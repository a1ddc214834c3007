// Everyone's card, in four lanes. Within a lane they're in the order of their turns.
import ../state/desk
import ../words/labels { label }
import ./card { Card }
import ./lanes { Lane, lane_of }

pub view Cards() {
  <div class="lanes" role="group" aria-label={label(:cards)}>
    for lane in Lane.all key lane { <LaneOfCards lane={lane}/> }
  </div>
}

view LaneOfCards(lane: Lane) {
  live therapists = desk.board.line.filter(it => lane_of(it.state) == lane)

  <div id="lane-{lane.name}" class="lane" data-lane={lane.name}>
    <h2>{label(lane.title)} <span class="count">" {@therapists.size}"</span></h2>
    if @therapists.is_empty() {
      <p class="vacant">{label(:nobody)}</p>
    } else {
      <ul aria-label={label(lane.title)}>
        for therapist in @therapists key therapist.id { <li><Card therapist={therapist}/></li> }
      </ul>
    }
  </div>
}
