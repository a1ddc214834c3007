// Everyone's card, in four lanes. Within a lane they're in the order of their turns.
import page
import extra/sortable/dragging { Point }
import ../state/desk
import ../state/lanes { Lane, lane_of }
import ../state/moves
import ../words/labels { label }
import ./card { Card }

pub view Cards() {
  var held: Int? = none
  var target: Lane? = none

  live drag = dragging.drag<Int>(
    on.lift: lift(value),
    on.follow: aim(),
    on.drop: put_down(),
    on.cancel: let_go(),
  )

  fn lift(id: Int) {
    @held = id
    aim()
  }

  fn aim() { @target = lane_at(@drag.pointer) }

  fn let_go() { (@held, @target) = (none, none) }

  task cancel_on_escape {
    run while @held is not none

    await Window.wait_for_key("Escape")
    @drag.stop()
    let_go()
  }

  // A drop only picks a lane. The place in it is the line's to decide.
  fn put_down() {
    if @held is some(id) and @target is some(lane) and desk.board.therapist(id) is some(therapist) {
      if lane != lane_of(therapist.state) { moves.send_to(therapist, lane) }
    }

    let_go()
  }

  // This role has a screen reader pass the keys on, where it would otherwise use them to browse.
  <div
    class="lanes"
    role="application"
    aria-label={label(:cards)}
    aria-describedby="card-keys"
    on.touchmove={if @drag.is_lifted { event.prevent_default() }}
  >
    for lane in Lane.all key lane {
      therapists = desk.board.line.filter(it => lane_of(it.state) == lane)
      <div id="lane-{lane.name}" class="lane" class.target={@target == lane} data-lane={lane.name}>
        <LaneHeading lane={lane} count={therapists.size}/>
        if therapists.is_empty() {
          <p class="vacant">{label(:nobody)}</p>
        } else {
          <ul aria-label={label(lane.title)}>
            for therapist in therapists key therapist.id {
              <li
                class.held={@held == therapist.id}
                on.pointerdown={@drag.begin(therapist.id, event.handle)}
              >
                <Card therapist={therapist} is_tab_stop={moves.first_stop == therapist.id}/>
              </li>
            }
          </ul>
        }
      </div>
    }
  </div>
  if @held is not none {
    <p
      class="ghost-card"
      aria-hidden="true"
      style.left="{@drag.pointer.x}px"
      style.top="{@drag.pointer.y}px"
    >
      {desk.name_of(@held)}
    </p>
  }
  <p id="card-keys" class="hint wide-only">{label(:card_keys)}</p>
}

fn lane_at(point: Point) -> Lane? {
  for lane in Lane.all {
    box = page.rect("#lane-{lane.name}") else continue
    if 0.0 <= point.x - box.x <= box.width and 0.0 <= point.y - box.y <= box.height { return lane }
  }

  none
}

view LaneHeading(lane: Lane, count: Int) {
  <h2>
    {label(lane.title)}
    <span class="count">" {count}"</span>
    <span class="key wide-only" aria-hidden="true">{label(:key)} <kbd>{lane.digit}</kbd></span>
  </h2>
}
