// The keys that work while a card has the focus.
import widgets/list_keys
import ../rules/therapists { Therapist }
import ../state/desk
import ../state/focus
import ../state/lanes { Lane, lane_of }
import ../state/moves

pub fn press_on_card(therapist: Therapist, event: KeyEvent) {
  if event.ctrl or event.alt or event.meta { return }
  if Lane.all.first_where(lane => lane.digit == event.key) is some(lane) {
    if not event.repeat { moves.send_to(therapist, lane) }
  } else if list_keys.move_for(event.key, :column) is some(move) {
    go_along_cards(therapist, move)
  } else if list_keys.move_for(event.key, :row) is some(move) {
    go_across_lanes(therapist, move)
  } else {
    return
  }

  event.prevent_default()
}

// Up and Down run on from one lane into the next, so one key is enough to hear everyone.
fn go_along_cards(from: Therapist, move: list_keys.Move) {
  cards = desk.board.line.sorted_by(it => Int(lane_of(it.state)))
  current = cards.find_where(it => it.id == from.id)
  next = list_keys.item_after(move, current, cards.size, :wrap, _ => true) else return
  focus.go_to_card(cards[next].id)
}

fn go_across_lanes(from: Therapist, move: list_keys.Move) {
  tops = Lane.all.filter_map(lane => desk.board.line.first_where(it => lane_of(it.state) == lane))
  current = tops.find_where(it => lane_of(it.state) == lane_of(from.state))
  next = list_keys.item_after(move, current, tops.size, :wrap, _ => true) else return
  focus.go_to_card(tops[next].id)
}
