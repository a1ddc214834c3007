// What can be done with one therapist, for those who'd sooner choose from a list than learn keys.
import widgets/menus { ContextMenu, MenuItem }
import ../rules/therapists { Therapist }
import ../state/commands
import ../state/desk
import ../state/lanes { Lane }
import ../state/moves
import ../state/sheets
import ../words/labels { Label, label }

pub view CardMenu(therapist: Therapist, on.close) {
  <ContextMenu
    anchor={:element("#card-{therapist.id}")}
    popup_label={therapist.name}
    on.close={on.close()}
  >
    for (lane, title) in offered_moves(therapist) key lane {
      <MenuItem aria-keyshortcuts={lane.digit} on.click={moves.send_to(therapist, lane)}>
        {label(title)}
        <kbd class="end" aria-hidden="true">{lane.digit}</kbd>
      </MenuItem>
    }
    if therapist.state is :with_client(_) {
      <MenuItem on.click={moves.move_card(therapist, :cut_short)}>{label(:cut_short)}</MenuItem>
      <MenuItem aria-keyshortcuts="m" on.click={commands.add_minutes(therapist.id)}>
        {label(:add_minutes)}
        <kbd class="end" aria-hidden="true">"M"</kbd>
      </MenuItem>
    }
    <MenuItem on.click={sheets.open(:walk_in(therapist.id))}>
      {label(:client_asks_for(therapist.name))}
    </MenuItem>
    <MenuItem on.click={sheets.open(:booking(therapist.id))}>
      {label(:book_named(therapist.name))}
    </MenuItem>
    <MenuItem on.click={commands.explain_skip(therapist.id)}>
      {label(:why_named(therapist.name))}
    </MenuItem>
  </ContextMenu>
}

fn offered_moves(therapist: Therapist) -> List<(Lane, Label)> {
  match therapist.state {
    :available if therapist.due_booking(desk.now) is some(booking) => {
      [(:with_client, :begin_booking(booking.client)), (:resting, :take_break), (:away, :go_away)]
    }
    :available => [(:with_client, :take_client), (:resting, :take_break), (:away, :go_away)]
    :with_client(_) => [(:resting, :finish)]
    :resting(_) => [(:available, :end_rest), (:away, :go_away)]
    :away => [(:available, :come_back), (:resting, :take_break)]
  }
}
