// The screen that stays open all day.
import ../state/desk
import ../state/practice
import ../state/saving
import ../state/screens
import ../words/labels { label }
import ./cards { Cards }
import ./command_button { CommandButton }
import ./queue { Queue }
import ./waits { Waits }

pub view BoardScreen() {
  live is_client_ready = desk.board.next_match(desk.now) is not none

  <div class="actions">
    <div class="row">
      <CommandButton command={:walk_in} class.primary={not @is_client_ready}/>
      <CommandButton command={:start_client} class.primary={@is_client_ready}/>
    </div>
    <div class="row" role="group" aria-label={label(:ask)}>
      <CommandButton command={:whose_turn}/>
      <CommandButton command={:why}/>
      <CommandButton command={:waits}/>
      <CommandButton command={:paid_today}/>
    </div>
  </div>
  <div class="floor">
    <div class="stack cards"><Cards/></div>
    <div class="side"><Queue/><Waits/></div>
  </div>
}

pub view NoTeam() {
  fn go_to_team() {
    screens.show(:team)
    Window.focus("add-therapist")
  }

  <div class="empty">
    <h2>{label(:no_team_yet)}</h2>
    <p>{label(:no_team_hint)}</p>
    <div class="row">
      <button class="primary" on.click={go_to_team()}>{label(:set_up_team)}</button>
      if saving.has_nothing_to_lose {
        <button on.click={practice.start()}>{label(:back_to_practice)}</button>
      }
    </div>
  </div>
}
