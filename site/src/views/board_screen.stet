// The screen that stays open all day.
import ../state/desk
import ./cards { Cards }
import ./command_button { CommandButton }
import ./queue { Queue }

pub view BoardScreen() {
  live is_client_ready = desk.board.next_match(desk.now) is not none

  <div class="row">
    <CommandButton command={:walk_in} class.primary={not @is_client_ready}/>
    <CommandButton command={:start_client} class.primary={@is_client_ready}/>
  </div>
  <Cards/>
  <div class="columns"><Queue/></div>
}
