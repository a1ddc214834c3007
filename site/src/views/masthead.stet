import icons { Icon }
import ../state/desk
import ../words/labels { label }
import ../words/times { clock }
import ./command_button { CommandButton }

pub view Masthead() {
  <header>
    <span class="mark"><Icon name={icons.hand_heart}/></span>
    <h1>{label(:title)}</h1>
    <p class="muted wide-only">{label(:tagline)}</p>
    <p class="clock">{clock(desk.now)}</p>
    <CommandButton command={:help} class="ghost"/>
  </header>
}
