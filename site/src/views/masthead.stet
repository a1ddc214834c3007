import icons { Icon }
import ../state/desk
import ../state/voice
import ../words/labels { label }
import ../words/times { clock }
import ./command_button { CommandButton }

pub view Masthead() {
  <header>
    <span class="mark"><Icon name={icons.hand_heart}/></span>
    <h1>{label(:title)}</h1>
    <p class="muted wide-only">{label(:tagline)}</p>
    <p class="clock">{clock(desk.now)}</p>
    <CommandButton command={:voice} class="ghost" aria-pressed={voice.is_on}/>
    <CommandButton command={:help} class="ghost"/>
  </header>
}
