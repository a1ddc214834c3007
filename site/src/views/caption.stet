// What the board has just said, for eyes and for ears.
import icons { Icon }
import ../state/announcer
import ../state/commands
import ../words/labels { label }
import ./command_button { CommandButton }

pub view Caption() {
  <section
    class="caption"
    class.refused={announcer.latest?.is_refusal == true}
    aria-label={label(:latest)}
  >
    <Icon name={icons.megaphone}/>
    <p id="caption">{announcer.latest?.text else label(:welcome)}</p>
    <CommandButton command={:repeat} class="ghost"/>
    <button class="ghost" on.click={commands.run(:undo)}>
      <Icon name={icons.undo_2}/>{label(:undo)}
    </button>
  </section>
  <LiveRegion/>
}

// A modal dialog silences the page behind it, so each dialog draws one of these too.
pub view LiveRegion() {
  var said_before = announcer.read_out.last()?.number else 0

  <div class="sr-only" aria-live="polite">
    for line in announcer.read_out {
      if line.number > @said_before { <p>{line.text}</p> }
    }
  </div>
}
