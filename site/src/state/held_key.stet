// A key that opens a dialog does nothing more until it's released, or it would repeat into it.
import browser

// These are physical keys, since letting go of Shift changes what a held one types.
var last_pressed: Text? = none
var spent: Text? = none

pub fn ignore_until_released() { @spent = @last_pressed }

// A keydown never leaves a dialog, so this catches it on its way in.
task listen { document.on_keydown(event => hear(event), capture: true) }

fn hear(event: KeyboardEvent) {
  if not event.repeat {
    @last_pressed = event.code
    if @spent == event.code { @spent = none }
  } else if @spent == event.code {
    event.prevent_default()
    event.stop_propagation()
  }
}
