import unicode
import ../state/commands { Command }
import ../words/labels { label }

// A button that shows the key which does the same.
pub view CommandButton(command: Command, ...button) {
  <button aria-keyshortcuts={command.keys} on.click={commands.run(command)} ...>
    {label(command.title)}
    <kbd class="wide-only" aria-hidden="true">{unicode.upper(command.keys)}</kbd>
  </button>
}
