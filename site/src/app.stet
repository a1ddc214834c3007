// A turn board for a cooperative of blind massage therapists.
import site
import widgets/shortcuts
import ./state/commands
import ./state/sheets
import ./views/board_screen { BoardScreen }
import ./views/caption { Caption }
import ./views/help { Help }
import ./views/masthead { Masthead }
import ./views/walk_in_form { WalkInForm }

const config = site.Config { base: "./" }

view Page() {
  var listener = shortcuts.Listener()

  fn press(event: KeyEvent) {
    command = @listener.press(event, commands.keyed) else return

    // A key that's held down a moment too long mustn't start two clients.
    if not event.repeat { commands.run(command) }
  }

  <div class="page" on.keydown={press(event)}>
    <Masthead/>
    <Caption/>
    <main class="stack"><BoardScreen/></main>
    <OpenSheet/>
  </div>
}

view OpenSheet() {
  sheet = sheets.shown else return

  match sheet {
    :walk_in(asked_for) => <WalkInForm first_asked_for={asked_for}/>
    :help => <Help/>
    :palette => <shortcuts.Palette
      commands={commands.keyed}
      on.run={commands.run(value)}
      on.close={sheets.close()}
    />
  }
}
