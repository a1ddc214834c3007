// A turn board for a cooperative of blind massage therapists.
import site
import widgets/dialog
import widgets/shortcuts
import widgets/tabs
import ./state/commands
import ./state/desk
import ./state/history
import ./state/saving
import ./state/screens { Screen }
import ./state/sheets
import ./state/timekeeping
import ./state/voice { BrowserSpeaker, Speaker }
import ./state/wall_clock { DeviceClock, WallClock }
import ./views/board_screen { BoardScreen, NoTeam }
import ./views/booking_form { BookingForm }
import ./views/bookings_screen { BookingsScreen }
import ./views/caption { Caption }
import ./views/diary_screen { DiaryScreen }
import ./views/early_finish { EarlyFinish }
import ./views/help { Help }
import ./views/masthead { Masthead }
import ./views/pay_screen { PayScreen }
import ./views/practice_bar { PracticeBar }
import ./views/team_screen { TeamScreen }
import ./views/therapist_form { TherapistForm }
import ./views/walk_in_form { WalkInForm }
import ./words/answers
import ./words/labels

with Speaker = BrowserSpeaker {}
with WallClock = DeviceClock {}

const config = site.Config { base: "./" }

// The tab may have been asleep, so these never go by the time that it last saw.
claim before answers.whose_turn() { timekeeping.catch_up called }
claim before answers.expected_waits() { timekeeping.catch_up called }
claim before history.undo() { timekeeping.catch_up called }
claim before history.redo() { timekeeping.catch_up called }

view Page() {
  var listener = shortcuts.Listener()

  fn press(event: KeyEvent) {
    command = @listener.press(event, commands.keyed) else return

    // A key that's held down a moment too long mustn't start two clients.
    if not event.repeat { commands.run(command) }
  }

  <div class="page" on.keydown={press(event)}>
    <Masthead/>
    if saving.is_unreadable {
      <p class="alert danger" role="alert">{labels.label(:unreadable)}</p>
    }
    if saving.is_practice { <PracticeBar/> }
    <Caption/>
    <main><Screens/></main>
    <OpenSheet/>
    <dialog.ConfirmDialog/>
  </div>
}

view Screens() {
  <tabs.Tabs
    id="screens"
    aria-label={labels.label(:screens)}
    items={Screen.all}
    selected={screens.shown}
    on.select={screens.show(value)}
  >
    view label(screen) { {labels.label(screen.title)} }
  </tabs.Tabs>
  <tabs.Panel id="screens" class="screen">
    match screens.shown {
      :board if desk.board.line.is_empty() => <NoTeam/>
      :board => <BoardScreen/>
      :bookings => <BookingsScreen/>
      :pay => <PayScreen/>
      :diary => <DiaryScreen/>
      :team => <TeamScreen/>
    }
  </tabs.Panel>
}

view OpenSheet() {
  sheet = sheets.shown else return

  match sheet {
    :walk_in(asked_for) => <WalkInForm first_asked_for={asked_for}/>
    :booking(therapist) => <BookingForm first_therapist={therapist}/>
    :therapist(existing) => <TherapistForm existing={existing}/>
    :early_finish(id, session, question) => {
      <EarlyFinish therapist={id} session={session} question={question}/>
    }
    :help => <Help/>
    :palette => <shortcuts.Palette
      commands={commands.keyed}
      on.run={commands.run(value)}
      on.close={sheets.close()}
    />
  }
}
