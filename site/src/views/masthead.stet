import icons { Icon }
import locale
import ../state/desk
import ../state/voice
import ../words/labels { label }
import ../words/times { clock }
import ./command_button { CommandButton }

pub view Masthead() {
  <header>
    <span class="mark"><Icon name={icons.hand_heart}/></span>
    <h1>{label(:title)}</h1>
    <p class="muted wide-only">{label(:tagline)}</p>
    <p class="clock">{clock(desk.now)}</p>
    <div class="tools">
      <CommandButton command={:voice} class="ghost" aria-pressed={voice.is_on}/>
      <CommandButton command={:help} class="ghost"/>
      <OtherLanguage/>
    </div>
  </header>
}

// The build makes a document for each language. A plain host goes by the file's name, and Stet's
// own server by the query.
view OtherLanguage() {
  if locale.language().starts_with("vi") {
    <a class="button ghost" href="index.html?lang=en" lang="en">"English"</a>
  } else {
    <a class="button ghost" href="index.vi.html?lang=vi" lang="vi">"Tiếng Việt"</a>
  }
}
