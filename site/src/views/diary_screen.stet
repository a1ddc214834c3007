// Everything that has been announced, with the reasons for each skip, for settling a doubt later.
import ../state/desk
import ../words/answers { reasons }
import ../words/labels { label }
import ../words/sentences { event_text }
import ../words/times { when }

const page_size = 50

pub view DiaryScreen() {
  var shown = page_size
  live entries = desk.diary[max(desk.diary.size - @shown, 0)..].reversed()

  // The focus goes to the first of the new entries, so that reading can go on from there.
  fn show_earlier() {
    oldest = @entries.last()?.number else return
    @shown += page_size
    Window.focus("entry-{oldest - 1}")
  }

  <header class="screen-head">
    <div>
      <h2>{label(:diary)}</h2>
      <p class="muted">
        {label(if @entries.is_empty() { :empty_diary } else { :diary_hint })}
      </p>
    </div>
  </header>
  <ol class="diary">
    for entry in @entries {
      <li id="entry-{entry.number}" tabindex="-1">
        <b>{when(entry.at, desk.now)}</b>
        <div>
          {event_text(entry.event, entry.at)}
          for at, text in reasons(entry.event) key at { <p class="reasons">{text}</p> }
        </div>
      </li>
    }
  </ol>
  if @shown < desk.diary.size {
    <div class="row"><button on.click={show_earlier()}>{label(:show_earlier)}</button></div>
  }
}
