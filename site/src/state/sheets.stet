// Opens and closes the dialogs, submits their forms, and gives the focus back afterward. It also
// knows when a dialog would keep an announcement from being heard.
import browser
import widgets/dialog
import ../rules/board { Step }
import ../rules/therapists { Session, Therapist }
import ../words/labels { label }
import ../words/sentences { refusal_text }
import ./announcer { announce }
import ./desk
import ./focus
import ./held_key

pub type Sheet =
  | walk_in(asked_for: Int?)
  | booking(therapist: Int)
  | therapist(Therapist?)
  | early_finish(therapist: Int, Session, question: Text)
  | help
  | palette

pub var shown: Sheet? = none

// Why the open form was last turned down.
pub var problem: Text? = none
var came_from_card = false
var is_asking = false

// The palette and a question are the dialogs with no live region of their own.
pub live is_page_silenced = @is_asking or @shown is some(:palette)

// Tab would stop at a dialog itself, but only in a window where it scrolls. This is set from here
// since a question and the palette take no attributes.
task keep_tab_off_dialogs {
  document.on_focusin(_ => {
    if document.query_selector("dialog[open]") is some(it) { it.set_attribute("tabindex", "-1") }
  })
}

pub fn ask(question: Str, detail: Str, accept: Str) -> Bool {
  held_key.ignore_until_released()
  @is_asking = true
  answer = await dialog.confirm(question, detail: detail, accept: accept, decline: label(:cancel))
  @is_asking = false
  answer
}

// The card that has the focus, or that had it when the open dialog was asked for.
pub fn card_in_use() -> Int? {
  // The palette is closed before its command runs, but it's still drawn, and still has the focus.
  if Window.find("dialog[open]", "").is_empty() { return focus.focused_card() }
  if @came_from_card { focus.current_card } else { none }
}

pub fn open(sheet: Sheet) {
  @came_from_card = card_in_use() is not none
  held_key.ignore_until_released()
  (@shown, @problem) = (sheet, none)
}

// A browser returns the focus by itself, but not to a card that has changed lane meanwhile, or
// that was dragged without having it.
pub fn close() {
  if @shown.take() is some(:early_finish(id, _, _)) { return focus.go_to_card(id) }
  if @came_from_card and focus.current_card is some(id) { focus.go_to_card(id) }
}

// A form that's refused stays open, so that nothing has to be typed again. `name` is that of the
// therapist whom it's about.
pub fn submit(step: Step, name: Str) {
  claim announce called

  desk.perform(step) catch refusal { return reject(refusal_text(refusal, name, desk.now)) }
  close()
}

pub fn reject(reason: Str) {
  @problem = reason
  announce(reason, is_refusal: true)
}
