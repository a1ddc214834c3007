// The browser's own voice, for a desk that has no screen reader, or for the whole room to hear.
import browser
import locale
import storage

pub port Speaker {
  speak(text: Str, language: Str)
  hush()
}

pub data BrowserSpeaker {}

pub BrowserSpeaker is Speaker {
  fn speak(self, text: Str, language: Str) {
    utterance = SpeechSynthesisUtterance(text)
    utterance.lang = language
    window.speech_synthesis.speak(utterance)
  }

  fn hush(self) { window.speech_synthesis.cancel() }
}

live choice = storage.slot("fair-turns-voice", false)
pub live is_on = @choice.value

pub fn toggle() {
  @choice.set(not @is_on)
  Speaker.hush()
}

// Each waits for the one before, so that no announcement is cut off.
pub fn speak(text: Str) {
  if @is_on { Speaker.speak(text, locale.language()) }
}
