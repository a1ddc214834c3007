// Everything that the board says goes through here, both to the caption and to a screen reader.
import ../words/labels { label }
import ./sheets
import ./voice

// A screen reader drops what's announced just as a dialog closes or the focus moves.
const settling_time = 150ms
const lines_kept = 3

pub data Line { key number: Int, text: Text, is_refusal: Bool }

pub var latest: Line? = none

// What the live regions hold. Each line is a new element, so the same words can be heard twice.
pub var read_out: List<Line> = []

pub fn announce(text: Str, is_refusal: Bool = false) {
  line = Line { number: (@latest?.number else 0) + 1, text, is_refusal }
  @latest = line
  read_aloud(line)
}

pub fn repeat() {
  line = copy (@latest else return announce(label(:welcome)))
  announce(line.text, is_refusal: line.is_refusal)
}

action read_aloud(line: Line) {
  queue if running

  loop {
    await until not sheets.is_page_silenced
    await sleep(settling_time)
    if not sheets.is_page_silenced { break }
  }

  if @read_out.size >= lines_kept { _ = @read_out.remove(0) }
  @read_out.push(line)
  voice.speak(line.text)
}
