// Works the page at random, and goes only by what someone at the desk would hear and where their
// focus would be.
import random
import test_tabs { BrowserTab, css, open_tab, role, wait }
import ./desk_helpers { Listener, card, marked, pass_save, shown_kept }
import ./state/lanes { Lane }
import ./state/voice { Speaker }

with test_tabs, Speaker = Listener {}

table Who | called: Str {
  mai     | "Mai"
  dung    | "Dũng"
  thao    | "Thảo"
  lan     | "Lan"
  minh    | "Minh"
  tuan    | "Tuấn"
  hoa     | "Hoa"
}

type Minutes = Int where 1 <= it <= 15

type Deed =
  | send_by_key(Who, Lane)
  | walk_in(is_foot: Bool, asked_for: Who?)
  | pair(is_foot: Bool)
  | start_waiting_client
  | add_minutes(Who)
  | undo
  | redo
  | wait_on_card(Who, Minutes)
  | wait_in_form(Who, Minutes)
  | send_in_other_tab(Who, Lane, focus: Who)

type Deeds = List<Deed> where it.size <= 12

data Seen { lanes: Map<Text, Lane>, focus: Text?, lines: Int }

fn look(tab: BrowserTab) -> Seen {
  var lanes = Map<Text, Lane>()
  for lane in Lane.all {
    for name in tab.texts(css("#lane-{lane.name} .name")) { lanes[name] = lane }
  }

  focus = tab.texts(css(".therapist:focus .name")).first()
  Seen { lanes, focus, lines: Speaker.speak.calls.size }
}

data Change { moved: List<(Text, Lane)>, news: Text, focus: Text? }

// Checks that what was said since `before` has reached the live region that isn't silenced.
fn change_since(tab: BrowserTab, before: Seen) -> Change {
  wait(2s)
  after = look(tab)
  expect after.lanes.size == Who.all.size
  lines = Speaker.speak.calls[before.lines..].map(call => call.args.text)
  region = if tab.is_visible(role(:dialog)) { "dialog" } else { ".page >" }
  if lines.last() is some(last) {
    expect tab.texts(css("{region} [aria-live=polite] p")).last() == last
  }

  moved = after.lanes
    .map((name, lane) => (name, lane))
    .filter(((name, lane)) => before.lanes.get(name) != lane)
  Change { moved, news: lines.join(" "), focus: after.focus }
}

fn tells_of(news: Str, name: Str, lane: Lane) -> Bool {
  sayings: List<Text> = match lane {
    :available => ["is available.", "has rested and is available."]
    :with_client => ["takes ", "is with a client until "]
    :resting => ["is resting until ", "finished, "]
    :away => ["is away."]
  }

  sayings.any(it => news.contains("{name} {it}"))
}

fn expect_told(change: Change) {
  for (name, lane) in change.moved { expect tells_of(change.news, name, lane) }
}

// A person's step moves one card at most, or a pair's two, and it's never met with silence.
fn expect_followed(change: Change, sent: Who? = none) {
  if change.news.contains("Together: ") {
    expect change.moved.size == 2 and change.focus is not none
    focus = change.focus else ""
    is_sent = sent?.called == focus and change.moved.any(it => it.0 == focus)
    expect is_sent or change.news.contains("Together: {focus} takes ")
    return
  }

  expect not change.news.is_empty() and change.moved.size <= 1
  for (name, _) in change.moved { expect change.focus == name }
}

// Sending a card to a client may open the walk-in form, and finishing may ask what to pay.
fn confirm_any_form(tab: BrowserTab) {
  if tab.is_visible("Pay in full") { tab.press_in("Pay in full", "enter") }
  if tab.is_visible(role(:dialog)) { tab.press("enter") }
}

fn act(tab: BrowserTab, deed: Deed) {
  before = look(tab)
  match deed {
    :send_by_key(who, lane) => {
      tab.press_in(card(who.called), lane.digit)
      confirm_any_form(tab)
      expect_card_sent(change_since(tab, before), who)
    }
    :walk_in(is_foot, asked_for) => {
      tab.press("n")
      if is_foot { tab.click("Foot massage") }
      if asked_for is some(who) { tab.type("Asks for", who.called) }
      tab.click("Add walk-in")
      change = change_since(tab, before)
      expect_told(change)
      expect_followed(change)
      if tab.is_visible(role(:dialog)) { tab.press("escape") }
    }
    :pair(is_foot) => {
      tab.press("n")
      if is_foot { tab.click("Foot massage") }
      tab.click("Add a companion")
      tab.press("enter")
      change = change_since(tab, before)
      expect_told(change)
      expect_followed(change)
    }
    :start_waiting_client => {
      tab.press("s")
      change = change_since(tab, before)
      expect_told(change)
      expect_followed(change)
    }
    :add_minutes(who) => {
      tab.press_in(card(who.called), "m")
      change = change_since(tab, before)
      expect_card_sent(change, who)
      expect change.moved.is_empty()
    }
    :undo | :redo => {
      tab.press(if deed == :undo { "ctrl+z" } else { "ctrl+shift+z" })
      change = change_since(tab, before)
      expect_told(change)
      expect_followed(change)
      opening = if deed == :undo { "Undone:" } else { "Done again:" }
      for (name, _) in change.moved {
        first = if change.moved.size == 2 { "Together:" } else { name }
        expect change.news.starts_with("{opening} {first} ")
        expect deed == :redo or change.news.contains("Now {name} is ")
      }
    }
    :wait_on_card(who, minutes) => {
      tab.focus(card(who.called))
      wait(1m * minutes)
      change = change_since(tab, before)
      expect_told(change)
      expect change.focus == who.called
    }
    :wait_in_form(who, minutes) => {
      tab.press_in(card(who.called), "n")
      wait(1m * minutes)
      expect_told(change_since(tab, before))
      tab.press("escape")
      expect tab.is_focused(card(who.called))
    }
    :send_in_other_tab(who, lane, focus) => {
      tab.focus(card(focus.called))

      // It's in a browser of its own, so that its voice is off.
      other = open_tab("/", browser: "other")
      pass_save(tab, other)
      other.press_in(card(who.called), lane.digit)
      confirm_any_form(other)
      pass_save(other, tab)
      other.close()
      change = change_since(tab, before)
      expect_told(change)
      expect change.focus == focus.called
    }
  }
}

fn expect_card_sent(change: Change, who: Who) {
  expect_told(change)
  expect_followed(change, sent: who)
  if change.moved.is_empty() { expect change.focus == who.called }
}

fn expect_t_names_the_marked(tab: BrowserTab) {
  before = look(tab)
  tab.press("t")
  change = change_since(tab, before)
  opening = if marked(tab) is [name] { "{name} has the next turn." } else { "Nobody " }
  expect change.news.starts_with(opening) and change.focus == before.focus
  kept = shown_kept(tab)
  for who in Who.all {
    expect change.news.contains("{who.called}, kept for a party") == kept.has(who.called)
  }
}

fn open_with_voice() -> BrowserTab {
  tab = open_tab("/")
  tab.press("v")
  tab.press_in(card("Thảo"), "1")
  wait(2s)
  tab
}

// So that the clock moves no card in the middle of a person's step.
fn wait_out_a_late_minute(tab: BrowserTab) {
  if Clock.now().ms() % 60_000 < 45_000 { return }
  before = look(tab)
  wait(15s)
  expect_told(change_since(tab, before))
}

test "every move is announced, and the focus stays with the card" (deeds: Deeds) {
  set_time_limit(120s)
  tab = open_with_voice()
  for deed in deeds {
    wait_out_a_late_minute(tab)
    act(tab, deed)
  }

  wait_out_a_late_minute(tab)
  expect_t_names_the_marked(tab)
}

type Elsewhere = send(Who, Lane) | undo | redo | many_changes

// Each comes with whether this tab is awake to hear of it. It always hears of the last.
type Elsewheres = List<(Elsewhere, Bool)> where it.size <= 5

fn act_elsewhere(other: BrowserTab, deed: Elsewhere) {
  match deed {
    :send(who, lane) => {
      other.press_in(card(who.called), lane.digit)
      confirm_any_form(other)
    }
    :undo => other.press("ctrl+z")
    :redo => other.press("ctrl+shift+z")
    :many_changes => for key in "414141414".chars { other.press_in(card("Mai"), "{key}") }
  }
}

test "another tab's moves are announced, and the focus stays, even after a sleep" (
  deeds: Elsewheres,
) {
  set_time_limit(120s)
  (tab, other) = (open_tab("/"), open_tab("/", browser: "other"))
  for key in ["v", "c"] { tab.press(key) }
  for at, (deed, is_heard) in deeds {
    act_elsewhere(other, deed)
    if not is_heard and at < deeds.size - 1 { continue }
    before = look(tab)
    pass_save(other, tab)
    change = change_since(tab, before)
    expect_told(change)
    expect change.focus == "Mai"
  }
}

// These need Chromium, which is too slow for hundreds of sessions.
test "a move by a menu or a drag is announced, and the focus stays with the card" {
  set_time_limit(120s)
  tab = open_with_voice()
  tab.resize(1280, 1400)
  var rng = random.new(1), moves = 0
  for round in 0..40 {
    wait_out_a_late_minute(tab)
    (who, before) = (Who.all[rng.below(Who.all.size)], look(tab))
    if round % 2 == 0 {
      tab.press_in(card(who.called), "enter")
      if rng.below(2) == 0 { tab.press("down") }
      tab.press("enter")
    } else {
      others = Lane.all.filter(lane => before.lanes.get(who.called) != lane)
      tab.drag(card(who.called), css("#lane-{others[rng.below(others.size)].name}"))
    }

    confirm_any_form(tab)
    change = change_since(tab, before)
    expect_card_sent(change, who)
    moves += change.moved.size
  }

  expect moves >= 20
}
