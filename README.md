# Fair Turns for Therapists

A turn board for a cooperative of blind massage therapists who run their own front desk. It shares out walk-in clients in turn, works entirely by keyboard, and says every change in a short sentence. It's in English and Vietnamese, has no server, and keeps everything in the browser.

It's written in Stet, whose pages are experimental. It has been tried only in Chromium, and not yet with a real screen reader or by a blind user. No native speaker has checked the Vietnamese.

    stet run --watch    # serves it at http://127.0.0.1:8080, with Node 22.15 or later
    stet prove          # proves the rules
    stet test           # runs the tests
    stet release        # writes a static site to site/dist, where index.vi.html is the Vietnamese

## Using it

A first visit opens a practice day, whose clock can be put forward. Choose **Use your own team** to begin a real board.

| Key | What it does |
|-|-|
| C, then the arrows | Goes to the cards, and between them |
| 1, 2, 3, 4 | Moves a card to Available, With a client, Resting or Away. Enter opens its menu, and it can be dragged too |
| M | Adds 15 minutes to this card's treatment. It's in the card's menu too |
| N | Takes a walk-in or a party, and says who would get them before you confirm |
| S | Starts the next waiting client or party |
| B | Makes a booking |
| T, E, P | Says whose turn it is, the expected wait, or today's paid minutes |
| Y, Shift+Y | Says why people were skipped at the last turn, or why this card's therapist last was |
| R, V | Says it again, or turns on the browser's own voice |
| Ctrl+Z, Ctrl+Shift+Z | Undoes or redoes, up to 20 changes from the last 5 minutes |
| ?, Ctrl+K | Lists the keys and rules, or finds a command |

A key that opens a form or a question does nothing more until it's released. The same keys do the same thing in every dialog, whatever the window's size, and the walk-in form opens on the chosen treatment.

T names the first in line who could take some walk-in now, and that card alone is marked **Next turn**. They have to be available and rested, with room for 30 minutes and the house's rest before each of their bookings. A late client's booking counts, and so does being kept for a party (below), but other waiting clients don't. The mark moves with the clock, in silence, and catches up within a second when the device wakes. T, like every command, first reads the time afresh. A longer treatment, or one that they don't give, may still go to someone else.

T then reads the line, in which anyone available without that room is given with their earliest booking, as "Dũng, booked at 9:45", and with its date if that isn't today's. If some are available but none could start, it begins "Nobody can take a walk-in now." and no card is marked.

Finishing before half of the minutes sold have passed, whether by key, menu or drag, first asks, as "Hoa has worked 12 of 90 minutes." **Pay the minutes worked** and **Pay in full** go by the time of the answer, and change nothing if another tab has ended that treatment, or changed its length, meanwhile. **Cancel** has the focus, which then goes to that card. The menu's **Client left early** asks nothing.

Whenever a card comes to show that time is up, the page says "Time is up for Lan's client." That's so when the clock reaches the end, when the page opens after it, and when M, Undo or Redo, here or in another tab, moves an end or brings a treatment back and that end has come. It's said even if it was said before.

A card gives its place in line in words, and names its client, as "Cô Yến" or "client 8". A turn's announcement names only those who were passed over while available. Y gives everyone's reason.

### Adding minutes

M on a card, or **Add 15 minutes** in its menu, lengthens that therapist's treatment, however the client came, up to 180 minutes in all. The minutes go on the planned end, even if time is already up, and a held key adds them once. The new length counts as the minutes sold. No turn is used, and the rest of a party is left alone. Each addition is one announcement, one diary entry and one Undo. Y and earlier entries still give the treatment as it began.

Two older rules come first. The minutes are refused if the treatment and its rest would then run past:

- **The therapist's next booking,** as "Hoa has a booking at 11:00, and needs a rest between clients."
- **The minute that they're kept for,** if this client walked in after that party. An earlier or a booked client can have the minutes, and the party then waits longer.

### Parties

**Add a companion,** on the walk-in form, makes a party of up to four. Each member has their own ticket, treatment, length, request and name. A party that even the whole team couldn't take at once is refused, and so is a change to the team that would make a waiting one impossible. The form's preview and its buttons stay in view while the members scroll.

All start in the same minute, each with a different therapist. Of all the ways, the one with the therapists earliest in line is used, comparing each way's earliest, then its second, and so on. Among those, the first member gets the earliest who leaves the others served, then the second, and so on. Those who use a turn go to the back, in their old order. Anyone else ahead of the last who was chosen by turn is passed over, and their reason is about the client of the next one behind them who was chosen by turn.

A start is one announcement and one Undo. The focus goes to the first member's therapist, or stays on the card where key 2 started it. Afterward the treatments are independent.

A waiting party has one place in the queue. **Split** makes its members ordinary clients, in that place and in order. They can be removed singly, and a last one is ordinary.

Therapists are **kept** for the earliest waiting party that those who aren't away could serve. They're the ones with whom it would be expected to start if nobody behind it were served, and that's worked out afresh each time. No later client or party gets one, even by name, unless the treatment and its rest end by that minute. Earlier clients, bookings and card moves aren't restricted. T and the mark treat being kept like a booking, as "Mai, kept for a party at 9:05". If both leave no room, T reads the booking. Wherever T would call someone kept, their card shows and says **Kept for a party**.

### Other screens

The other screens have the bookings, any day's paid minutes, a diary of every change, and the team.

## The rules

**Proved** of the passing of time, and of every change that a person can make apart from Undo and Redo, in site/src/rules:

Turns

- A walk-in goes to the first therapist in line who has the skill, is available and rested, and can finish and rest again before any booking, and before any earlier party that they're kept for. One who asks for someone by name goes to nobody else.
- Whoever has the next turn could take a 30-minute walk-in of any treatment that they give. Nobody ahead of them could take a new walk-in of any length on the form, and if nobody has the next turn, nobody at all could.
- The skip that's looked up for Shift+Y is that therapist's latest in the diary, of those for a client who asked for nobody. None is found only if there's none.
- Whoever is skipped keeps their place, and the reason that's recorded is true. The one who takes the turn goes to the back, unless they were asked for by name and the house doesn't count that. The others keep their order.
- No other step changes the order, except a party's start, and adding, removing or moving someone on the Team screen, which leaves the others in theirs.
- A walk-in is turned away only if nobody whom they'd accept gives the treatment. They start at once if they could and nobody who is waiting could, and otherwise join the back of the queue.
- Starting a waiting client starts the earliest client or party who could, whenever there is one. Nobody else leaves the queue, unless they're removed.

Parties

- A party is turned away if, and only if, the whole team couldn't take it at once. Otherwise each member gets a ticket of their own, with what they asked for. It starts at once if it could and nobody who is waiting could, and otherwise joins the back of the queue.
- It starts whole, in one minute, each member with a different therapist who could take them by the rules above. If there's any way to share them out, one is found. That it uses the therapists earliest in line is only tested.
- Those who use a turn go to the back in their old order. Everyone else keeps their order, and nobody else's card changes. Any reason that's recorded for a skip is true. That there's a reason for each skip is checked on every call. That every skip is then recorded is only tested.
- No member starts alone while another is waiting. Splitting a party, or removing a member, leaves everyone else in the queue in their order.
- The party that therapists are kept for is the earliest waiting one that those who aren't away could serve. No later client is given a kept therapist, unless the treatment and its rest end by the minute that they're kept for.

Bookings and rests

- No walk-in, or the rest after it, is planned across a booking. No two of a therapist's bookings overlap, rests included.
- A booking is made whenever it fits, as it was asked for and with the house's rest. It stays unchanged until it's begun, canceled or lapses, and its therapist can't be removed or lose that skill.
- The booking that's begun is the therapist's earliest, at most 30 minutes early, and it has its whole length and rest. It can always be begun then, if they're available and rested.
- Time drops only bookings that have lapsed, and none before all of the time that was booked is over. A therapist's earliest booking is never kept once it has lapsed.
- Every treatment is followed by a rest. No move of a card shortens that rest, and no treatment begins during it.

Added minutes

- They make that one treatment 15 minutes longer, and change nothing else on the board. No other step changes a treatment that's under way, except to end it.
- They're refused if there's no client, or the treatment would last over 180 minutes. They're also refused if it and its rest would run past the therapist's next booking, or past an earlier party that the therapist is kept for. Otherwise they're always added.
- The longer treatment and its rest are never planned across a booking. The rules on pay and rests go by the new length.

Pay

- A treatment ends only by being finished or cut short, which records that one piece of work. Nothing else changes the record, and the oldest piece makes way only when 3,000 are kept. The board notes how far the dropped work reaches.
- A treatment that's finished, or paid in full by choice, pays the minutes sold. Any other pays the minutes worked, up to those sold.
- A treatment that ends before half of its time is paid in full only by a step that chooses that for it. A plain finish is refused until then, and no longer. A choice ends only the treatment that it names, which is known by its therapist, its client, its starting minute and what was sold. The whole rest follows either way.
- Everyone on the team, and anyone else who did some of the work that's counted, has exactly one total, which is the sum of their own work. The totals add up to all of that work.

The team

- No change to the team leaves a waiting client without someone whom they'd accept and who gives their treatment. No edit or removal leaves a waiting party that the team couldn't take at once.
- An edit is refused if the therapist's name or skills are no longer those that it began from, as when another tab has changed them since the form opened.
- Nobody is given a name that someone else on the team has. Names that only sound the same, such as Hòa and Hoà, count as different.
- Apart from those, a change to the team is refused only when the therapist is needed: by the client who is with them, by a booking, or by a waiting client or party.

Moves

- A card can be sent to rest, away or back, unless it's there already or a client or a required rest is in the way. Someone who comes back from away before their rest is over goes on resting.
- A step moves only the cards that its event names. Time moves a card only when its rest is over. Each move, and each booking that lapses, has an event, which goes into the diary.
- An event names the therapist, client or booking that really changed, and time reports only rests that ended and bookings that it dropped.
- A change that's refused leaves the board and the diary as they were.

**Proved of the page,** by Stet's experimental model of pages: every step that's tried, every Undo or Redo, and every change that's heard from another tab is followed by a call to announce something. T, E, Undo and Redo first call the code that catches up with the clock. What those calls then do is only tested. Undo and Redo go ahead only for a diary entry that's at most 5 minutes old. Catching up with the clock, and hearing from another tab, write to storage only through the code that notes time's minutes. That it leaves the saved board alone is only tested.

**Where the proofs stop:**

- Every rule about being kept for a party takes three things on trust: who is kept, for which minute, and that a higher ticket means a later client. Those are only tested.
- Undo and Redo put back a whole earlier board, so they can change the order or take back a rest. That they undo or redo just the one change is only tested.
- The proofs trust the page to pass in the right time and the change that was asked for.
- They don't rule out a panic, or a slow answer.

**Checked at run time:** a saved board is read only if no ids or tickets repeat, no bookings overlap, and no treatment is across a rest, nor a walk-in across a booking. Otherwise the page opens on a practice day, which says so until a real board is begun. A tab that's already open says the same, but goes on showing the last board that it read.

**Only tested:**

- That each move is announced in the right words and reaches a live region that isn't silenced, and that the focus stays with the moved card. These have examples, and random sessions of keys, menus, drags, Undo, waiting and another tab. They include that tab's Undo, and changes that this one slept through.
- Everything else on the page, such as the wording of each reason, and what the forms pass to the rules.
- That a card says **Kept for a party** just where T does. It's proved that nobody who is called kept could take a new walk-in of any length on the form.
- That T and the mark show whoever has the next turn, and that a walk-in which is then sent really starts with them. Waking is tested with a fake clock, and not on a real device.
- Expected waits, which are compared with a day that's played out minute by minute. Working them out goes no further than the last start, whoever is waiting for someone away.
- That time is said to be up just when a card comes to show it, in random sessions with two tabs.
- That the focus starts in the same place in every dialog, and that Tab visits the same things, in seven sizes of window.
- Which therapists a party gets, whose client each reason is about, who is kept and for when, and which clients came after that party. These are compared on random days with a plain model that tries every way.
- Where a day begins and ends, for paid minutes, and the warning on one that has lost some work.
- That any run of Undo and Redo reaches just the last 5 minutes, which is compared with a plain model, and that it repeats no old news in either tab.
- That an early finish asks its question, and that only its **Pay in full** makes that choice.
- That each key which opens a dialog does the same whether it's held or tapped, and that a held key adds minutes once.
- Saving, and two tabs open at once. Fifteen kinds of change are made just as a rest ends, beside an idle tab whose writes come last. A power cut is tested by taking back what a browser might lose, and was tried by hand by killing Chromium.
- That the caption never covers the card that the arrows go to, and that the walk-in form's preview and buttons stay in view without covering a field.

## Where the brief was silent

The owner has confirmed these:

- A request by name uses no turn, unless a house rule makes it count.
- Being away keeps a place.
- A late booked client gets their whole treatment.
- Rests go by the clock's whole minutes, so one can be up to 59 seconds short.
- Time away counts toward a booking's lapse, even if its client is still waiting.
- Key 2 begins the earliest booking, so a no-show is canceled first.
- A waiting client stays until they're started or removed, even overnight.
- The board trusts the device's clock. A date that's wrongly ahead lapses bookings and stretches rests, and putting it right mends neither.
- There's no backup, and 3,000 treatments are kept. The board is in one browser only.
- T reads a booking that isn't today's with its date, and never names someone who hasn't rested.
- Undo is for slips. A change can be undone or redone only until the board's clock is more than 5 minutes past the minute in which it was first made.
- An Undo that moves a card adds where it is, as "Now Mai is available." Neither Undo nor Redo repeats a rest's end or a booking's lapse that was already told.
- A Redo adds where the card is only if it has moved on since, as when its rest is over.
- A reload, or a person's change in another tab, clears what can be undone.
- A kept therapist who has time for a later client takes them in turn, and goes to the back as usual. If someone stops being kept as a treatment runs over, the board says when a waiting client can then start.
- A request by name passes over nobody, alone or in a party, even if the house counts it as a turn. So Shift+Y gives the last skip for a client who went by turn.
- Y gives each member of a party in order, followed by the reasons that are about them.
- A team change that an ordinary waiting client would block is refused in the same words when that client is in a party.
- A treatment that an earlier version began has no client on its card, and its diary entry still names everyone who was passed over.
- The version before parties can't read a board that has had one, and puts a practice day in its place, keeping the saved text aside. So reload every open tab after updating.
- Added minutes may not make the next booking wait, even when the client on the table also booked.
- M works only while a card has the focus, or had it when the palette opened. Undoing it adds the end that now stands, as "Now Lan is with a client until 9:20."
- For added minutes, a client came after a party if their ticket did. A named client whom an earlier version started has no ticket on record, and counts as earlier. One who is still on the table 99 tickets later can be taken for a later client.
- The version before added minutes can't read a board whose diary has any, and treats it as the version before parties does. So reload every open tab after this update too.
- The browser's own voice speaks only announcements. It leaves out the cards, their menus, the walk-in's preview and the warning that a change couldn't be saved, so it doesn't replace a screen reader.
- In high contrast, the Bookings timeline has no bars.
- A card that's left with a client overnight keeps yesterday's booking, which can still be begun and paid. Cancel it to free that therapist.
- Only T speaks the next turn. A card shows the mark, but its spoken name leaves that out.

These are the program's own choices:

- A booking uses no turn.
- A therapist can't drop a skill, or leave, until any waiting client who would be stranded has started or been removed.
- Resting keeps a place too, and the line carries over from day to day. It can be set by hand, which the diary records.
- The rest is 10 minutes, unless the house rules change it, and runs from when the treatment really ends.
- Only a rest ends by itself. The board says when time is up or a waiting client can start, and a person confirms it.
- A booked client can start up to 30 minutes early. A late one, or a treatment that runs over, can delay the next booking, and the board says so.
- A booking holds its therapist until it's begun or canceled, or until it lapses. It lapses once its whole length has passed since it was due, and since the rest after their last client ended, and never while they're with a client. Time on a break counts toward that. A later booking doesn't lapse before an earlier one.
- An expected wait assumes that everything runs to time, and that nobody who is away comes back.
- The six treatments are fixed. The last 3,000 finished ones and 1,000 diary entries are kept, so download the paid minutes that you need for longer. A day that has lost any treatments says so, and can't be downloaded.
- In a window under 480 pixels high, the whole walk-in form scrolls, to leave room for its fields.
- A tab that nobody touches never saves the board. Each tab ends rests and drops lapsed bookings for itself, and those are saved with a person's next change. A tab that's still open on an earlier version does save them, and can erase a change, so reload it.
- If two people make changes in different tabs within a fraction of a second, only the later one may be kept, since a browser has no lock on its storage. The other tab then says that the board was changed, and not that a change was lost.
- A change outlasts a power cut. Earlier versions kept the board where it didn't, so theirs is copied over on the first visit. An earlier version, whether it's put back or still open in a tab, sees only the board as it was then.
- Undo takes a change out of the diary too.

## The code

In site/src, rules/ has the plain functions and their claims (promises.stet spells out those on `Board.apply` and `Board.tick`), words/ turns their results into sentences, state/ holds what's saved and what's announced, and views/ draws it. The Vietnamese is in site/catalogs/vi.json.

It uses Stet's look, dialogs, menus, tabs, shortcuts, icons, data tables, sortable list and undo. These parts were left:

- **Sortable's board,** for the lanes. It lets a card be dropped at any position and announces that, but here the rules choose the position and may refuse the move. The lanes use only its `dragging`.
- **Toasts,** since an announcement has to stay until the next one, for someone who reads slowly with a magnifier.
- **The combobox,** since a team is short enough for a plain select, and skills for six checkboxes.
- **Tooltips,** since each button shows its key.
