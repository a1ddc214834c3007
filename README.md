# Fair Turns for Therapists

This is a turn board for a cooperative of blind massage therapists who run their own front desk. It shares out walk-in clients in turn, works entirely by keyboard, and says every change in a short sentence, in English or Vietnamese. It has no server, and keeps everything in the browser.

It's written in Stet. To start it, run the first of these, and open http://127.0.0.1:8080.

    stet run --watch    # serves the page, with Node 22.15 or later
    stet prove          # proves the rules
    stet test           # runs the tests
    stet release        # writes a static site to site/dist, where index.vi.html is the Vietnamese

## Try it

A first visit opens a practice day, with a card for each of seven therapists. The times follow your own clock, and this example opens the page at 9:00. The day moves on after five minutes, so choose **Start it again** if you've been longer.

1. Press T to hear whose turn it is.

   > Mai has the next turn. The line: Mai; Dũng; Thảo, away; Lan, with a client; Minh, resting; Tuấn; Hoa, with a client.

2. Press N and then Enter to take a walk-in for an hour's body massage.

   > Tuấn takes client 8: body massage, 60 minutes, until 10:00. Passed over, keeping their place: Mai and Dũng.

3. Press the Left arrow and then Down to go to Dũng's card, and Shift+Y to ask why he was skipped.

   > At 9:00, Tuấn took client 8: body massage, 60 minutes. Dũng couldn't finish and rest before a booking at 9:45. Dũng kept their place.

4. Press Down again to go to Lan's card, and 3 to finish her treatment.

   > Lan finished, 60 paid minutes. Resting until 9:10.

5. Press P to hear the paid minutes. Before 2:20 in the morning, some of these belong to yesterday.

   > Paid minutes today: Lan 120; Minh 90; Hoa 45; Tuấn 45; Dũng 0; Mai 0; Thảo 0. In all, 300.

**Skip 10 minutes** puts the practice day's clock forward, and **Use your own team** begins a real board. The other screens have the bookings, any day's paid minutes, a diary of every change, and the team.

| Key | What it does |
|-|-|
| C, then the arrows | Goes to the cards, and between them |
| 1, 2, 3, 4 | Moves a card to Available, With a client, Resting or Away. Enter opens its menu, and it can be dragged too |
| M | Adds 15 minutes to this card's treatment, as its menu can too |
| N | Takes a walk-in or a party, and says who would get them before you confirm |
| S | Starts the next waiting client or party |
| B | Makes a booking |
| T, E, P | Says whose turn it is, the expected wait, or today's paid minutes |
| Y, Shift+Y | Says why people were skipped at the last turn, or why this card's therapist last was |
| R, V | Says it again, or turns on the browser's own voice |
| Ctrl+Z, Ctrl+Shift+Z | Undoes or redoes a change |
| ?, Ctrl+K | Lists the keys and rules, or finds a command |

## The rules

Each subject gives the rules that are proved, and then those that are only tested. [A later section](#what-is-proved-and-what-is-only-tested) says where the proofs stop.

### Turns

**Proved:**

- A walk-in goes to the first therapist in line who has the skill, is available and rested, and can finish and rest again before any booking, and before any earlier party that they're kept for. One who asks for someone by name goes to nobody else.
- Whoever is skipped keeps their place, and the reason that's recorded is true.
- The one who takes the turn goes to the back, and the others keep their order. A request by name uses no turn, unless a house rule makes it count.
- Nothing else changes the order, except a party's start, and adding, removing or moving someone on the Team screen, which leaves the others in theirs. So resting, being away, serving a booking and the start of a new day all keep a place.
- Whoever has the next turn could take a 30-minute walk-in of any treatment that they give. Nobody ahead of them could take a new walk-in of any length on the form, and if nobody has the next turn, nobody at all could.
- The skip that's looked up for Shift+Y is that therapist's latest in the diary, of those for a client who asked for nobody. None is found only if there's none.

**Only tested:**

- T names whoever has the next turn, and their card alone is marked **Next turn**. A late client's booking counts against it, and so does being kept for a party, but other waiting clients don't. A longer treatment, or one that they don't give, may still go to someone else. If some are available but none could start, T begins "Nobody can take a walk-in now." and no card is marked.
- T then reads the line. Anyone available who lacks room for a walk-in is read with their earliest booking, as "Dũng, booked at 9:45", and its date if that isn't today's. If no booking is in the way, they're read as "Mai, kept for a party at 9:05", and just then their card shows and says **Kept for a party**.
- A turn's announcement names only those who were passed over while available, and Y gives everyone's reason. A request by name passes over nobody, alone or in a party, even if the house counts it as a turn.

### The queue

**Proved:**

- A walk-in is turned away only if nobody whom they'd accept gives the treatment.
- A walk-in or a party starts at once if it could and nobody who is waiting could, and otherwise joins the back of the queue.
- Starting a waiting client starts the earliest client or party who could, whenever there is one. Nobody else leaves the queue unless they're removed, even overnight.

**Only tested:** The board says when a waiting client can start, even if that's only because someone has stopped being kept, and a person confirms it. An expected wait assumes that everything runs to time, and that nobody who is away comes back.

### Parties

**Add a companion,** on the walk-in form, makes a party of up to four, which has one place in the queue.

**Proved:**

- A party is turned away if, and only if, the whole team couldn't take it at once. Otherwise each member gets their own ticket, with the treatment, length, request and name that they gave.
- No member starts alone while another is waiting. All start in one minute, each with a different therapist who could take them by the rules of turns. If there's any way to share them out, one is found.
- Those who use a turn go to the back in their old order. Everyone else keeps their order, nobody else's card changes, and any reason that's recorded for a skip is true.
- **Split** makes a waiting party's members ordinary clients. They can also be removed singly, and a last one is ordinary. Either way, the queue keeps its order.
- Therapists are *kept* for the earliest waiting party that those who aren't away could serve. No later client or party gets one, even by name, unless the treatment and its rest end by the minute that they're kept for.

**Only tested:**

- A party gets the therapists earliest in line, comparing each way's earliest, then its second, and so on. Among those, the first member gets the earliest who leaves the others served, then the second, and so on.
- Anyone else ahead of the last who was chosen by turn is passed over. Their reason is about the client of the next one behind them who was chosen by turn, and Y gives each member in order, followed by those reasons. That there is such a reason is checked on every call.
- A start is one announcement and one Undo, and afterward the treatments are independent. The focus goes to the first member's therapist, or stays on the card where key 2 started it.
- Those who are kept are the ones with whom the party would be expected to start if nobody behind it were served, which is worked out afresh each time. Earlier clients, bookings and card moves aren't restricted, and a later client who fits is taken in turn as usual.

### Bookings

**Proved:**

- No walk-in, or the rest after it, is planned across a booking. No two of a therapist's bookings overlap, rests included.
- A booking is made whenever it fits, as it was asked for and with the house's rest. It stays unchanged until it's begun, canceled or lapses.
- The booking that's begun is the therapist's earliest, so a no-show has to be canceled first. It can always be begun from 30 minutes before its time, and no sooner, if they're available and rested. Even a late client gets the whole length, and the whole rest follows.
- A booking lapses only once its whole length has passed, both since it was due and since the rest after the therapist's last client ended. Time away or on a break counts, even if the client is still waiting. It never lapses while they're with a client. Otherwise, their earliest booking is never kept past that time.

**Only tested:** Key 2 begins a booking, and a later one doesn't lapse before an earlier one. A late client, or a treatment that runs over, can delay the next booking, and the board says so.

### Rests and moves

The rest after a client is 10 minutes, unless the house rules change it.

**Proved:**

- Every treatment is followed by its whole rest, which runs from when it really ends. No move of a card shortens that rest, and no treatment begins during it.
- A card can be sent to rest, away or back, unless it's there already or a client or a required rest is in the way. Someone who comes back from away before their rest is over goes on resting.
- A card moves by itself only when its rest is over. Any other change moves only the cards that its entry in the diary names.
- Each change, each rest that ends and each booking that lapses goes into the diary, and nothing else does. An entry names the therapist, client or booking that really changed. A change that's refused leaves the board and the diary as they were.

### Adding minutes

**Proved:**

- An addition makes one treatment 15 minutes longer than was planned, however the client came and even if time is up. It uses no turn and changes nothing else on the board, and pay and rest go by the new length. Nothing else changes a treatment that's under way, except to end it.
- It's refused if there's no client, or the treatment would last over 180 minutes. It's also refused if the treatment and its rest would run past the therapist's next booking, or past the minute that they're kept for by a party that came before this client. Otherwise it's always made.

**Only tested:**

- A client came after a party if their ticket did. An earlier or a booked client can have the minutes, and the party then waits longer.
- M works only while a card has the focus, or had it when the palette opened, and a held key adds the minutes once.
- Each addition is one announcement, one diary entry and one Undo. Y and earlier entries give the treatment as it began.

### Finishing and pay

**Proved:**

- A treatment ends only when a person finishes it or cuts it short, which records that one piece of work. Nothing else changes the record, except that the oldest piece makes way when it's full, and the board notes how far the dropped work reaches.
- A treatment that's finished, or paid in full by choice, pays the minutes sold. Any other pays the minutes worked, up to those sold.
- Until half of its time has passed, and no longer, a plain finish is refused, and a treatment is paid in full only by choice. A choice ends only the treatment that it names, which is known by its therapist, its client, its starting minute and what was sold. So it changes nothing if another tab has ended that one, or changed its length, meanwhile.
- Everyone on the team, and anyone else who did some of the work that's counted, has exactly one total, which is the sum of their own work. The totals add up to all of that work.

**Only tested:**

- An early finish by key, menu or drag first asks, as "Hoa has worked 12 of 90 minutes." **Pay the minutes worked** and **Pay in full** go by the time of the answer. **Cancel** has the focus, which then goes to that card. The menu's **Client left early** asks nothing.
- Work belongs to the day on which it began. A day that has lost any of its work says so, and can't be downloaded.

### The team

**Proved:**

- Nobody can be removed while they have a client or a booking, or drop a skill that they're booked for.
- No change leaves a waiting client without someone whom they'd accept and who gives their treatment, or a waiting party that the team couldn't take at once. Such a change has to wait until they've started or been removed.
- Nobody is given a name that someone else on the team has.
- An edit is refused if the therapist's name or skills are no longer those that it began from, as when another tab has changed them since the form opened.
- Apart from those two, a change to the team is refused only when a client, a party or a booking needs that therapist.

**Only tested:** A change that an ordinary waiting client would block is refused in the same words when that client is in a party.

### Undo

**Proved:** Undo is for slips, so it and Redo go ahead only for a diary entry that's at most 5 minutes old by the board's clock.

**Only tested:**

- Undo reaches up to 20 changes, and takes each out of the diary too. A change's 5 minutes run from the minute in which it was first made. A reload, or a person's change in another tab, clears what can be undone.
- An Undo that moves a card or a treatment's end adds how it now stands, as "Now Mai is available." or "Now Lan is with a client until 9:20." A Redo does so only if the card has moved on since, as when its rest is over.
- Neither repeats a rest's end or a booking's lapse that was already told, in any tab.

### What's said, and the focus

These are only tested.

- Every move is announced, and the focus stays with the moved card. The caption never covers the card that the arrows go to.
- A card gives its place in line in words, and names its client, as "Cô Yến" or "client 8".
- Whenever a card comes to show that time is up, the page says "Time is up for Lan's client.", even if it was said before. That's when the clock reaches the end, when the page opens after it, and when M, Undo or Redo, here or in another tab, leaves an end that has come.
- Every command first reads the time afresh. The **Next turn** mark moves with the clock, in silence, and catches up within a second when the device wakes.
- A key that opens a form or a question does nothing more until it's released. The same keys do the same thing in every dialog, whatever the window's size.
- The walk-in form opens on the chosen treatment. Its preview and its buttons stay in view while the members scroll, without covering a field.

### Saving

These are only tested.

- A change outlasts a power cut. A board that an earlier version kept where it didn't is copied over on the first visit.
- A tab that nobody touches never saves the board. Each tab ends rests and drops lapsed bookings for itself, and those are saved with a person's next change.
- A saved board is checked whenever it's read, and is refused if ids or tickets repeat, bookings overlap, a treatment is across a rest, or a walk-in is across a booking. Its text is then kept aside, and the page opens on a practice day, which says so until a real board is begun. A tab that's already open says the same, but goes on showing the last board that it read.

## What is proved, and what is only tested

The rules marked **Proved** hold on every board, for the passing of time and for every change that a person can make apart from Undo and Redo. So it's proved who gets each walk-in, that a skip keeps a place, that no walk-in crosses a booking or a rest, and what each treatment pays. The proofs stop here:

- They trust the page to pass in the right time and the change that was asked for.
- Every rule about being kept for a party takes three things on trust: who is kept, for which minute, and that a higher ticket means a later client. Given those, it's also proved that nobody who is called kept could take a new walk-in of any length on the form.
- Undo and Redo put back a whole earlier board, so they can change the order or take back a rest. That they undo or redo just the one change is only tested.
- They don't rule out a panic, or a slow answer.

Undo's five minutes are proved of the page itself, by Stet's experimental model of pages. So are three things about the code that it calls, though what that code then does is only tested:

- Every change that's tried, every Undo or Redo, and every change that's heard from another tab is followed by a call to announce something.
- T, E, Undo and Redo first call the code that catches up with the clock.
- Catching up with the clock, and hearing from another tab, write to storage only through the code that notes time's minutes.

Everything else is only tested, including all the wording and what the forms pass to the rules. The tests have the example above and many others, and these go further:

- Random sessions of keys, menus, drags, Undo, waiting and another tab check what's announced, that it reaches a live region that isn't silenced, and where the focus goes.
- Plain models are compared with the expected waits, the reach of Undo, and a party's therapists, reasons and keeping. Working out the waits is checked to go no further than the last start.
- Fifteen kinds of change are made just as a rest ends, beside an idle tab whose writes come last.
- Every dialog is tried in seven sizes of window, and with its key held down.
- Waking is tested with a fake clock, and not on a real device. A power cut is tested by taking back what a browser might lose, and was tried by hand by killing Chromium.

## Limits

Stet's pages are experimental. This one has been tried only in Chromium, and not yet with a real screen reader or by a blind user. No native speaker has checked the Vietnamese.

**Storage**

- The board is in one browser only, and there's no backup. Nothing on the page brings back a board that was kept aside as unreadable.
- The last 3,000 treatments and 1,000 diary entries are kept, so download the paid minutes that you need for longer.
- If two people make changes in different tabs within a fraction of a second, only the later one may be kept. The other tab then says that the board was changed, and not that a change was lost.

**Time**

- The board trusts the device's clock. A date that's wrongly ahead lapses bookings and stretches rests, and putting it right mends neither.
- A card that's left with a client overnight keeps yesterday's booking, which can still be begun and paid. Cancel it to free that therapist.
- In those two cases, a refusal or a warning of delay can give a time without saying that it's another day's.
- Rests go by the clock's whole minutes, so one can be up to 59 seconds short.
- A longer house rest doesn't reach bookings that are already made.

**Pay and the team**

- Minutes that M refuses go unpaid, even if they're given. Only Undo takes added minutes back.
- For added minutes, a client who is still on the table 99 tickets later can be taken for a later client.
- The six treatments are fixed.
- Names that only sound the same, such as Hòa and Hoà, or one with an extra space inside it, count as different.
- Someone who is removed and added again is a new person, with no rest owed and a total of their own.

**Hearing and seeing**

- The browser's own voice speaks only announcements, so it doesn't replace a screen reader. It leaves out the cards, their menus, the walk-in's preview and the warning that a change couldn't be saved. With two tabs open, both speak.
- Only T speaks the next turn. A card's spoken name leaves out the mark.
- In high contrast, the Bookings timeline and the cards have no bars.
- In a window under 480 pixels high, as at 200% zoom, the whole walk-in form scrolls, preview and buttons too.

**Other versions**

- Reload every open tab after updating, since one that's still on an earlier version can erase a change as it keeps time.
- A version from before parties, or before added minutes, can't read a board that has had them. It opens a practice day, and keeps the saved text aside. One from before changes outlasted a power cut sees only the board as it was when it was copied.
- A treatment that an earlier version began may have no client on its card, and its diary entry then names everyone who was passed over. If its client gave a name, there's no ticket on record, and they count as earlier than any party.

## The code

In site/src, rules/ has the plain functions and their claims, words/ turns their results into sentences, state/ holds what's saved and what's announced, and views/ draws it. All that's promised of a change is at the top of `Board.apply`, by subject, in rules/board/steps.stet. The Vietnamese is in site/catalogs/vi.json.

It uses Stet's look, dialogs, menus, tabs, shortcuts, icons, data tables, sortable list and undo. These parts were left:

- **Sortable's board** lets a card be dropped at any position and announces that, but here the rules choose the position and may refuse the move. The lanes use only its `dragging`.
- **Toasts** go away, but an announcement has to stay until the next one, for someone who reads slowly with a magnifier.
- **The combobox** isn't needed, since a team is short enough for a plain select, and skills for six checkboxes.
- **Tooltips** aren't needed, since each button shows its key.
