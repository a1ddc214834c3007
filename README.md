# Fair Turns for Therapists

A turn board for a cooperative of blind massage therapists who run their own front desk. It shares out walk-in clients in turn, works entirely by keyboard, and says every change in a short sentence. It's in English and Vietnamese, has no server, and keeps everything in the browser.

It's written in Stet, whose pages are experimental. It has been tried only in Chromium, and not yet with a real screen reader or by a blind user. No native speaker has checked the Vietnamese.

    stet run --watch    # serves it at http://127.0.0.1:8080, with Node 22.15 or later
    stet prove          # proves the rules
    stet test           # runs the tests
    stet release        # writes a static site to site/dist, where index.vi.html is the Vietnamese

## Using it

A first visit opens a practice day, whose clock can be put forward. Choose **Use your own team** to begin a real board.

| Key | What it does |
|-|-|
| C, then the arrows | Goes to the cards, and between them |
| 1, 2, 3, 4 | Moves a card to Available, With a client, Resting or Away. Enter opens its menu, and it can be dragged too |
| N | Takes a walk-in, and says who would get them before you confirm |
| S | Starts the next waiting client |
| B | Makes a booking |
| T, E, P | Says whose turn it is, the expected wait, or today's paid minutes |
| Y, Shift+Y | Says why people were skipped at the last turn, or why this card's therapist last was |
| R, V | Says it again, or turns on the browser's own voice |
| Ctrl+Z, Ctrl+Shift+Z | Undoes or redoes, up to 20 changes |
| ?, Ctrl+K | Lists the keys and rules, or finds a command |

T names the first in line who could take some walk-in now, and that card alone is marked **Next turn**. They have to be available and rested, with room for 30 minutes and the house's rest before each of their bookings. A late client's booking counts, and waiting clients don't. The mark moves with the clock, in silence, and catches up within a second when the device wakes. T, like every command, reads the time afresh. A longer treatment, or one that they don't give, may still go to someone else.

T then reads the line, in which anyone available without that room is given with their earliest booking, as "Dũng, booked at 9:45", and with its date if that isn't today's. If some are available but none could start, it begins "Nobody can take a walk-in now." and no card is marked.

The other screens have the bookings, any day's paid minutes, a diary of every change, and the team.

## The rules

**Proved,** in site/src/rules:

- A walk-in goes to the first therapist in line who has the skill, is available and rested, and can finish and rest again before any booking. One who asks for someone by name goes to nobody else.
- Whoever has the next turn could take a 30-minute walk-in of any treatment that they give, and nobody ahead of them could take one of any length on the form. If nobody has it, nobody could.
- Whoever is skipped keeps their place. The one who takes the turn goes to the back, unless they were asked for by name and the house doesn't count that. Nothing else changes the order, except Undo, and adding, removing or moving someone on the Team screen.
- A change that's refused leaves the board as it was.
- No walk-in, or the rest after it, is planned across a booking. No two of a therapist's bookings overlap, rests included.
- Every treatment is followed by a rest. No move of a card shortens that rest, and no treatment begins during it.
- When a walk-in is started, nobody ahead of them in the queue could have been.
- A finished treatment pays the minutes sold, and one that's cut short pays the minutes worked, up to those sold. A therapist's total is the sum of the work that's counted, and nobody who did any is left out.

**Only tested:**

- Everything on the page: that each move is announced, that the focus stays with the moved card, the wording of each reason, and what the forms pass to the rules.
- That T and the mark show whoever has the next turn, and that a walk-in which is then sent really starts with them.
- That a client is started or queued whenever they should be. The search for a therapist is proved to miss nobody, but not the steps that call it.
- Expected waits, which are compared with a day that's played out minute by minute.
- Recording each finished treatment, choosing a day's work, and the sum for the whole team.
- When a booking lapses, Undo, saving, and two tabs open at once.

## Where the brief was silent

The owner has confirmed these:

- A request by name uses no turn, unless a house rule makes it count.
- Being away keeps a place.
- A late booked client gets their whole treatment.

These are the program's own choices:

- A booking uses no turn.
- Resting keeps a place too, and the line carries over from day to day. It can be set by hand, which the diary records.
- The rest is 10 minutes, unless the house rules change it, and runs from when the treatment really ends. The board counts whole minutes, so a rest can be up to 59 seconds short by a stopwatch.
- Only a rest ends by itself. The board says when time is up or a waiting client can start, and a person confirms it.
- A booked client can start up to 30 minutes early. A late one, or a treatment that runs over, can delay the next booking, and the board says so.
- A booking holds its therapist until it's begun or canceled, or until it lapses. It lapses once its whole length has passed since it was due, and since the rest after their last client ended, and never while they're with a client. Time away or on a break counts toward that. A later booking doesn't lapse before an earlier one.
- An expected wait assumes that everything runs to time, and that nobody who is away comes back.
- The six treatments are fixed. The last 3,000 finished ones and 1,000 diary entries are kept, so download the paid minutes that you need for longer.
- Undo takes a change out of the diary too. A reload, or a change in another tab, clears what can be undone.

## The code

In site/src, rules/ has the plain functions and their claims, words/ turns their results into sentences, state/ holds what's saved and what's announced, and views/ draws it. The Vietnamese is in site/catalogs/vi.json.

It uses Stet's look, dialogs, menus, tabs, shortcuts, icons, data tables, sortable list and undo. These parts were left:

- **Sortable's board,** for the lanes. It lets a card be dropped at any position and announces that, but here the rules choose the position and may refuse the move. The lanes use only its `dragging`.
- **Toasts,** since an announcement has to stay until the next one, for someone who reads slowly with a magnifier.
- **The combobox,** since a team is short enough for a plain select, and skills for six checkboxes.
- **Tooltips,** since each button shows its key.
