# Reviews

## 2027-01-09, after "Give a client 15 minutes more"

I read the code and worked the built page in Chromium, in Vietnam's time zone. I found one bug, which is about speed. I found no wrong turn, wrong pay or lost change.

**Tried:** M when held, overdue, undone, before a booking and for a kept therapist. Held Enter, and double clicks. The party form at six window sizes, in both languages. Odd names and dates, and the spreadsheet. A frozen tab, going back to the other language, a browser killed just after a change, and the previous version both open beside this one and put back. Boards with up to 1,040 bookings. About 1,600 random steps with parties, M, Undo and a jumping clock, checking each start, each addition, the announcements and the focus. I had no real screen reader.

### Bug: with many bookings, one client who waits for someone away freezes the page

**Input.** There are 20 therapists who give everything. One is away, and the rest are with clients. Each has one 60-minute booking on each of the next 30 days, and none today. The queue has a client who asks for the one who is away, then 10 ordinary clients, then a party of three, all for 60 minutes of body massage. I wrote this board into storage, but the forms allow all of it.

**Right answer.** Keys are answered about as fast as they are without that first client. That client can't start, and no booking is today's, so nobody's wait depends on either. Someone who works by ear can't tell a frozen page from a missed key.

**What it did.** The waits were the same, but it took about 25 times as long:

| Board | M | A walk-in: N, a name of 8 keys, Enter | Frozen as the minute changes |
|-|-|-|-|
| That one, without the first client | 0.4 s | 1.4 s | 0.5 s |
| That one | 11 s | 29 s | 13 s |
| The same with 12 therapists and 5 ordinary clients | 2.5 s | 9 s | 3.5 s |

With 20 therapists, 52 bookings each and 20 ordinary clients, M took 26 seconds and E took 24. With 12 therapists and 5 bookings each, M took 0.2.

### For the owner to decide

I saw each of these. Most are limits that README.md gives, and they're here because they could hurt someone.

1. **Putting the previous version back strands the real board.** After one M, that version opens a practice day. Move a card there and return to this version: it's still the practice day, and says that the board couldn't be read. The text is kept aside, but nothing on the page brings it back, and there's no backup. An old tab that's merely left open loses nothing, since it can't save. But it says "this is a practice day" while it goes on showing the real team, out of date.
2. **Minutes that M refuses go unpaid, even if they're given.** Dũng begins Chị Hạnh at 9:45, and has another booking at 10:55, so M is refused. If he works until 11:00 anyway, that booking waits just the same, and he is paid 60 minutes for 75. This bears on the open question in README.md.
3. **An M on the wrong card may be beyond mending.** Undo is the only way to shorten a treatment. Six minutes later it's too late, and key 3 at 9:20 pays Lan 75 for her 60. With a second tab open, Undo was gone after one minute, when Minh's rest ended. **Client left early** pays just the minutes worked, if someone remembers to use it.
4. **"Time is up" can go unsaid.** Press M on Lan at 9:18, and Undo at 9:22. The page says "Now Lan is with a client until 9:20.", and never announces that her time is up. Nor is it said again after an M at 9:36, which leaves her a minute over.
5. **Names that sound the same are accepted.** "Hòa" and "Hoà", two usual spellings of one name, can both join, and so can "Lan Anh" with one space and with two. Announcements go by name alone. Someone who is removed and added again is a new person, with no rest owed, and P then reads both "Lan 120" and "Lan 0".
6. **A date that's wrongly ahead drops bookings for good,** as you've confirmed. One day ahead lapsed Chị Hạnh's booking, and kept Lan resting until the next day once the date was put right. She was refused with "Lan has to rest until 9:10.", which doesn't say that it's tomorrow's.
7. **At 200% zoom, the party form's preview and button are out of sight again.** A window of 1280 by 800 is then 400 high, and the whole form scrolls. They stayed in view at 150%.
