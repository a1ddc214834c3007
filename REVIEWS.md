# Reviews

The three bugs below have since been fixed, and so have points 4 and 8. The owner left the other points as they are. README.md says what holds today.

## 2027-01-09, after "Give a client 15 minutes more"

I read the code and worked the built page in Chromium, in Vietnam's time zone. I found one bug, which is about speed. I found no wrong turn, wrong pay or lost change.

**Tried:** M when held, overdue, undone, before a booking and for a kept therapist. Held Enter, and double clicks. The party form at six window sizes, in both languages. Odd names and dates, and the spreadsheet. A frozen tab, going back to the other language, a browser killed just after a change, and the previous version both open beside this one and put back. Boards with up to 1,040 bookings. About 1,600 random steps with parties, M, Undo and a jumping clock, checking each start, each addition, the announcements and the focus. I had no real screen reader.

### Bug: with many bookings, one client who waits for someone away freezes the page

**Input.** There are 20 therapists who give everything. One is away, and the rest are with clients. Each has one 60-minute booking on each of the next 30 days, and none today. The queue has a client who asks for the one who is away, then 10 ordinary clients, then a party of three, all for 60 minutes of body massage. I wrote this board into storage, but the forms allow all of it.

**Right answer.** Keys are answered about as fast as they are without that first client. That client can't start, and no booking is today's, so nobody's wait depends on either. Someone who works by ear can't tell a frozen page from a missed key.

**What it did.** The waits were the same, but it took about 25 times as long:

| Board | M | A walk-in: N, a name of 8 keys, Enter | Frozen as the minute changes |
|-|-|-|-|
| That one, without the first client | 0.4 s | 1.4 s | 0.5 s |
| That one | 11 s | 29 s | 13 s |
| The same with 12 therapists and 5 ordinary clients | 2.5 s | 9 s | 3.5 s |

With 20 therapists, 52 bookings each and 20 ordinary clients, M took 26 seconds and E took 24. With 12 therapists and 5 bookings each, M took 0.2.

### For the owner to decide

I saw each of these. Most are limits that README.md gives, and they're here because they could hurt someone.

1. **Putting the previous version back strands the real board.** After one M, that version opens a practice day. Move a card there and return to this version: it's still the practice day, and says that the board couldn't be read. The text is kept aside, but nothing on the page brings it back, and there's no backup. An old tab that's merely left open loses nothing, since it can't save. But it says "this is a practice day" while it goes on showing the real team, out of date.
2. **Minutes that M refuses go unpaid, even if they're given.** Dũng begins Chị Hạnh at 9:45, and has another booking at 10:55, so M is refused. If he works until 11:00 anyway, that booking waits just the same, and he is paid 60 minutes for 75. This bears on the open question in README.md.
3. **An M on the wrong card may be beyond mending.** Undo is the only way to shorten a treatment. Six minutes later it's too late, and key 3 at 9:20 pays Lan 75 for her 60. With a second tab open, Undo was gone after one minute, when Minh's rest ended. **Client left early** pays just the minutes worked, if someone remembers to use it.
4. **"Time is up" can go unsaid.** Press M on Lan at 9:18, and Undo at 9:22. The page says "Now Lan is with a client until 9:20.", and never announces that her time is up. Nor is it said again after an M at 9:36, which leaves her a minute over.
5. **Names that sound the same are accepted.** "Hòa" and "Hoà", two usual spellings of one name, can both join, and so can "Lan Anh" with one space and with two. Announcements go by name alone. Someone who is removed and added again is a new person, with no rest owed, and P then reads both "Lan 120" and "Lan 0".
6. **A date that's wrongly ahead drops bookings for good,** as you've confirmed. One day ahead lapsed Chị Hạnh's booking, and kept Lan resting until the next day once the date was put right. She was refused with "Lan has to rest until 9:10.", which doesn't say that it's tomorrow's.
7. **At 200% zoom, the party form's preview and button are out of sight again.** A window of 1280 by 800 is then 400 high, and the whole form scrolls. They stayed in view at 150%.

## 2027-01-09, a second look at the same code

I worked the built page in Chromium 156, looking where the review above didn't. I found two more bugs. The one above is still open, since no code has changed.

**Tried:** a key pressed just as a second tab's clock changes the board. Where each dialog puts the focus in a short window. A browser that's killed and reopened after a rest has ended. Storage that's full or blocked. A board left overnight, a change of time zone, and summer time. Up to 12 waiting parties of four with 30 therapists, where no key took over 0.4 s. Bursts of keys, Caps Lock, and a name that's being composed as news comes. Touch, high contrast, and the site in a subfolder. Setting the line by keyboard while another tab changes it. What the cards and the voice say. I had no real screen reader, voice or Vietnamese keyboard.

### Bug: a second tab that's merely open can erase a change that has been announced

**Input.** A real board is open in two tabs, and nobody touches the second. Lan is with a client until 9:01, and Minh's rest ends at 9:01. In the first tab, press 3 on Lan's card, or send a walk-in, just as the clock turns 9:01.

**Right answer.** The change stays, and Minh's rest ends too. Nobody undid it, and README.md allows two tabs.

**What it did.** It said "Lan finished, 60 paid minutes. Resting until 9:10.", and a moment later "The board was changed in another tab. Lan is with a client until 9:01." The saved board had no record of that work. With a walk-in, it said "Hoa takes client 51: body massage, 60 minutes, until 10:00.", and then "The board was changed in another tab. Hoa is available." The client was on no card, and not in the diary. Hoa had her old place in line, and Undo said "There's nothing to undo." Nothing says that a change was lost, and whoever heard the first sentence may have left the desk.

**It's rare.** I aimed 78 keys at the 0.3 seconds on either side of the minute, and 11 were lost. Those came from about 70 ms before it to 30 ms after, with 3,000 treatments on record, and within 10 ms with ten. With the second window minimized, 1 of 23 was lost. I set both tabs' clocks to just before 9:01, and let them run.

### Bug: in a laptop's window, the walk-in form opens with the focus on no field

**Input.** Open the practice day at 9:00 in a window of 1366 by 728, which leaves the page 641 pixels of height. Press N. At that width, any page from 480 to 671 high does the same. So do 1280 by 800 at 150% zoom, a phone's 390 by 800, key 2, and the Vietnamese page.

**Right answer.** The focus is on the first treatment, as it is in a taller window. The board is keyboard-first, and someone who can't see the window can't tell why the same keys do something else. The version before added minutes (2f77ddc) gets it right at 1366 by 650.

**What it did.** The focus is on the box around the fields. A screen reader is given its name as "Treatment Length in minutes Asks for Whoever's turn it is Client's name, if given Add a companion". Enter does nothing there, and each field is one Tab further away:

| Keys | Page 800 high | Page 650 high |
|-|-|-|
| N, Enter | Tuấn takes a body massage of 60 minutes | Nothing happens, and nothing is announced |
| N, Right, Enter | Mai takes a foot massage of 60 minutes | Nothing happens, and nothing is announced |
| N, Tab, Right, Enter | Tuấn takes a **body massage of 90** minutes | Mai takes a **foot massage of 60** minutes |

### For the owner to decide

I saw each of these, on the practice day opened at 9:00. They're numbered on from those above.

8. **A request by name hides why someone was skipped.** A body massage at 9:00 passes over Dũng, for his booking. At 9:06 Chú Khoa starts with Minh, whom he asked for, which uses no turn. Shift+Y on Dũng now says "Dũng wasn't the one asked for.", and Y gives only that request. The real reason is left to the diary. In a party, a request passes over nobody.
9. **A card shows Next turn, but doesn't say it.** Mai's is read as "Mai. Available. Place 1 in line.", and then her skills, just as it would be without the mark. Only T tells a listener.
10. **The browser's own voice isn't enough to work by.** It speaks announcements alone. The arrows, a card's menu and the walk-in's preview are silent, so a key may go to the wrong card. When storage is full it says "Tuấn takes client 8", but not "Your changes couldn't be saved on this device.", and a reload loses that client. A screen reader does get that warning. With two tabs open, both speak each change.
11. **A card that's left with a client overnight keeps yesterday's booking.** Finish Hoa at 8:00 the next day, and it says "The booking for Anh Bình at 11:00 has to wait until 8:10.", with no date. Once rested, she is still held for him, and a hot-stone client is told "About 100 minutes". Key 2 then begins his booking, and finishing it pays 90 minutes. T does give the date, and canceling the booking is the way out.
12. **A longer house rest doesn't reach bookings that are already made,** as the Team screen says. With the rest set to 30, Dũng got 10 minutes after Chị Hạnh. Bookings can be a year ahead.
13. **In high contrast, the Bookings timeline has no bars,** so everyone without a booking looks free. The cards' progress bars go too, but the cards are still clear.
