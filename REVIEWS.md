# Reviews

## 9 January 2027, of 1e6d4f8

I drove the built page in Chromium, with its clock set by the script. I tried marking all (ticks, changes
of day, 60 pledges, a phone's screen), correcting entries in both orders, gatherings 1 to 8 weeks apart,
double clicks and taps, two tabs, full storage, damaged backups, and odd names, numbers and years. In
130 random steps, the tiles always agreed with a separate count of the record. With 200 members, 22,000
entries and a goal of 99, no click took a second. I didn't try a real phone or another browser.

Each case below starts from a new record, by hizb, on 1 March 2027.

### Bugs, worst first

**1. Correcting an entry makes its finished pledge late, and takes away a later one.**

- *Input:* Awa pledges Hizb 5 for 8 March, and it's logged on that day. On 9 March she pledges Hizb 5
  again, for 15 March. To correct the first day, log her Hizb 5 for 7 March, and strike out the entry
  for 8 March.
- *Right:* her one pledge is still due on 15 March. README.md says to correct "in either order", and
  that it "reopens nothing that was recited". Striking out first does give that.
- *Seen:* the pledge for 15 March is gone, with no word of it, and the one for 8 March is back, as
  **Late**. **Mark all as recited…** offers it ticked, and logs it with no question, so her one
  recitation counts toward readings 1 and 2. The wrong pledge is also left if she had both pledges
  from the start, and the entry is corrected straight away.

**2. A member who recites just what's proposed, for a gathering some weeks off, is then proposed up to
eight times their pace.**

- *Input:* Awa has 2 hizb logged for each of the eight Mondays up to 1 March. Set the gathering to
  26 April, and log her proposal of 16 hizb. On that day, mark all as recited, and type 3 May for the
  next gathering.
- *Right:* 2 hizb, since she's never done other than 2 a week, and SPEC.md asks for portions "suited to
  each member's usual pace".
- *Seen:* 16 hizb for that one week, and her dialog says "about 16 hizb a week".
- *Also:* a newcomer, at 1 hizb a week, whose lodge shares out and marks all at each gathering, is
  proposed 4, 16, 10 and 13 hizb if they're four weeks apart. If they're two apart, it's 2, 4, 3 and 3.
- These figures do follow README.md's steps for a pace, so mending this changes those. Its limits only
  warn of shares that shrink and of uneven logs, and it advises moving the gathering to plan further off.

**3. For up to a minute after the date changes or the device wakes, Recited logs for the old day.**

- *Input:* Awa pledges Hizb 1–60 for a goal on 4 March. Leave the Pledges screen open on 1 March, and
  wake it on 6 March. Press **Recited** 15 seconds later. To stand in for sleep, I froze the tab and
  moved its clock, but not its timers.
- *Right:* an entry for 6 March, since "a pledge's own **Recited** logs it for today", and a goal that
  wasn't met.
- *Seen:* the pledge isn't shown as late, the entry is for 1 March, and "The goal was met." The toast
  names no day. With no sleep, pressing it at 00:00:15 on 9 March logs it for 8 March.

**4. Names that differ only in the shape of an apostrophe can be two members.**

- *Input:* add `'Umar Ba`, and then `‘Umar Ba` (U+2018, which smart quotes give at the start of a word).
- *Right:* it's refused, as `’Umar Ba` is. README.md says that the shape makes no difference.
- *Seen:* both are added. So are `N'Diaye`, `N‘Diaye`, `N´Diaye` and ``N`Diaye``, as four members.

**5. Undoing a pledge's own Recited doesn't name the day.**

- *Input:* pledge Hizb 1 for Cissé, press its **Recited**, and then Undo.
- *Right:* it ends "That was for Mar 1, 2027." README.md says that Undo gives an entry's day.
- *Seen:* "Undone: Cissé recited Hizb 1."

### For the owner to decide

README.md allows each of these, but they could hurt a user.

- **Should an old recitation settle a newer pledge?** Awa has Hizb 5 logged for 20 February, with no
  pledge, and has now pledged it for 15 March. Correcting the old entry to 21 February, in either order,
  takes away that pledge, and nothing says so.
- **Should marking all start on a goal's day, if that has just gone by?** With a goal covered for
  8 March, and one other pledge due on the 9th, the dialog starts at the 9th on that day. Logging it as
  it stands gives "The goal wasn't met, with 60 hizb missing." Only Undo, or correcting each entry, mends it.
- **Should marking all list pledges that were finished early?** Move a gathering from 8 to 7 March,
  after sharing out. The goal is uncovered, as README.md says. But marking all for the 7th also lists
  nothing, so each has to be typed, or else pressed on the day itself, for the goal to be met.
- **Should taking over a special effort raise a pace?** Binta, a newcomer at 1 hizb a week, takes over
  Awa's 20 hizb for a goal, and finishes them with her own. She's proposed 21 hizb for the next week.
- **Should a fortnightly lodge's shares still shrink?** Sharing out three days ahead, a member who did
  4 hizb a fortnight is proposed 2, 1½, 1½, 1 and then ½.
- **Should a slip in the year be asked about?** A recitation for 1027 is accepted, and goes ahead of
  later ones. A pledge for 8 March 2028 is accepted too, and the message says "by Mar 8", with no year.
- **Should a tab that couldn't save recover?** If another tab saves after that, the first never shows
  that work, and stops saving, even once there's room. It does keep its warning up, but each tab then has
  entries that the other lacks, and a reload loses the unsaved ones.
