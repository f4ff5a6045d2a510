# Reviews

What's been mended since is taken out, and the rest keep their numbers.

## 9 January 2027, of 1e6d4f8

I drove the built page in Chromium, with its clock set by the script. I tried marking all (ticks, changes
of day, 60 pledges, a phone's screen), correcting entries in both orders, gatherings 1 to 8 weeks apart,
double clicks and taps, two tabs, full storage, damaged backups, and odd names, numbers and years. In
130 random steps, the tiles always agreed with a separate count of the record. With 200 members, 22,000
entries and a goal of 99, no click took a second. I didn't try a real phone or another browser.

Each case below starts from a new record, by hizb, on 1 March 2027.

### Bugs, worst first

**4. Names that differ only in the shape of an apostrophe can be two members.**

- *Input:* add `'Umar Ba`, and then `‘Umar Ba` (U+2018, which smart quotes give at the start of a word).
- *Right:* it's refused, as `’Umar Ba` is. README.md says that the shape makes no difference.
- *Seen:* both are added. So are `N'Diaye`, `N‘Diaye`, `N´Diaye` and ``N`Diaye``, as four members.

**5. Undoing a pledge's own Recited doesn't name the day.**

- *Input:* pledge Hizb 1 for Cissé, press its **Recited**, and then Undo.
- *Right:* it ends "That was for Mar 1, 2027." README.md says that Undo gives an entry's day.
- *Seen:* "Undone: Cissé recited Hizb 1."

### For the owner to decide

README.md allows each of these, but they could hurt a user.

- **Should an old recitation settle a newer pledge?** Awa has Hizb 5 logged for 20 February, with no
  pledge, and has now pledged it for 15 March. Correcting the old entry to 21 February, in either order,
  takes away that pledge, and nothing says so.
- **Should marking all start on a goal's day, if that has just gone by?** With a goal covered for
  8 March, and one other pledge due on the 9th, the dialog starts at the 9th on that day. Logging it as
  it stands gives "The goal wasn't met, with 60 hizb missing." Only Undo, or correcting each entry, mends it.
- **Should marking all list pledges that were finished early?** Move a gathering from 8 to 7 March,
  after sharing out. The goal is uncovered, as README.md says. But marking all for the 7th also lists
  nothing, so each has to be typed, or else pressed on the day itself, for the goal to be met.
- **Should taking over a special effort raise a pace?** Binta, a newcomer at 1 hizb a week, takes over
  Awa's 20 hizb for a goal, and finishes them with her own. She's proposed 21 hizb for the next week.
- **Should a fortnightly lodge's shares still shrink?** Sharing out three days ahead, a member who did
  4 hizb a fortnight is proposed 2, 1½, 1½, 1 and then ½.
- **Should a slip in the year be asked about?** A recitation for 1027 is accepted, and goes ahead of
  later ones. A pledge for 8 March 2028 is accepted too, and the message says "by Mar 8", with no year.
- **Should a tab that couldn't save recover?** If another tab saves after that, the first never shows
  that work, and stops saving, even once there's room. It does keep its warning up, but each tab then has
  entries that the other lacks, and a reload loses the unsaved ones.

## 9 January 2027, a second review, of a410acd

The code hadn't changed since the first. I drove the built page in Chromium, and
looked where that review didn't. I found two small bugs, and no wrong count of a reading.

On 150 random records, by hizb and by juz, the page agreed with a separate model of the paces, the
shares, sharing out the rest, the readings named, the forecast and the message's last line. I also tried
killing the browser just after a save, blocked storage, a server that hangs, fails or is a captive
portal, Back and Forward, held keys, restoring a backup with the other numbering and undoing that, six
time zones and languages, dates typed key by key, odd portion numbers and addresses, and screens down to
320 pixels wide. I didn't try a real phone or another browser.

Each case starts from a new record, by hizb, on 1 March 2027.

### Bugs, worst first

**6. After an Undo, the next member's dialog opens by itself, and further typing renames them.**

- *Input:* on Members, add `Bnta`, open her card, and press **Undo** on the toast, which is inside the
  dialog. The dialog goes. In the form for a new member, type `Binta`, Enter, `Cheikh`, Enter.
- *Right:* two members, Binta and Cheikh, since nobody's card was opened again.
- *Seen:* Binta's dialog opens as she's added, and takes the focus. The lodge ends with one member,
  `BintaCheikh`.

### For the owner to decide

README.md allows each of these, but they could hurt a user. The first two start with Awa, Binta and
Cheikh, and a goal of one reading, "Gamou", for 8 March, with the rest shared out.

- **Should one reading meet two goals?** Log the proposals. On 9 March, before marking all, set a goal of
  one reading for a funeral on the 16th. It counts from reading 1, as its dialog says. Marking all for
  8 March then gives "The goal is met", though nothing was recited for the funeral.
- **Should resting drop a raised amount?** Let Awa rest before the proposals are logged. She's still
  proposed Hizb 41–60, her row doesn't say that she's resting, and "The proposals cover the goal."
- **Should part of a special effort lower a pace?** A newcomer, at 1 hizb a week, is given 20 hizb for a
  goal, and recites 5 of them that week. Her pace becomes "about ¼ hizb a week".
- **Should a pledge that's handed back be one pledge?** Hand Awa's Hizb 5 to Binta, and then back. Awa
  has two rows for it. **Recited** on the one that was handed on leaves the other awaited, so one
  recitation can be logged twice.
- **Should searching find a portion inside a range?** In the example lodge, searching the Log for
  `Hizb 33` finds nothing, though Cheikh's Hizb 31–35 is there. Nor does `Reading 4`, or `Late` on Pledges.
- **Should the form keep an earlier day for the next entry?** Log one entry for 20 February. The next
  member's starts on that day too, and the toast names no day.
- **Should a large record that can't be read hold up saving?** With 2.7 MB of unreadable saved text, a
  change isn't saved. The page does warn of that, and keeps the old text, but a reload loses the change.
  I didn't try restoring a backup in that state.
