# Reviews

## 2027-01-08, at 67edebc

Two bugs, of which the first loses data. I found none in who is called or counted.

### Bugs

**1. Once the notice of a failed save has been dismissed, later saves fail without a word.**

- *Input.* Have a council that fills the browser's storage. Mine had 35 members, 150 candidates, 152 held meetings and a planned one. Press **Mark all as sent**, which gives "Your changes couldn't be saved on this device", and press **Dismiss**. Then record the meeting as held, add an absence, plan another meeting, and reload. In a page test, `werk_nord()` with `tab.set_storage_full(true)`, any change, "Dismiss" and then the roll call does the same.
- *Right answer.* The page says that those later changes weren't saved either. README.md has "The page says so if a save fails", and that's what tells the secretary to download a backup before closing the tab.
- *What it did.* No screen had any warning, and the meeting said "This meeting has been held. Its attendance is on record". After the reload the meeting was only planned, and its roll call, the absence and the new meeting were gone.

**2. For up to five minutes after the date changes, a correction gets an earlier day.** This one is small.

- *Input.* Open a held meeting on March 1 at 09:03, leave the tab open, and correct an answer on March 2 at 00:02. The likelier way is a computer that wakes with the tab open. For that I moved Chromium's clock from Friday, January 8 to Monday, January 11, and saved a correction a minute later.
- *Right answer.* March 2, and January 11. README.md has "A correction has the day on which it was saved", and that day is printed on the attendance list.
- *What it did.* It listed the corrections under "Mar 1, 2027" and "Jan 8, 2027", and they keep those days. Just after that jump it also refused to record Monday's meeting, with "A meeting can't be recorded before its day."

### For the owner to decide

README.md names each of these. I tried them, and they could hurt a user. The names are written as in TICKET.md, and Werk Nord is its council.

- **A large council runs out of room within its term.** With 35 members, 150 candidates, 8 departures, and 7 absences and 25 items a meeting (4 of them with someone away), the storage was full after 152 meetings, where README.md says some 190. That's three years of weekly meetings. There's no warning beforehand, and no way to put old records aside.
- **Undo withdraws a record unseen.** Record a meeting, go to Absences and press Undo. Nothing on that screen changes, and nothing asks. After the next change, Redo can't bring the roll call back.
- **A meeting that had a quorum can open on "Quorum not met".** Take Anna\*, Axel\*, Anton\*, Arne, Alma, and one item that involves Anna and Axel. Three people attend all of it, and the item has 3 of 3. The meeting as a whole, which is shown first, has "1 of 3 present, Quorum of 2 not met".
- **Five people at a table of five can't always be recorded.** In Werk Nord with no minimum, Axel and Anton are ill, so Arne sits for Axel and Alma for Anton. Arne doesn't come, and Anton comes after all. The roll call is refused until Alma or Anton is put down as not there, and the record then has 4.
- **A member who was "away for this item" can't come after all.** If two of three were expected late and came on time, the roll call can't count them for item 1, which has "No quorum". Once it's recorded, the only way out is to withdraw the record.
- **A new rule unseats someone who has moved up.** In Werk Nord with no minimum, Anna resigns, and Arne moves up and sits at a held meeting. Entering a minimum of 2 makes him "Substitute 1" again and Alma the member, without asking.
- **The minimum can cost a turn while a seat stays empty.** A has Anna\*, Axel\*, Arne, Alma, and B has Bert\*, with a minimum of 1, "Look on the other lists" and "Leave the seat empty". With Anna and Bert ill, Arne is passed over and 2 of 3 seats are filled. Arne for Anna and Alma for Bert would meet the minimum too.
- **Seats that are empty for good count toward the quorum.** With two of five gone and no successors, one illness gives "Quorum of 3 not met", though two of the three members are there.
- **A second damaged save replaces the first without asking,** though the first may be the real council and the second only the example.

### What I tried

All but a few page tests ran on the built site in Chromium.

- 290 drawn councils, with tied votes, departures, absences, items and every setting of the rules, each taken through a drawn roll call. The seats for the day and for each item agreed with a separate model of the plain order, or differed only as the minimum allows. Each item's count, the signature lines and **Substitutes** agreed with a plain count.
- Two tabs with the same roll call open, a tab that was frozen or left and returned to while another saved, Undo after that, and double clicks. A failed save and a damaged one, each kept overnight.
- Seven tampered backups, all refused. Years from 1 to 20270, numbers in English and German spelling, a name that's typed but not picked, and pasted lists with quotes, tabs and namesakes.
- Councils of 15 and 35 members with 160 to 230 meetings, where each screen and save took under a second. The larger one's attendance list printed whole on three pages.
