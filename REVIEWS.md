# Reviews

## 2027-01-08, at 67edebc

Two bugs, of which the first loses data. I found none in who is called or counted.

### Bugs

**1. Once the notice of a failed save has been dismissed, later saves fail without a word.**

- *Input.* Have a council that fills the browser's storage. Mine had 35 members, 150 candidates, 152 held meetings and a planned one. Press **Mark all as sent**, which gives "Your changes couldn't be saved on this device", and press **Dismiss**. Then record the meeting as held, add an absence, plan another meeting, and reload. In a page test, `werk_nord()` with `tab.set_storage_full(true)`, any change, "Dismiss" and then the roll call does the same.
- *Right answer.* The page says that those later changes weren't saved either. README.md has "The page says so if a save fails", and that's what tells the secretary to download a backup before closing the tab.
- *What it did.* No screen had any warning, and the meeting said "This meeting has been held. Its attendance is on record". After the reload the meeting was only planned, and its roll call, the absence and the new meeting were gone.

**2. For up to five minutes after the date changes, a correction gets an earlier day.** This one is small.

- *Input.* Open a held meeting on March 1 at 09:03, leave the tab open, and correct an answer on March 2 at 00:02. The likelier way is a computer that wakes with the tab open. For that I moved Chromium's clock from Friday, January 8 to Monday, January 11, and saved a correction a minute later.
- *Right answer.* March 2, and January 11. README.md has "A correction has the day on which it was saved", and that day is printed on the attendance list.
- *What it did.* It listed the corrections under "Mar 1, 2027" and "Jan 8, 2027", and they keep those days. Just after that jump it also refused to record Monday's meeting, with "A meeting can't be recorded before its day."

### For the owner to decide

README.md names each of these. I tried them, and they could hurt a user. The names are written as in TICKET.md, and Werk Nord is its council.

- **A large council runs out of room within its term.** With 35 members, 150 candidates, 8 departures, and 7 absences and 25 items a meeting (4 of them with someone away), the storage was full after 152 meetings, where README.md says some 190. That's three years of weekly meetings. There's no warning beforehand, and no way to put old records aside.
- **Undo withdraws a record unseen.** Record a meeting, go to Absences and press Undo. Nothing on that screen changes, and nothing asks. After the next change, Redo can't bring the roll call back.
- **A meeting that had a quorum can open on "Quorum not met".** Take Anna\*, Axel\*, Anton\*, Arne, Alma, and one item that involves Anna and Axel. Three people attend all of it, and the item has 3 of 3. The meeting as a whole, which is shown first, has "1 of 3 present, Quorum of 2 not met".
- **Five people at a table of five can't always be recorded.** In Werk Nord with no minimum, Axel and Anton are ill, so Arne sits for Axel and Alma for Anton. Arne doesn't come, and Anton comes after all. The roll call is refused until Alma or Anton is put down as not there, and the record then has 4.
- **A member who was "away for this item" can't come after all.** If two of three were expected late and came on time, the roll call can't count them for item 1, which has "No quorum". Once it's recorded, the only way out is to withdraw the record.
- **A new rule unseats someone who has moved up.** In Werk Nord with no minimum, Anna resigns, and Arne moves up and sits at a held meeting. Entering a minimum of 2 makes him "Substitute 1" again and Alma the member, without asking.
- **The minimum can cost a turn while a seat stays empty.** A has Anna\*, Axel\*, Arne, Alma, and B has Bert\*, with a minimum of 1, "Look on the other lists" and "Leave the seat empty". With Anna and Bert ill, Arne is passed over and 2 of 3 seats are filled. Arne for Anna and Alma for Bert would meet the minimum too.
- **Seats that are empty for good count toward the quorum.** With two of five gone and no successors, one illness gives "Quorum of 3 not met", though two of the three members are there.
- **A second damaged save replaces the first without asking,** though the first may be the real council and the second only the example.

### What I tried

All but a few page tests ran on the built site in Chromium.

- 290 drawn councils, with tied votes, departures, absences, items and every setting of the rules, each taken through a drawn roll call. The seats for the day and for each item agreed with a separate model of the plain order, or differed only as the minimum allows. Each item's count, the signature lines and **Substitutes** agreed with a plain count.
- Two tabs with the same roll call open, a tab that was frozen or left and returned to while another saved, Undo after that, and double clicks. A failed save and a damaged one, each kept overnight.
- Seven tampered backups, all refused. Years from 1 to 20270, numbers in English and German spelling, a name that's typed but not picked, and pasted lists with quotes, tabs and namesakes.
- Councils of 15 and 35 members with 160 to 230 meetings, where each screen and save took under a second. The larger one's attendance list printed whole on three pages.

## 2027-01-08, second review, at 07afb4d

One more bug, which loses saved data. The code hasn't changed since the first review, so its two bugs are still open.

### Bug

**3. After a failed save, Undo erases what another tab has saved since.**

- *Input.* Have a council that has room left for a small change, but not for another record. Mine had 35 members, 150 candidates and 222 held meetings, which left 20 KB. Open it in two tabs. In the first, record today's meeting as held, which gives "Your changes couldn't be saved on this device". In the second, correct last week's attendance and add an absence. Both are saved, and are still there after a reload. Go back to the first tab, and press Undo to take back the record that didn't fit.
- *As a page test.* Open `werk_nord()` in two tabs. In the first, call `set_storage_full(true)`, choose "Stay on the list", and call `set_storage_full(false)`. Record the meeting in the second. Then press Undo in the first, and reload the second.
- *Right answer.* The second tab's work stays. Undo may take back the first tab's own change, or be disabled, as it is after another tab's save when no save has failed. README.md says that Undo can take back a correction without asking, but here it removed changes that its tab had never made or shown.
- *What it did.* The correction and the absence were gone from the save, and the member who hadn't come had attended "The whole meeting" again. The warning went away, and Undo was disabled in the second tab. In the page test, the meeting was only planned again. Even before the Undo, a tab whose save had failed didn't show the other's later changes, and a backup from it didn't have them.

### For the owner to decide

These could hurt a user, though none breaks a written rule.

- **A repaired save can't be restored.** The warning keeps a damaged save "since someone may be able to repair it". I cut off a save's last character, downloaded it, put the character back and named the file .json. **Restore a backup** said "That file isn't a backup from this page". A save is laid out differently from a backup, and neither the page nor README.md says so.
- **A substitute who was invited and came can't always be recorded.** In Werk Nord, mark all as sent, and delete Anton's absence. Arne's letter is now "To withdraw". If nobody tells either of them, Arne comes and Anton doesn't. The roll call flags Anton, but doesn't have Arne or mention his invitation, and **Substitutes** leaves out that meeting for him.
- **A meeting doesn't warn that a list isn't in the order of its votes.** Add Arne with 12 votes and then Alma with 40. Lists warns of it, but the meeting calls Arne as "Next in line", with no warning.
- **A number that's typed under Rules is dropped by Back or a reload.** The screen has no Save button. I changed the minimum from 2 to 3 and went back without leaving the field. It stayed 2, with no notice.
- **The attendance list of a meeting with no agenda doesn't give its count or quorum.** With 2 of 5 present, it doesn't say "no quorum", as it would for an item.

### What I tried

All but the page test above ran on the built site in Chromium.

- The words on the screen and in the letters, for 150 drawn councils. All 1,290 reasons were true, as were the sentences on which list was asked, and the quotients were rightly divided and ordered. All 1,154 letters went to the right people for the right items. After the absences changed, each was rightly "Sent", "Send again", "To send" or "To withdraw".
- Killing the browser a second or two after a save, with a small council and one of 5 MB. Nothing was lost.
- Restoring a backup after declining it once, Undo and Redo of that, a backup of 5 MB, and one with a byte-order mark and Windows line ends.
- Typing dates, times and an address with umlauts key by key. Enter, Tab and Escape in the name picker, reordering by mouse and by keyboard, and a mail link with `&`, `%`, `+` and `#`. Overlapping absences, 2^56 votes, odd addresses, and Back while a question is open.
- The attendance list printed from a phone's screen in dark mode, with a very long name. One substitute's 120 meetings printed on five pages, and a correction made at 360 by 640.
- A year of weekly meetings planned ahead, for 35 members with some 30 departures and 450 absences. Each screen took under a second.
