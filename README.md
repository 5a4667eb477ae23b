# Substitute Roll

This page is for the secretary of a German works council (Betriebsrat). It works out which substitutes have to be invited to each meeting and each agenda item, explains why anyone was passed over, and drafts the invitations. Afterward it records who really came. It has no server, and what you enter stays in your browser.

It applies the rules that you enter, and isn't legal advice. It's written in Stet, whose pages are experimental.

## Try it

With Stet and Node 22.15 or later, run this in the project's folder, and open http://127.0.0.1:8080.

    stet run --watch

The first visit shows a made-up council, which meets on Thursday of next week. The dates below are for a visit on March 1, 2027.

1. Press **See who sits, and why**.
2. Say that Murat Yilmaz is ill. Click his seat, choose **Is absent that day…**, set **Why** to "Illness", and press **Save**.
3. His seat now has "Klaus Neumann for Murat Yilmaz". The reason is below the table, with the two who were passed over:

       Murat Yilmaz            Thomas Berger   Had already moved up to the council
       Illness, Mar 11, 2027   Daniel Okafor   Training, Mar 9 to Mar 12, 2027
                               Klaus Neumann   Next in line on Gemeinsam stark.

4. Open **Invitations**, and choose Klaus Neumann. Copy his letter or open it in your mail program, and then press **Mark as sent**. It begins:

       Invitation: Regular meeting, 11 March 2027

       Dear Klaus Neumann,

       You are invited to this works council meeting as a substitute member.

       When: 11 March 2027, 09:30
       Where: Room 2.14

For your own council, press **Start your own**.

1. Under **Lists**, add each list and its votes, type or paste its candidates in order, and mark who was elected. Resignations go here too.
2. Under **Rules**, enter the gender minimum, and what happens when a list is exhausted. Backups are here too.
3. Under **Absences**, enter who is away, including substitutes.
4. Under **Meetings**, write the agenda, say who is personally involved in an item, send the invitations and print the attendance list.
5. After the meeting, press **Record as held**, and say in the roll call who really came. **Correct the attendance** changes those answers later.
6. **Substitutes** shows and prints when each substitute sat.

## Rules that always hold

`stet prove` proves these for every council and every setting of the rules, except where a rule says that it's tested or checked. [What's only tested](#whats-only-tested) has the gaps that they share.

### Who is called

Seats are filled in *rounds*. The *plain order* is how a round would be filled with no gender minimum.

- **Nobody fills two seats, and attendance never exceeds the council's size.**
- **Each round starts from the one before.** First, successors move up for those who have left since the election, in the order of their leaving. Substitutes then stand in for those who are absent that day, and further ones for those who can't sit for an item.
- **Nobody sits** who has left, is absent that day, or is involved in that item or away for it. Someone is in office through their last day, and an absence includes its first and last days.
- **No round unseats anyone who can sit.** A seat that it opens only stays empty if the rule on exhausted lists allows nobody who is free.
- **Nobody jumps the queue.** A seat goes to the first free substitute on its own list. After that the other lists are asked, by their next quotient or in the council's order, unless the rule is "Leave the seat empty". A seat that a list has lent counts toward its next quotient, though for a loan in an earlier round that's only tested.
- **A list fills its own seats before it lends,** even while the minimum is short. If someone is called to another list's seat, each seat of their own list that the round opened goes to someone from that list.
- **Only the gender minimum changes that order.** Someone of the minority may go ahead of those who aren't, if the minority ends that round with no more than its minimum. With "Stay on the list", they only go ahead of people on their own list.
- **Each turn lost to the minimum gains the minority a seat.** For each person whom the plain order would seat and who doesn't sit, at least one more of the minority does. Compared with that order, the minimum never leaves out anyone of the minority, and never leaves more seats empty.
- **A minimum that can't be met is approached as nearly as the rules allow.** A round only ends short if no free substitute of the minority could have had a seat that it gave to someone else or left empty. With "Stay on the list", only those on the list that filled the seat could have.
- **A substitute is skipped only for a recorded reason.** Each opened seat has one explanation. It names just those who were ahead of the one called, or all who could have had the seat if it stays empty. Each reason is true, and is a departure, absence or involvement that was entered, a seat that they already have, or the gender minimum.
- **Whoever is passed over for the minimum** was free to sit, isn't of the minority, and gets no seat in that round. More of the minority then sit than in the plain order, and no more than the minimum.
- **Later resignations never change a meeting.** A departure whose last day is the meeting's or later leaves its seats as they were.

### Who came

- **Nobody counts as present unless the record seats them and their latest answer has them there.** An item's count, quorum and gender figure are of exactly those people.
- **An excused member only counts if their latest answer says that they came after all,** and never for an item that they missed, are involved in or are away for. They then count once, in their own seat. The excused are just the members in office who have an absence that day, including those who have moved up.
- **A substitute who wasn't needed never counts as present,** and no member has that answer.
- **A seat has one person at a time, even while another is unoccupied.** That no member is present along with their substitute, for an item or at a meeting with no agenda, is checked on every save.
- **A meeting with no agenda counts each seat once.** It counts the member if they came after all, and otherwise whoever was called for the day, if they came.
- **A held meeting's verdicts as a whole never contradict its items'.** If it has an agenda, its figures are the lowest and the highest of its items' counts. The quorum and the minimum are met just if every item met them, and otherwise the verdict names just the items that didn't.
- **A roll call records its answers, and changes no seat, reason, absence, sent letter or other meeting,** even if a member came after all. If there's an agenda, missing all of one's items, or having none, is recorded as "Didn't come", or as "Excused" for an excused member. That each answer is for someone whom the record seats or excuses, and that somebody is present, is checked on every save.
- **A correction never changes who was called or why, and never loses an earlier answer.** It adds one entry to that meeting's roll call, with just the answers that changed. If none did, it adds nothing.
- **Someone is listed as a substitute for a meeting if, and only if, they were present at it as one.**

### What's kept

- **A held meeting only changes if its attendance is corrected or its record is withdrawn.** No change to the lists, absences, rules or other meetings alters or removes it.
- **Changing a meeting, recording it, correcting it or withdrawing its record never forgets a letter that was marked as sent,** and never counts another as sent.
- **It takes a yes to withdraw a record, to delete a meeting, or to replace a saved council** with a backup or a new one. That includes an example that has been changed.
- **It takes a yes to discard a damaged save,** unless a newer damaged save takes its place.
- **The page never shows an unsaved change without warning of it, and no tab erases work that it hasn't shown unless you agree.** This rule is only tested.

## The other rules

### How seats are filled

- A borrowed seat still belongs to the list that won it, which is asked first the next time.
- A list that fills all of its own seats may still lend someone who is ahead of those that it keeps.
- A tie between quotients goes by the order of the lists under Rules. The page draws no lots.
- When several seats are open, they're filled one by one, and the minimum only claims the last ones that it needs. If it may look on other lists, it falls first on a seat that the minority left and whose list is exhausted. Otherwise it falls on a seat whose list can supply someone, and of those on one that the minority left, and of those on the one with the lowest d'Hondt quotient.
- If the minimum can't be met, what can be reached of it falls first on seats whose own list is exhausted, so that one which would stay empty is used before anyone loses their turn. The page says that the minimum isn't met, and gives the number that was entered.
- Where that order would have a list lend and then lose a seat of its own, the list's open seats are filled before it lends, and the minimum falls on the remaining seats in the same way.
- The minimum outranks "Leave the seat empty" if it may look on other lists. With "Stay on the list", a borrowed seat can bear the minimum on the list that lends.
- Under each seat, those who were passed over because they already stand in for someone share one line, which is where the first of them would be.

### Names and forms

- Two people can't have the same name.
- A pasted line is refused if it has two different genders, email addresses or numbers.
- A form won't save if another tab has changed the same thing since it was opened. If it finds a save that its tab hadn't heard of, it asks you to try again.

### Letters and printouts

- Someone who would sit for no item isn't invited, and a substitute for single items is told only about those.
- Once a letter is marked as sent, the page tells you if it has to be changed or withdrawn.
- The letters and the attendance list share one choice of English or German. Both give the workplace's name as it is now, and neither says why anyone is absent.
- **Substitutes** goes by the meetings' days and times, and not by when they were recorded. It gives everyone their latest name, including those who were replaced. For someone who has been deleted that's the name they had then, which the save keeps if a record seats them. If an earlier version deleted them, it's the one in their latest record.

### The roll call

- It has everyone who is due an invitation. Each is "Present", "Didn't come", "Excused too late" or, if they're a substitute, "Not reached in time" or "Came, but wasn't needed". Someone who has moved up is a member.
- "Present" is preselected. But once any invitation is marked as sent, whoever got none is flagged and needs an answer. An invitation that has to be sent again still counts as one.
- Below them it has the excused members. Each is "Excused", which is preselected, or "Came after all", and none is flagged. A meeting at which nobody sits for any item can only be recorded if one of them came.
- Anyone who came can miss any of their own items. So a member and their substitute can each have the seat for different items, and the substitute is then listed under **Substitutes** for their own.
- Someone who wasn't present has no signature line, and that includes a substitute who wasn't needed.
- A correction has the day on which it was saved. That day, and whether a meeting's day has come, go by the device's date when you press the button.
- Undo takes a correction back. Who was called is only corrected by withdrawing the record or by undoing it, which drops all answers and corrections, and works the seats out again.
- In a record from before there were roll calls, everyone who was due an invitation was present. In any older record, an excused member is "Excused" until a correction says otherwise.

### The table and its figures

- The quorum is half of the seats entered under Rules, rounded up, even if some are empty for good.
- A planned meeting's figures as a whole are those of the day's seats. A held meeting's figures and warnings go by who was present. As a whole they give a range, as in "2 to 4 of 5 present", or one number if its ends are equal.
- The list of meetings says "No quorum" if an item had none, or if a meeting without an agenda had none.
- The table shows a member who came after all in their own seat, except for an item that they don't sit for, or that a substitute attended in their place.
- It has "Came, but wasn't needed" at the seat that the substitute was called to, below the member's name if the member came after all.
- For a held meeting as a whole, it has the holders of the day's seats who came at all, with each member who came after all in their substitute's place. That leaves out a substitute for single items, and a holder who sits for no item and so wasn't invited. So it can have fewer or more people than the figures do.

### When a change can't be saved

- The warning is on every screen, can't be dismissed and isn't printed. It offers a backup that has the changes. A reload drops them, even a held meeting's record.
- Each later change tries again to save everything. The warning goes once all that the tab shows is saved, which Undo can also bring about.
- If another tab saves in the meantime, the warning says so, and that a reload shows that version and drops this tab's changes. The two aren't merged. You can go on working in this tab, but it saves nothing and has no Undo or Redo, unless the other tab takes its work back.
- It only saves over the other's work if you restore a backup or start a new council, and agree to replace the council. Undo then brings back the other tab's version.
- The choice of language isn't part of the council or of a backup. If that can't be saved, there's only a notice.

### When a file can't be read

A save or a backup isn't read if any of these is so:

- It has more seats than the council's size, someone in two seats, two people or lists with one id, or a candidate on no list.
- A record's rounds differ in their number of seats, its items don't match its agenda, or it seats someone for an item that they're involved in or away for.
- It has an answer for someone, or about an item, that its record doesn't seat them for, even one that was corrected later. An excused member's seat is their own.
- It has an answer that no roll call would record, such as "Not reached in time" for a member or "Came after all" for anyone who wasn't excused.
- Its latest answers put two people in one seat, or it has answers at a meeting that hasn't been held.

Beyond that, a record's seats and reasons are taken as they were saved, since an earlier version may have worked them out differently.

If the browser's own save can't be read, the page warns you and shows the example, though a tab that was already open goes on showing its council. You can go on working. The warning stays on every screen, through changes, Undo, a restored backup, a new council and a reload, and isn't printed.

**Download the damaged save** gives the text, unchanged, as a file. **Discard it** removes the text and the warning, which Undo doesn't bring back. A text that leaves no room for the council is moved to the browser's larger storage for files.

## Limits

A secretary could run into each of these.

- **Only Lists warns that a list isn't in the order of its votes.** A meeting calls people in the order that was entered.
- **A number typed under Rules is only saved on Enter or on leaving the field.** Going back or reloading before that drops it.
- **Moving up isn't final.** It's worked out from the lists, departures and rules as they stand, so correcting one of those can change who has moved up. So does a new rule in the middle of a term.
- **A substitute can lose their turn while a seat stays empty.** With "Leave the seat empty", a minimum that can be met doesn't use the empty seat first if someone not of the minority left it.
- **No letter calls a meeting off.** Deleting one names those who were invited, so that you can tell them.
- **The roll call has only those whom the record seats or excuses.** It lacks a substitute whose letter should have been withdrawn, and can't count someone for an item that they were entered as away for.
- **The roll call never moves a substitute to another seat.** If their member came after all, they can't be counted in a seat that's unoccupied.
- **The attendance list of a meeting with no agenda gives no count or quorum.**
- **Undo doesn't ask.** It can take back a record, a correction or a new meeting, even from a screen that doesn't show it.
- **What the screens mark as today can be five minutes behind.**
- **A large council can run out of room.** A browser keeps about 5 MB for a site. Four years of weekly meetings for fifteen members take under half of that, but with departures, 35 members and 150 candidates can fill it after some 150 meetings. The page only warns you once a save has failed, and can't put old records aside.
- **A browser has no lock on its storage.** If two tabs save within a few milliseconds, or change the very same thing before either has heard of the other, the later one wins.
- **Only one damaged save is kept.** If a second is damaged before you've discarded the first, the newer takes its place.
- **A repaired save can't be restored as it is,** since it isn't laid out like a backup. A backup is just what a save has in its field "council".

## What's only tested

The proofs are about working out seats, counting who came and keeping records. They stop at these places, where tests take over:

- **Forms and screens are only tested.** That covers pasting, passing on what was entered, and all that the screens, letters and printouts show. It includes the quotients beside a loan, who is flagged as uninvited, which substitute is named as being in a member's seat, and the order, counts, items and names under **Substitutes**.
- **The order of several open seats is only tested,** and so is which of them bears the minimum.
- **Marking letters as sent is only tested,** as is which of them have to be sent again or withdrawn.
- **Saving is only tested.** That covers the browser's storage, its warnings, backups, Undo, two tabs, and keeping and downloading a damaged save.
- **Whatever replaces the whole council replaces its records too,** so the rule on held meetings doesn't cover it. Restoring a backup and starting a new council ask first. Undo, Redo and a save in another tab don't, and nor does the example when it takes the place of a damaged save.
- **The date is only tested,** which means that each press and each correction goes by the device's.
- **That working out the seats never stops with an error is only tested.**

The main rules are also tried on generated councils, in case a claim shares a mistake with the code, and the warning of unsaved changes in generated sessions of one and two tabs. The printouts are tested with Chromium's print styles at the widths of A4 and A5. Page breaks aren't tested, and nor is the Print button.

## Working on it

    stet test           # also needs Chromium
    stet test --scripts # also plants edits that wipe records, which have to be refused
    stet prove
    stet release        # writes the site to site/dist

The host has to answer addresses such as /meetings/4 with index.html. The code is in site/src/.

- **model/ has the rules and their claims,** and no vars or views. For who is called, read roll, line, choice, turns, surplus, bench and plan, in that order. For who came, read roll_call, turnout, figure and service. The screens get a count of who is there only as a `Figure`.
- **Nothing in model/proofs/ ever runs,** and nor does anything marked `spec` or `proof` elsewhere. Start at `is_fair_round` in fairness.stet, which lists all that's claimed of a round. Its parts are in account, own_seats, passed_over, plain_order and gain, and they rest on round and shares. Each file in proofs/lemmas/ is a part of the module that it's named after.
- **model/phrases.stet has the words that come in both languages,** and languages.stet has how each writes dates and item numbers.
- **store.stet saves the council,** and its `state` says whether the tab is in step, unsaved or overtaken by another. damaged_save.stet keeps a save that can't be read, and calendar.stet has the date.
- **app.stet lists the only functions that may write the save** or give Undo a council to put back, and `stet check` refuses any other. Every change that's passed to `store.change` is proved to keep the held meetings. But an edit inside a listed function, or a helper such as `store.save`, is only covered by tests, and adding to the list needs a reviewer's eye.
- **ui/ has the screens.** Their sentences are in wording, figure_words, attendance_words, dates and plate.
- **The tests lie beside the code.** They share councils in model/fixtures.tests, and steps in ui/steps.tests, saves.tests and old_backups.tests. The tests' own reckonings, like the claims' spec functions, have to stay apart from the code that they check.

The page uses Stet's look, data_table, sortable, undo, uploads, icons, avatar, dialog, toasts, tabs, menus, tooltips and MultiSelect. It leaves out panes, since its two columns stack on a phone and need no divider, and shortcuts, since it has no keys of its own. An absence's person is picked from a plain select and not a combobox, so that the names are grouped by list. The roll call is a form and not a data_table, since its rows are fields with nothing to sort or search.
