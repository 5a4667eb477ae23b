# Substitute Roll

A page for the secretary of a German works council (Betriebsrat). It works out which substitutes have to be invited to each meeting and each agenda item, explains why anyone was passed over, and drafts the invitations. It has no server, and what you enter stays in your browser.

It applies the rules that you enter, and isn't legal advice. It's written in Stet, whose pages are experimental.

## Using it

The first visit shows a made-up council. Try it out, and then press **Start your own**.

1. Under **Lists**, add each list and its votes, type or paste its candidates in order, and mark who was elected. Resignations go here too.
2. Under **Rules**, enter the gender minimum, and what happens when a list is exhausted. Backups are here too.
3. Under **Absences**, enter who is away. That includes substitutes.
4. Under **Meetings**, write the agenda, and say who is personally involved in an item. Click a seat to excuse its holder. The invitations come in English or German, and once you've marked one as sent, the page tells you if it has to be changed or withdrawn.
5. Print the attendance list, in English or German. Afterward press **Record as held**, and say in the roll call who really came, including any excused member who came after all. **Correct the attendance** changes those answers later.
6. **Substitutes** shows and prints when each substitute sat.

## Limits

- **Moving up isn't final.** It's worked out from the lists, departures and rules as they stand, so correcting one of those can change who has moved up. So does a new rule in the middle of a term.
- **The roll call never moves a substitute to another seat.** If their member came after all, they can't be counted in a seat that's unoccupied.
- **A browser has no lock on its storage.** If two tabs save within a few milliseconds, or change the very same thing before either has heard of the other, the later one wins.
- **No letter calls a meeting off.** Deleting one asks first, and names those who were invited.

## How seats are filled

There are three rounds, and each starts from the one before. Successors move up for those who have left, in the order of their leaving. Substitutes then stand in for those who are absent that day, and further ones for those who can't sit for an item. Whoever was called in one round keeps their seat in the next, unless they can't sit either.

- A seat goes to the first free candidate on its list. When lists lend by votes, a seat that one has already lent counts toward its next quotient.
- A list fills its own seats before it lends, also while the minimum is short. Nobody is called to another list's seat while a seat of their own list, opened in the same round, stays empty or goes to someone from another list. A list that does fill all of its own may still lend someone who is ahead of those that it keeps.
- A borrowed seat still belongs to the list that won it, which is asked first the next time.
- The *plain order* is how a round would be filled with no gender minimum. The minimum changes who sits only as far as that seats more of the minority: for each person whom the plain order would seat and who doesn't sit, at least one more of the minority does.
- A minimum that can't be met is approached as nearly as the rules allow. The page says that it isn't met, and gives the number that was entered.
- When several seats are open, they're filled one by one, and the minimum only claims the last ones that it needs. If it may look on other lists, it falls first on a seat that the minority left and whose list is exhausted. Otherwise it falls on a seat whose list can supply someone, and of those on one that the minority left, and of those on the one with the lowest d'Hondt quotient.
- If the minimum can't be met, what can be reached of it falls first on seats whose own list is exhausted, so that one which would stay empty is used before anyone loses their turn.
- Where that order would have a list lend and then lose a seat of its own, the list's open seats are filled before it lends, and the minimum falls on the remaining seats in the same way.
- The minimum outranks "Leave the seat empty" if it may look on other lists. But if it can be met, and someone not of the minority left the seat that would stay empty, that seat isn't used first. So a substitute can lose their turn while a seat stays empty.
- Nobody who gets a seat in a round is shown as passed over for the minimum in that round.
- With "Stay on the list", a borrowed seat can bear the minimum on the list that lends.
- A tie between quotients goes by the order of the lists under Rules. The page draws no lots.
- Someone is in office through their last day, and an absence includes its first and last days.
- Someone who would sit for no item isn't invited, and a substitute for single items is told only about those. Neither a letter nor the attendance list says why anyone is absent.
- The quorum is half of the seats entered under Rules, rounded up, even if some are empty for good.
- Under each seat, those who were passed over because they already stand in for someone share one line, which is where the first of them would be.
- Who was called to a held meeting is only corrected by withdrawing its record, which asks first, or by Undo, which doesn't. The seats are then worked out again.
- Two people can't have the same name.
- A pasted line is refused if it has two different genders, email addresses or numbers.
- A form won't save if another tab has changed the same thing since it was opened. If it finds a save that its tab hadn't heard of, it asks you to try again.

## Who really came

These rules always hold:

- Nobody counts as present for an item, toward a quorum or as a substitute, unless the record seats them for it and their latest answer has them there. For a member who came after all, that seat is the one that they hold as a member.
- An excused member counts as present only if their latest answer says that they came, and never for an item that they missed.
- A correction never changes who was called or why, and never loses an earlier answer.
- Coming after all changes no absence, letter or other meeting, nor who was called or why.
- A seat has one person at a time, even while another is unoccupied.
- A substitute who wasn't needed never counts as present.
- A held meeting's verdicts as a whole never contradict its items'.

And in detail:

- The roll call has everyone who is due an invitation. Each is "Present", "Didn't come", "Excused too late" or, if they're a substitute, "Not reached in time" or "Came, but wasn't needed". Someone who has moved up is a member.
- Like "Didn't come", "Came, but wasn't needed" counts for nothing, has no signature line and isn't listed under **Substitutes**. The table has it at the seat that they were called to, below the member's name if the member came after all.
- Someone who is present can miss any of their own items. Missing all of them is recorded as "Didn't come".
- "Present" is preselected. But once any invitation is marked as sent, whoever got none is flagged and needs an answer. An invitation that has to be sent again still counts as one.
- Below them it has each member whom an absence excused for that day, including one who had moved up. Each is "Excused", which is preselected, or "Came after all", and none is flagged.
- Someone who came after all counts like any member who is present. So they don't sit for an item that they're involved in or away for, and can miss any of the others. Missing all of those, or having none, is recorded as "Excused".
- A roll call or a correction isn't saved if it has such a member and a substitute present in one seat for the same item, or at a meeting with no agenda. They can each have the seat for different items. The meeting as a whole then shows the member, and the substitute is listed under **Substitutes** for their own items.
- The table shows such a member in their own seat, except for an item that they don't sit for, or that a substitute attended in their place.
- A roll call or a correction isn't saved if nobody is present. So a meeting at which nobody sits for any item can only be recorded if an excused member came after all.
- An answer calls no substitute, and changes no letter, absence or other meeting.
- A held meeting's figures and warnings count those who were present for the item, or for the meeting if it has no agenda.
- If it has one, its figures as a whole come from its items, in older records too. They give the lowest and the highest count, as in "2 to 4 of 5 present", or one number if those are equal. The quorum and the minimum are each only met if every item met them, and otherwise the verdict names the items that didn't. A planned meeting's figures as a whole are those of the day's seats.
- The table for the meeting as a whole has the holders of the day's seats who came at all, and the members who came after all. That leaves out a substitute for single items, and a holder who sits for no item and so wasn't invited. So it can have fewer or more people than the figures do.
- The list of meetings says "No quorum" if an item had none, or if a meeting without an agenda had none.
- A correction's day, and whether a meeting's day has come, go by the device's date when you press the button. What the screens mark as today can be five minutes behind.
- A correction has the day on which it was saved, and each answer that it changed. Saving with no change adds none. Undo takes one back, and withdrawing the record drops all answers and corrections.
- In a record from before there were roll calls, everyone who was due an invitation was present. In any older record, an excused member is "Excused" until a correction says otherwise.
- The attendance list and the letters share one choice of language, and both give the workplace's name as it is now.
- **Substitutes** goes by the meetings' days and times, and not by when they were recorded. It gives everyone their latest name, including those who were replaced. For someone who has been deleted that's the name they had then, which the save keeps if a record seats them. If an earlier version deleted them, it's the one in their latest record.

## What's proved

`stet prove` checks these for every council and every setting of the rules. [Where the proofs stop](#where-the-proofs-stop) has the gaps that they share.

### Who is called

"Round" and "plain order" are explained under [How seats are filled](#how-seats-are-filled).

- **Nobody fills two seats, and attendance never exceeds the council's size.**
- **The rounds come in order.** Moving up starts from the election and takes the departures by date. The day's round starts from that, and each item's from the day's.
- **Nobody sits** who has left, is absent that day, or is involved in that item or away for it.
- **No round unseats anyone who can sit.** A seat that it opens only stays empty if the rule on exhausted lists allows nobody who is free.
- **Nobody jumps the queue.** A seat goes to the first free substitute on its own list. After that the other lists are asked, by their next quotient or in the council's order, unless the rule is "Leave the seat empty". That a seat lent in an earlier round counts toward the lender's quotient is only tested.
- **Only the gender minimum changes that order.** Someone of the minority may go ahead of those who aren't, if the minority ends that round with no more than its minimum. With "Stay on the list", they only go ahead of people on their own list.
- **A list fills its own seats before it lends.** If someone is called to another list's seat, each seat of their own list that the round opened goes to someone from that list.
- **A substitute is skipped only for a recorded reason.** Each opened seat has one explanation. It names just those who were ahead of the one called, or all who could have had the seat if it stays empty. Each reason is true: a departure, absence or involvement that was entered, a seat that they already have, or the gender minimum.
- **"Gender minimum" is a true reason.** Whoever is passed over for it was free to sit, isn't of the minority, and gets no seat in that round. More of the minority then sit than in the plain order, and no more than the minimum.
- **Each turn lost to the minimum gains the minority a seat.** Compared with the plain order, the minimum never leaves out anyone of the minority, and never leaves more seats empty.
- **A round only ends short of the minimum** if no free substitute of the minority could have had a seat that the round gave to someone else or left empty. With "Stay on the list", only those on the list that filled the seat could have.
- **Later resignations never change a meeting.** A departure whose last day is the meeting's or later leaves its seats as they were.

### Who came

- **Nobody counts as present unless the record seats them and their latest answer has them there.** An item's count, quorum and gender figure are of exactly those people.
- **A held meeting's verdicts as a whole never contradict its items'.** If it has an agenda, its figures are the lowest and the highest of its items' counts. The quorum and the minimum are met just if every item met them, and the items that are named are just those that didn't.
- **A meeting with no agenda counts each seat once.** It counts the member if they came after all, and otherwise whoever was called for the day, if they came.
- **A substitute who wasn't needed never counts as present,** and no member has that answer.
- **An excused member only counts if their latest answer says that they came,** and never for an item that they missed, are involved in or are away for. The excused are just the members in office who have an absence that day.
- **Coming after all adds no seat.** Such a member counts once, in their own seat. That no substitute is present in it for the same item is checked on every save.
- **A roll call records its answers, and changes no seat, absence or other meeting.** Missing all of one's items is recorded as "Didn't come", or as "Excused" for an excused member. That each answer is for someone whom the record seats or excuses, and that somebody is present, is checked on every save.
- **A correction never changes who was called or why, and never loses an earlier answer.** It adds one entry to that meeting's roll call, with just the answers that changed. If none did, it adds nothing. That the entry has the device's date is only tested.
- **Someone is listed as a substitute for a meeting if, and only if, they were present at it as one.** The order, the number of meetings, the items, whom they replaced and their names are only tested.

### What's kept

- **A held meeting only changes if its attendance is corrected or its record is withdrawn.** No change to the lists, absences, rules or other meetings alters or removes it.
- **Changing a meeting, recording it, correcting it or withdrawing its record never forgets a letter that was marked as sent,** and never counts another as sent.
- **It takes a yes to withdraw a record, to delete a meeting, or to replace a saved council** with a backup or a new one. That includes an example that has been changed.
- **It takes a yes to discard a damaged save,** unless a newer damaged save takes its place. That it can be downloaded until then is only tested.

### Where the proofs stop

- **Forms and screens.** That a form passes on what was entered, and that the screens, letters and printouts show things rightly, is only tested.
- **Saving.** That a change reaches the browser's storage, that the page warns you if it doesn't, and that a tab doesn't save over another's work, is only tested. A change that wasn't saved is gone after a reload, even a held meeting's record.
- **Whatever replaces the whole council** replaces its records too. Restoring a backup and starting a new council ask first. Undo, Redo and a save in another tab don't, so Undo can take back a record, a correction or a new meeting without a question. The example also takes the place of a save that can't be read.
- **Crashes.** That working out the seats never stops with an error is only tested.
- **Changes to the code that saves.** Only the functions that app.stet lists may write the saved council, or give Undo one to put back, and `stet check` refuses any other. Every change that's passed to `store.change` is proved to keep the held meetings. But an edit inside a listed function, or a helper such as `store.save`, is only covered by tests, and adding to the list needs a reviewer's eye.

## What's checked when a file is read

A save or a backup isn't read if it has more seats than the council's size, someone in two seats, two people or lists with one id, or a candidate on no list. Nor is it read if a record's rounds differ in their number of seats, if its items don't match its agenda, or if it seats someone for an item that they're involved in or away for.

Nor is it read if it has an answer for someone, or about an item, that its record doesn't seat them for, even one that was corrected later. An excused member's seat is their own. The same goes for an answer that no roll call would record, such as "Not reached in time" or "Came, but wasn't needed" for a member or "Came after all" for anyone who wasn't excused, for latest answers that put two people in one seat, and for answers at a meeting that hasn't been held.

Beyond that, a record's seats and reasons are taken as they were saved, since an earlier version may have worked them out differently.

## When a change can't be saved

This rule always holds: the page never shows an unsaved change without warning of it, and no tab erases work that it hasn't shown unless you agree.

- The warning is on every screen, can't be dismissed and isn't printed. It offers a backup that has the changes.
- Each later change tries again to save everything. The warning goes once all that the tab shows is saved, which Undo can also bring about.
- If another tab saves in the meantime, the warning says so, and that a reload shows that version and drops this tab's changes. The two aren't merged. You can go on working in this tab, but it saves nothing and has no Undo or Redo.
- It only saves over the other's work if you restore a backup or start a new council, and agree to replace the council. Undo then brings back the other tab's version.
- The choice of language isn't part of the council or of a backup. If that can't be saved, there's only a notice.

## When the save can't be read

The page warns you and shows the example, though a tab that was already open goes on showing its council. You can go on working. The warning stays on every screen, through changes, Undo, a restored backup, a new council and a reload, and isn't printed.

**Download the damaged save** gives the text, unchanged, as a file. **Discard it** asks first, and then removes the text and the warning, which Undo doesn't bring back.

Only one damaged save is kept. If a second is damaged before you've discarded the first, the newer takes its place. A text that leaves no room for the council is moved to the browser's larger storage for files.

## What's only tested

- Which of several open seats is filled first, and so which one bears the minimum.
- The quotients that are shown beside a loan, and that each reason reaches the screen.
- Who is flagged as having had no invitation, and which substitute the roll call names as being in a member's seat.
- The "No quorum" in the list of meetings, pasting, saving, backups, Undo and working in two tabs. The warning of unsaved changes is also tried in drawn sessions, in one tab and in two.
- That each press goes by the device's date.
- Keeping a damaged save, its warning and its download.
- What the letters say, marking them as sent, and which of them have to be sent again or withdrawn.
- All that the page shows.
- The printed attendance list, letters, seating and list of substitutes, with Chromium's print styles at the widths of A4 and A5. Page breaks aren't tested, and nor is the Print button.

The main rules on rounds and roll calls are also tried on whole plans of generated councils, in case a claim shares a mistake with the code.

A browser keeps about 5 MB for a site. In a test, four years of weekly meetings for fifteen members take under half of that, but 35 members with 150 candidates run out after some 190 meetings. The page then [warns you](#when-a-change-cant-be-saved).

## Working on it

    stet run --watch    # serves it at http://127.0.0.1:8080
    stet test           # needs Node 22.15 or later, and Chromium
    stet test --scripts # also plants edits that wipe records, which have to be refused
    stet prove
    stet release        # writes the site to site/dist

The host has to answer addresses such as /meetings/4 with index.html.

site/src/model/ has the rules and their claims, and no vars or views. Read roll, line, choice, surplus, bench and plan, in that order, and then roll_call, turnout, figure and service for who really came. For the proofs, start at `is_fair_round` in fairness.stet, which lists all that's claimed of a round. Its parts are in account, own_seats, passed_over, plain_order and gain, and they rest on round and shares. site/src/store.stet has what's saved, damaged_save.stet beside it keeps a save that can't be read, and site/src/ui/ has the screens.

The page uses Stet's look, data_table, sortable, undo, uploads, icons, avatar, dialog, toasts, tabs, menus, tooltips and MultiSelect. It leaves out panes, since its two columns stack on a phone and need no divider, and shortcuts, since it has no keys of its own. An absence's person is picked from a plain select and not a combobox, so that the names are grouped by list. The roll call is a form and not a data_table, since its rows are fields with nothing to sort or search.
