# Substitute Roll

A page for the secretary of a German works council (Betriebsrat). It works out which substitutes have to be invited to each meeting and each agenda item, explains why anyone was passed over, and drafts the invitations. It has no server, and what you enter stays in your browser.

It applies the rules that you enter, and isn't legal advice. It's written in Stet, whose pages are experimental.

## Using it

The first visit shows a made-up council. Try it out, and then press **Start your own**.

1. Under **Lists**, add each list and its votes, type or paste its candidates in order, and mark who was elected. Resignations go here too.
2. Under **Rules**, enter the gender minimum, and what happens when a list is exhausted. Backups are here too.
3. Under **Absences**, enter who is away. That includes substitutes.
4. Under **Meetings**, write the agenda, and say who is personally involved in an item. Click a seat to excuse its holder. The invitations come in English or German, and once you've marked one as sent, the page tells you if it has to be changed or withdrawn.
5. Print the attendance list, and afterward press **Record as held**.

## Open questions

The brief leaves these open. A council should check that it agrees with the answers.

- **Which seat bears the gender minimum when several are open?** Nobody is passed over while another open seat could still meet it. It then falls on a seat whose list can supply someone, and of those on one that the minority left, and of those on the one with the lowest d'Hondt quotient. If the minimum can't be met, what can be reached of it falls first on seats whose own list is exhausted, so that one which would stay empty is used before anyone loses their turn.
- **Whose seat is it after someone from another list has taken it?** It still belongs to the list that won it, which is asked first the next time.
- **Does the minimum outrank "leave the seat empty"?** Yes, if the council also lets it look on other lists.
- **Can the record of a held meeting be corrected?** Only by Undo, or by withdrawing it, which asks first. Who sat is then worked out again.
- **Is moving up final?** It's worked out from the lists, departures and rules as they stand, so correcting one of those can change who has moved up.

## How seats are filled

There are three rounds, and each starts from the one before. Successors move up for those who have left, in the order of their leaving. Substitutes then stand in for those who are absent that day, and further ones for those who can't sit for an item. Whoever was called in one round keeps their seat in the next, unless they can't sit either.

- A seat goes to the first free candidate on its list. When lists lend by votes, a seat that one has already lent counts toward its next quotient.
- The *plain order* is how a round would be filled with no gender minimum. The minimum changes who sits only as far as that seats more of the minority: for each person whom the plain order would seat and who doesn't sit, at least one more of the minority does.
- A minimum that can't be met is approached as nearly as the rules allow. The page says that it isn't met, and gives the number that was entered.
- Nobody who gets a seat in a round is shown as passed over for the minimum in that round.
- With "Stay on the list", a borrowed seat can bear the minimum on the list that lends.
- A tie between quotients goes by the order of the lists under Rules. The page draws no lots.
- Someone is in office through their last day, and an absence includes its first and last days.
- Someone who would sit for no item isn't invited, and a substitute for single items is told only about those. Neither a letter nor the attendance list says why anyone is absent.
- The quorum is half of the seats entered under Rules, rounded up, even if some are empty for good.
- Two people can't have the same name.

## What's proved

These hold for every council, and `stet prove` checks them.

- **Nobody fills two seats, and attendance never exceeds the council's size.** A saved file that says otherwise isn't read.
- **Nobody is given a seat** who has left, is absent that day, or is involved in that item or away for it.
- **A substitute is skipped only for a recorded reason.** When a seat is filled, every substitute ahead of the one called on their list is named as passed over. So is every substitute on the seat's own list, if the seat goes to another list or to nobody. Each reason is true: a departure, absence or involvement that was entered, a seat that they already have, or the gender minimum.
- **Nobody jumps the queue.** No round calls someone while a free candidate ahead of them on their list is left waiting, unless the one called is of the minority, the other isn't, and the minority ends that round with no more than its minimum.
- **No round unseats anyone who can sit,** and a seat that it opens stays empty only if nobody is free whom the rule on exhausted lists allows.
- **Later resignations never change a meeting.** A departure whose last day is the meeting's or later leaves its plan as it was. Once a meeting is recorded as held, its plan is that record, whatever happens to the lists, absences or rules. No change to the meetings alters it, other than withdrawing it.

## What's only tested

- The order in which other lists lend, and which seat bears the minimum.
- That the minimum is reached, or approached as nearly as the rules allow. That each person who loses their turn to it makes room for one more of the minority, so the plain order stands when nothing can be gained. That nobody who gets a seat is shown as passed over for it. These are tried on generated councils, under each rule on crossing lists and on exhausted lists.
- That the three rounds are put together in the right order, and that each reason reaches the screen.
- The quorum, the letters and who gets one, pasting, saving, backups and Undo. Undo and restoring a backup replace the whole council, records included.
- All that the page shows. Its printouts aren't tested.

A browser keeps about 5 MB for a site. In a test, four years of weekly meetings for fifteen members take under half of that, but a much larger council may run out. The page says so if a save fails.

## Working on it

    stet run --watch    # serves it at http://127.0.0.1:8080
    stet test           # needs Node 22.15 or later, and Chromium
    stet prove
    stet release        # writes the site to site/dist

The host has to answer addresses such as /meetings/4 with index.html.

site/src/model/ has the rules and their claims, and no vars or views. Read roll, line, choice, surplus, bench and plan, in that order. site/src/store.stet has what's saved, and site/src/ui/ has the screens.

The page uses Stet's look, data_table, sortable, undo, uploads, icons, avatar, dialog, toasts, tabs, menus, tooltips and MultiSelect. It leaves out panes, since its two columns stack on a phone and need no divider, and shortcuts, since it has no keys of its own. An absence's person is picked from a plain select and not a combobox, so that the names are grouped by list.
