# Notes

## Open questions
None.

## Rules that must always hold
1. If I feed the trays back in order, each route's letters come out in exact delivery order.
2. No letter is ever lost or counted twice, even if it's rejected or caught in a jam.
3. A plan with more stops than the bins can tell apart is refused before a letter is fed, and any other plan is accepted.
4. If I feed a tray out of sequence I'm told so, and I'm never blamed for one that was in sequence.
5. Running the reported batch again puts the mail right, and no smaller batch would.
6. A bin never overflows. The feeder stops, and tells me which bin is full.
7. Unreadable and doubled letters are diverted, and only reach the carrier's mail if I refeed, key or file them. A double needs a letter behind it on the feeder, so one that's last is sorted as usual.
8. Whatever went wrong, I can end with every letter that I loaded in the finished mail, once, in exact delivery order.
9. Refeeding, keying and filing never put a letter out of order, lose one or count one twice.
10. A reject stays a reject until I refeed, key or file it, and the machine never sorts an unreadable letter that I haven't keyed.
11. A tray that I take back holds just the letters that it held when I fed it, in the same order.
12. Taking a tray back never touches a letter that has already left the feeder.
13. Once I've sent a command, no pause in my typing of under an hour costs me the exercise.
14. A stop only ever joins the route that my latest ROUTE named.
15. Addresses that differ only in case, spacing, the six invisible characters that README.md lists or the kind of apostrophe are one stop.

## Other rules
- All the routes share one plan, and come out one after another in the order that they were loaded. A letter that's among another route's mail is out of place.
- Commands, route names and addresses ignore case and extra spaces. Any kind of white space counts as a space, such as a tab or a no-break space. An address can be a stop only once, on any route.
- A route's name is one word of up to 32 bytes, and an address has up to 100. Neither may have control characters, other than white space. A curly apostrophe takes three of those bytes in ROUTE and STOP, but only one in LETTER and KEY, so that they can find any stop.
- A ROUTE closes the open route whatever it's refused for, even the quota. The latest route is the last that was accepted, and can be named again with the quota full, but not once sorting has begun.
- A letter for an address that isn't a stop is refused as it's loaded, and gets no number.
- A letter has at most one flaw, and the last one that's given counts.
- A doubled letter takes the next one on the feeder with it, whatever that one's flaw. So running each tray by itself can give fewer rejects than feeding them all at once.
- A jam catches one letter, which becomes a reject when it's cleared.
- A reject can only be refed or keyed in the first pass of the first run, even while a jam or a full bin has stopped it. Later on it would spoil the order, so it has to be filed.
- A letter that was rejected for its own flaw has lost it when it goes back. One that was only carried off behind a double keeps its own, and is a doubled reject even if it's unreadable. Either may be rejected again.
- KEY's address is matched as LETTER's is. Any other is a wrong address, even one that's too long to be a stop's.
- A filed letter goes just behind the last letter for its own stop or an earlier one, or first if there's none. The other letters keep their order.
- REFEED, KEY and FILE check the stage first, then each letter in the order named, and KEY's address last.
- A full bin stops the feeder only when the next letter needs it. That letter stays on the feeder.
- The second pass begins by itself once the feeder, the jam and the bins are all clear, whatever rejects are left. It ends in the same way once no tray is left.
- A misplaced tray doesn't stop the machine. It's reported and then run, so that the trainee sees what it does to the mail.
- When a tray is fed late, each tray that went ahead of it is to blame. So `FEED 2 3 4 1` reports trays 2, 3 and 4 as ahead of 1.
- A misplaced tray's report names the tray that was due, which is the first that was swept of those waiting from the lowest bin.
- Trays from the same bin can go back in any order.
- A fed tray can be taken back in any second pass, until one of its letters leaves the feeder. A letter that a double carries off has left, and one that's waiting for a full bin hasn't.
- A tray that's taken back waits in its old place, and loses its own report. Other trays keep theirs, with the same wording.
- Once all the trays named are back, UNFEED reports each fed tray that's now ahead of one from a lower bin, in the order fed, unless it has a report already.
- UNFEED checks the stage first, and then each tray in the order named.
- The batch is the letters that stand where another stop's letter belongs. They're pulled from the finished mail, run through both passes, and put back into the gaps that they left.
- A misplaced tray that happened to leave the mail in order gives an empty batch, and RERUN is then refused.
- A rerun has no flaws. Its trays are numbered from 1 again, and STATUS lists only its own misplaced trays.
- Blank lines are ignored. A connection is closed if its first line isn't a command, isn't UTF-8, is too long or takes a minute from its first byte, if a long reply goes unread for a minute, or after an hour of silence, within a line or between lines.
- Trainees don't share a machine. Each connection has its own, which ends with it, and nothing is saved.
- A console has to read its replies as it goes. One that sends a few megabytes first can stall, and is cut off a minute later.
- The server has to be out of strangers' reach. There's one sorter for about each 96 MB of memory, and anyone who sends a command and then a byte an hour keeps one, so a single client could take them all.
