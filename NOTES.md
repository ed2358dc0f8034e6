# Notes

## Open questions
None.

## Rules that must always hold
1. If I feed the trays back in order, each route's letters come out in exact delivery order.
2. No letter is ever lost or counted twice, even if it's rejected or caught in a jam.
3. A plan with more stops than the bins can tell apart is refused before a letter is fed, and any other plan is accepted.
4. If I feed a tray out of sequence I'm told so, and I'm never blamed for one that was in sequence.
5. Running the reported batch again puts the mail right, and no smaller batch would.
6. A bin never overflows. The feeder stops, and tells me which bin is full.
7. Unreadable and doubled letters are diverted, and only reach the carrier's mail if I refeed, key or file them. A double needs a letter behind it on the feeder, so one that's last is sorted as usual.
8. Whatever went wrong, I can end with every letter that I loaded in the finished mail, once, in exact delivery order.
9. Refeeding, keying and filing never put a letter out of order, lose one or count one twice.
10. A reject stays a reject until I refeed, key or file it, and the machine never sorts an unreadable letter that I haven't keyed.
11. A tray that I take back holds just the letters that it held when I fed it, in the same order.
12. Taking a tray back never touches a letter that has already left the feeder.
13. Once I've sent a command, no pause in my typing of under an hour costs me the exercise.
14. A stop only ever joins the route that my latest ROUTE named.
15. Addresses that differ only in case, spacing, the six invisible characters that README.md lists or the kind of apostrophe are one stop.

## Other rules
### Loading
- Commands ignore case and extra spaces, as names and addresses do. Any kind of white space counts as a space, such as a tab or a no-break space.
- A route's name is one word of up to 32 bytes, and an address has up to 100. Neither may have control characters, other than white space. A curly apostrophe takes three of those bytes in ROUTE and STOP, but only one in LETTER and KEY, so that they can find any stop.
- A ROUTE closes the open route whatever it's refused for, even the quota. The latest route is the last that was accepted, and can be named again with the quota full, but not once sorting has begun.
- An address can be a stop only once, on any route. A letter for an address that isn't a stop is refused as it's loaded, and gets no number.
- A letter has at most one flaw, and the last one that's given counts.

### The passes
- A letter whose bin is full waits on the feeder.
- The second pass begins by itself once the feeder, the jam and the bins are all clear, whatever rejects are left. It ends in the same way once no tray is left.
- All the routes share one plan, so a letter that's among another route's mail is out of place, and joins the batch.
- A rerun has no flaws. Its trays are numbered from 1 again, and STATUS lists only its own misplaced trays.

### Trays
- Each tray that goes ahead of one from a lower bin is reported once, and is still run, so that the trainee sees what it does to the mail. The report names the tray that was due, which is the first that was swept of those waiting from the lowest bin. So `FEED 2 3 4 1` reports trays 2, 3 and 4 as ahead of 1. UNFEED makes its reports once all the trays named are back, in the order fed.
- UNFEED works in a rerun's second pass too. For it, a letter that a double carries off has left the feeder, and one that's waiting for a full bin hasn't.

### Rejects
- A doubled letter takes the next one on the feeder with it, whatever that one's flaw. So running each tray by itself can give fewer rejects than feeding them all at once.
- A jam catches one letter, which becomes a reject when it's cleared.
- A reject can be refed or keyed even while a jam or a full bin has stopped the first pass.
- A letter that was only carried off behind a double is a doubled reject, even if it's unreadable. Any letter that goes back may be rejected again.
- KEY's address is matched as LETTER's is. Any other is a wrong address, even one that's too long to be a stop's.
- A filed letter goes just behind the last letter for its own stop or an earlier one, or first if there's none.
- REFEED, KEY, FILE and UNFEED check the stage first, then each letter or tray in the order named, and KEY's address last.

### Connections
- Blank lines are ignored. A connection is closed if its first line isn't a command, isn't UTF-8, is too long or takes a minute from its first byte.
- A connection is also closed if a long reply goes unread for a minute. So a console that sends a few megabytes before it reads can stall, and is then cut off.
- The server has to be out of strangers' reach. There's one sorter for about each 96 MB of memory, and anyone who sends a command and then a byte an hour keeps one, so a single client could take them all.
