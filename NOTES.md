# Notes

## Open questions
- **What is "the smallest batch for running again"?** A sorter can't slip a letter in between two others. So I take it that letters are pulled from the finished mail, run through both passes, and put back into the gaps that they left. The batch is then the letters that stand where another stop's letter belongs. Filing strays by hand could move fewer, and rerunning whole trays would move more.
- **Do trainees share a machine?** I take it that they don't. Each connection has its own, which ends with it, and nothing is saved.
- **Should a misplaced tray stop the machine?** It's reported and then run, so that the trainee sees what it does to the mail.
- **Should a letter that's marked to double be diverted when it's the last on the feeder?** I take it that a double needs two letters, so it's sorted as usual, and rule 7 doesn't cover it. A trainee who runs each tray by itself can therefore get fewer rejects than one who feeds them all at once.
- **Which tray is to blame when one is fed late?** I take it that it's each tray that went ahead of it. So `FEED 2 3 4 1` reports trays 2, 3 and 4 as ahead of 1. The alternative is one report, that tray 1 is late.
- **May a console send a whole load before it reads any reply?** I take it that it reads as it goes. Otherwise a load of a few megabytes, such as 50,000 `LETTER`s with long addresses, stalls once the network's buffers are full, and is cut off a minute later. Allowing it would take roughly 25 MB more for each console, so fewer would fit.
- **Do consoles send each key as it's typed?** I take it that they send whole lines. With one that doesn't, a trainee who takes a minute over a line loses the exercise.
- **Might a console begin with a byte order mark,** as some Windows programs do? I take it that none does. Its first line isn't a command, so it's disconnected.
- **Can strangers reach the server?** I take it that they can't. There's one sorter for about each 96 MB of memory, and anyone who sends a line an hour keeps one, so a single client on the same network could take them all.

## Rules that must always hold
1. If I feed the trays back in order, each route's letters come out in exact delivery order.
2. No letter is ever lost or counted twice, even if it's rejected or caught in a jam.
3. A plan with more stops than the bins can tell apart is refused before a letter is fed, and any other plan is accepted.
4. If I feed a tray out of sequence I'm told so, and I'm never blamed for one that was in sequence.
5. Running the reported batch again puts the mail right, and no smaller batch would.
6. A bin never overflows. The feeder stops, and tells me which bin is full.
7. Unreadable and doubled letters are diverted, and never reach the carrier's sorted mail.

## Other rules
- All the routes share one plan, and come out one after another in the order that they were loaded. A letter that's among another route's mail is out of place.
- Commands, route names and addresses ignore case and extra spaces. Any kind of white space counts as a space, such as a tab or a no-break space. An address can be a stop only once, on any route.
- A route's name is one word of up to 32 bytes, and an address has up to 100. Neither may have control characters, other than white space.
- A letter for an address that isn't a stop is refused as it's loaded, and gets no number.
- A letter has at most one flaw, and the last one that's given counts.
- A doubled letter takes the next one on the feeder with it, whatever that one's flaw. If none is behind it, it's sorted as usual.
- A jam catches one letter, which becomes a reject when it's cleared. Rejects are left for sorting by hand, and are never fed again.
- A full bin stops the feeder only when the next letter needs it. That letter stays on the feeder.
- The second pass begins by itself once the feeder, the jam and the bins are all clear, and it ends in the same way once no tray is left.
- A misplaced tray's report names the tray that was due, which is the first that was swept of those waiting from the lowest bin.
- Trays from the same bin can go back in any order. A tray that's been fed can't be taken back.
- A misplaced tray that happened to leave the mail in order gives an empty batch, and RERUN is then refused.
- A rerun has no flaws. Its trays are numbered from 1 again, and STATUS lists only its own misplaced trays.
- Blank lines are ignored. A connection is closed if its first line isn't a command or is too long, if a line takes a minute to arrive, if a long reply goes unread for a minute, or after an hour of silence.
