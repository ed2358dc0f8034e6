# Notes

## Open questions
- **What is "the smallest batch for running again"?** A sorter can't slip a letter in between two others. So I take it that letters are pulled from the finished mail, run through both passes, and put back into the gaps that they left. The batch is then the letters that stand where another stop's letter belongs. Filing strays by hand could move fewer, and rerunning whole trays would move more.
- **Do trainees share a machine?** I take it that they don't. Each connection has its own, which ends with it, and nothing is saved.
- **Should a misplaced tray stop the machine?** It's reported and then run, so that the trainee sees what it does to the mail.

## Rules that must always hold
1. If I feed the trays back in order, each route's letters come out in exact delivery order.
2. No letter is ever lost or counted twice, even if it's rejected or caught in a jam.
3. A plan with more stops than the bins can tell apart is refused before a letter is fed, and any other plan is accepted.
4. If I feed a tray out of sequence I'm told so, and I'm never blamed for one that was in sequence.
5. Running the reported batch again puts the mail right, and no smaller batch would.
6. A bin never overflows. The feeder stops, and tells me which bin is full.
7. Unreadable and doubled letters are diverted, and never reach the carrier's sorted mail.
