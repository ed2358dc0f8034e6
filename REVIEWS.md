# Reviews

## 2027-01-09, after UNFEED was added
**No bug was found.**

### What was tried
All of it was on the built server, over TCP.
- 3,000 random exercises, four consoles at once, against a separate model of the ticket and the notes. That was about 500,000 commands at the machine and with the rejects, many of them repeated or out of turn. `STATUS`, `LETTERS`, `REJECTS`, `RESULT` and `BATCH` were compared after each, and nothing differed.
- The largest exercises: 10,000 stops with 100-byte addresses, and 50,000 letters with a tray each. The trays were fed backward, taken back and rerun twice. Feeding them all took about 2 s. With all but one letter keyed too, the server peaked at 52 MB, and the console wasn't cut off.
- Thousands of commands sent ahead. Another console was still answered within 2 ms. Filing 50,000 letters with a `FILE` for each took 67 s.
- Accents, other scripts, invisible and control characters, Latin-1, addresses that look like replies, and numbers at and beyond their limits.
- An HTTP request, blank, overlong and unfinished lines, pauses of over a minute, a full server and a shutdown.

### For the owner to decide
These are as NOTES.md says, or a fair reading of it, but each could hurt a trainee. The worst is first.
1. **One stray key can cost the exercise.** `ROUTE a`, a single space with no line ending, and a pause of 70 s gave `BYE the console was silent for too long`. A console that ends its lines with LF and then CR gets the same in any such pause. Nothing is saved, so the trainee starts again.
2. **So can reading late.** A console that sent 50,000 `LETTER`s (0.8 MB) and began to read 75 s later was reset. With 100-byte addresses (5.4 MB), it stalled while still sending, and was reset. So was one that left a `LETTERS` reply of 50,000 lines unread for two minutes.
3. **One client can take every sorter.** It opened 251 connections and sent `STATUS` on each, and the next console got `BYE every sorter is in use`.
4. **The batch is only the smallest that can go back into its own gaps.** With 10 bins, 10 stops and a letter for each, `FEED 2 3 4 5 6 7 8 9 10 1` leaves the mail as 2 to 10 and then 1. Nine trays are blamed and the batch is all 10 letters, though moving one by hand would mend it.
5. **A trainee can lose the chance to refeed.** In the ticket's exercise, after `FLAW 4 jam1`, `START` and `SWEEP`, `CLEAR` both makes the reject and begins the second pass. `REFEED 4` is then `ERR too-late`, and the letter has to be filed.
6. **One house can become two stops.** After `STOP 3 Işık Sk`, `LETTER 3 IŞIK SK` is `ERR unknown-address`, and `STOP 3 IŞIK SK` is a new stop, since Turkish capitals aren't matched. A zero-width space or a soft hyphen in an address also makes a new stop, and `O’Neil` doesn't find `O'Neil`.
7. **Some refusals point the wrong way.** `STOP 2 Große` in Latin-1 is `ERR unknown-command`. So is a first line with a byte order mark, which also disconnects the console. A short address with a right-to-left mark is `ERR usage STOP address (up to 100 bytes)`.

On the open question in NOTES.md: UNFEED's extra report is true. In the ticket's exercise, `FEED 1 2`, `UNFEED 1` and `FEED 1` do spoil the mail, with a batch of 2, and that report is the only warning before the run ends.
