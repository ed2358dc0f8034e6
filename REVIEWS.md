# Reviews

## 2027-01-09, after UNFEED was added
**No bug was found.**

### What was tried
All of it was on the built server, over TCP.
- 3,000 random exercises, four consoles at once, against a separate model of the ticket and the notes. That was about 500,000 commands at the machine and with the rejects, many of them repeated or out of turn. `STATUS`, `LETTERS`, `REJECTS`, `RESULT` and `BATCH` were compared after each, and nothing differed.
- The largest exercises: 10,000 stops with 100-byte addresses, and 50,000 letters with a tray each. The trays were fed backward, taken back and rerun twice. Feeding them all took about 2 s. With all but one letter keyed too, the server peaked at 52 MB, and the console wasn't cut off.
- Thousands of commands sent ahead. Another console was still answered within 2 ms. Filing 50,000 letters with a `FILE` for each took 67 s.
- Accents, other scripts, invisible and control characters, Latin-1, addresses that look like replies, and numbers at and beyond their limits.
- An HTTP request, blank, overlong and unfinished lines, pauses of over a minute, a full server and a shutdown.

### For the owner to decide
These are as NOTES.md says, or a fair reading of it, but each could hurt a trainee. The worst is first.
1. **One stray key can cost the exercise.** `ROUTE a`, a single space with no line ending, and a pause of 70 s gave `BYE the console was silent for too long`. A console that ends its lines with LF and then CR gets the same in any such pause. Nothing is saved, so the trainee starts again.
2. **So can reading late.** A console that sent 50,000 `LETTER`s (0.8 MB) and began to read 75 s later was reset. With 100-byte addresses (5.4 MB), it stalled while still sending, and was reset. So was one that left a `LETTERS` reply of 50,000 lines unread for two minutes.
3. **One client can take every sorter.** It opened 251 connections and sent `STATUS` on each, and the next console got `BYE every sorter is in use`.
4. **The batch is only the smallest that can go back into its own gaps.** With 10 bins, 10 stops and a letter for each, `FEED 2 3 4 5 6 7 8 9 10 1` leaves the mail as 2 to 10 and then 1. Nine trays are blamed and the batch is all 10 letters, though moving one by hand would mend it.
5. **A trainee can lose the chance to refeed.** In the ticket's exercise, after `FLAW 4 jam1`, `START` and `SWEEP`, `CLEAR` both makes the reject and begins the second pass. `REFEED 4` is then `ERR too-late`, and the letter has to be filed.
6. **One house can become two stops.** After `STOP 3 Işık Sk`, `LETTER 3 IŞIK SK` is `ERR unknown-address`, and `STOP 3 IŞIK SK` is a new stop, since Turkish capitals aren't matched. A zero-width space or a soft hyphen in an address also makes a new stop, and `O’Neil` doesn't find `O'Neil`.
7. **Some refusals point the wrong way.** `STOP 2 Große` in Latin-1 is `ERR unknown-command`. So is a first line with a byte order mark, which also disconnects the console. A short address with a right-to-left mark is `ERR usage STOP address (up to 100 bytes)`.

On the open question in NOTES.md: UNFEED's extra report is true. In the ticket's exercise, `FEED 1 2`, `UNFEED 1` and `FEED 1` do spoil the mail, with a batch of 2, and that report is the only warning before the run ends.

## 2027-01-09, a second look
**No bug was found.**

### What was tried
This looked where the review above didn't, on the built server, over TCP.
- Every order of the trays in 15,000 small exercises, judged from the replies and not by a model. Just the trays out of sequence were blamed, taking them all back restored `STATUS` and `LETTERS`, and a search of every set of places found the same smallest batch. At most one rerun and `FILE` then delivered every letter.
- Every bin count from 2 to 100, with exactly bins × bins stops, and with one more. Also README.md's first exercise, word for word.
- `MAIL`, which that model left out: its seeds, its limits, its spread over the stops and its share of each flaw.
- Memory, with 50,000 keyed letters, addresses whose lookup keys grow, long listings sent ahead at every stage, and up to 12 spoiled reruns. The process peaked at 69 MB, and no console was cut off. A scratch copy also got through with a session's limit cut from 64 MB to 48 MB, though not to 40 MB.
- Thirty of the largest exercises at once. Also 10,000 costly commands with short replies, sent ahead, while 12 other consoles were answered within 8 ms. Taking back 50,000 trays with an `UNFEED` for each took 28 s.
- 1,500 consoles that hung up, many of them partway through a line or a reply. Every sorter came free again, and another trainee's exercise was untouched.
- A console that closes its sending side and then reads 24 MB, and pauses of two minutes after a blank, bad or overlong line.
- A server suspended for 70 s, killed and restarted on its port, started twice, and limited to 64 open files.

### For the owner to decide
These are in addition to the seven above. The worst is first.
1. **A refused `ROUTE` puts its stops on the route before it.** After `ROUTE oak` and a stop, `ROUTE elm street` is `ERR usage`, since a name is one word. A console that has sent ahead then gets `OK stop 2 route oak address 1 Elm St`. Loading that stop again under `ROUTE elm` is `ERR duplicate`, so only `RESET` mends it.
2. **A last command with no line ending is dropped without a word.** Sending `ROUTE a`, `STOP A` and `STATUS`, with nothing after `STATUS`, and then closing the sending side gave two replies and no `ERR` or `BYE`. An exercise file that's piped in can end like that.
3. **Two routes can't share an address.** `STOP 1 High St` on a second route is `ERR duplicate`, even if that's another village's High Street. `LETTER 1 High St` then goes to the first route.
4. **A batch is reported when each route is in order, but the routes aren't.** With routes `a` and `b` of one stop each, and a letter for each, `FEED 2 1` ends with `finished letters 2 batch 2`. NOTES.md asks for that, but SPEC.md only asks for each route's own order.
5. **Tray numbers aren't the order for feeding once a bin has filled.** With `SETUP 2 1`, stops A and B, and letters for B, B and A, trays 1 and 3 come from bin 2. So `FEED 1 2 3` gives `misplaced tray 1 ahead-of 2`. That's right, but it reads oddly, and README.md's example and the ticket's only have trays whose numbers are their bins'.
6. **`SWEEP`'s count changes its meaning in the second pass.** With `SETUP 2 2` and three letters for one stop, the first pass's sweeps say `letters 2` and `letters 1`. The second's say `letters 2` and `letters 3`, which is the shelf's total, and more than a bin holds. The tests expect that, but neither README.md nor NOTES.md says so.
