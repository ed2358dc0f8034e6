# Two-Pass Letter Sorter

This is a simulated mail sorter, for teaching holiday staff that trays have to go back in the right order. A trainee connects over TCP, loads routes and made-up mail, and works the machine by typing commands. Each connection has a sorter to itself, which ends with it. There's no sign-in, and nothing is saved.

The machine puts letters into a carrier's walking order in two passes. The first pass deals the stops out over the bins in turn, and each bin is swept into a tray. The trays are fed back, and the second pass then gives each bin a stretch of the walk, in order. So 4 bins can sort 16 stops, and 10 can sort 100.

**Trays go back by bin, lowest first, and not by tray number.** Trays are numbered as they're swept, so once a bin has filled, a low number can come from a high bin. Trays from the same bin can go back in any order.

## A first exercise
Build the server and start it, from the project's folder:

    stet build
    tmp/main --listen 127.0.0.1:9000

Connect from a second terminal. Any program that sends lines of text will do as this console, and here it's curl. Press Ctrl-C in each terminal when you've finished.

    curl -N telnet://127.0.0.1:9000

Type the lines that are marked `>`, without the mark. The other lines are the machine's replies. First set up two bins of three letters each, and load a route and its mail:

    > SETUP 2 3
    OK bins 2 capacity 3
    > ROUTE elm
    OK route elm
    > STOP 1 Elm St
    OK stop 1 route elm address 1 Elm St
    > STOP 3 Elm St
    OK stop 2 route elm address 3 Elm St
    > STOP 4 Elm St
    OK stop 3 route elm address 4 Elm St
    > LETTER 4 Elm St
    OK letter 1 stop 3 route elm address 4 Elm St
    > LETTER 3 Elm St
    OK letter 2 stop 2 route elm address 3 Elm St
    > LETTER 1 Elm St
    OK letter 3 stop 1 route elm address 1 Elm St

Run the first pass, and sweep the bins into trays:

    > START
    OK feeder-empty
    > SWEEP
    tray 1 bin 1 letters 2
    tray 2 bin 2 letters 1
    second-pass trays 2
    OK swept 2

Now make the mistake of feeding bin 2's tray first. The machine reports it, but still runs the second pass. The letters that come out in the wrong places are called the batch:

    > FEED 2 1
    misplaced tray 2 ahead-of 1
    OK feeder 3
    > START
    OK feeder-empty
    > SWEEP
    shelf bin 1 letters 2
    shelf bin 2 letters 1
    finished letters 3 batch 2
    OK swept 2
    > BATCH
    place 1 letter 2 stop 2 route elm address 3 Elm St
    place 2 letter 3 stop 1 route elm address 1 Elm St
    OK letters 3 batch 2

Run the batch through both passes again, with the trays in order. The finished mail is then right:

    > RERUN
    OK feeder 2
    > START
    OK feeder-empty
    > SWEEP
    tray 1 bin 1 letters 1
    tray 2 bin 2 letters 1
    second-pass trays 2
    OK swept 2
    > FEED 1 2
    OK feeder 2
    > START
    OK feeder-empty
    > SWEEP
    shelf bin 1 letters 2
    finished letters 3 batch 0
    OK swept 1
    > RESULT
    place 1 letter 3 stop 1 route elm address 1 Elm St
    place 2 letter 2 stop 2 route elm address 3 Elm St
    place 3 letter 1 stop 3 route elm address 4 Elm St
    OK letters 3 batch 0

## Taking a tray back
This exercise and the next begin with `RESET`, so you can type either at any time. Here each bin holds just one letter. Bin 2 fills first, so tray 1 comes from it:

    > RESET
    OK reset
    > SETUP 2 1
    OK bins 2 capacity 1
    > ROUTE oak
    OK route oak
    > STOP A
    OK stop 1 route oak address A
    > STOP B
    OK stop 2 route oak address B
    > LETTER B
    OK letter 1 stop 2 route oak address B
    > LETTER B
    OK letter 2 stop 2 route oak address B
    > LETTER A
    OK letter 3 stop 1 route oak address A
    > START
    full bin 2
    OK bin-full bin 2 feeder 2
    > SWEEP
    tray 1 bin 2 letters 1
    OK swept 1
    > START
    full bin 1
    full bin 2
    OK feeder-empty
    > SWEEP
    tray 2 bin 1 letters 1
    tray 3 bin 2 letters 1
    second-pass trays 3
    OK swept 2

Feeding these trays by number is a mistake. But a tray can be lifted off the feeder until one of its letters has left it, and then fed in its turn:

    > FEED 1 2 3
    misplaced tray 1 ahead-of 2
    OK feeder 3
    > UNFEED 1
    tray 1 bin 2 letters 1
    OK feeder 2
    > FEED 1
    OK feeder 3

Taking a tray from in front of others can leave them out of sequence. They're then reported, and can be taken back too.

In the second pass, all three letters go to bin 1. **A `shelf` line gives that shelf's total so far,** and not just the letters of that sweep:

    > START
    full bin 1
    OK bin-full bin 1 feeder 2
    > SWEEP
    shelf bin 1 letters 1
    OK swept 1
    > START
    full bin 1
    OK bin-full bin 1 feeder 1
    > SWEEP
    shelf bin 1 letters 2
    OK swept 1
    > START
    full bin 1
    OK feeder-empty
    > SWEEP
    shelf bin 1 letters 3
    finished letters 3 batch 0
    OK swept 1

## Rejects
A letter that's unreadable, doubles with another or jams becomes a reject. It can go round again in the first pass, by `KEY` if it's unreadable, or else by `REFEED`:

    > RESET
    OK reset
    > ROUTE ash
    OK route ash
    > STOP A
    OK stop 1 route ash address A
    > LETTER A
    OK letter 1 stop 1 route ash address A
    > LETTER A
    OK letter 2 stop 1 route ash address A
    > LETTER A
    OK letter 3 stop 1 route ash address A
    > FLAW 1 unreadable
    OK letter 1 flaw unreadable
    > FLAW 2 unreadable
    OK letter 2 flaw unreadable
    > START
    rejected letter 1 unreadable
    rejected letter 2 unreadable
    OK feeder-empty
    > KEY 1 A
    OK feeder 1
    > START
    OK feeder-empty
    > SWEEP
    tray 1 bin 1 letters 2
    second-pass trays 1
    OK swept 1

Letter 2 wasn't keyed in time, and would now spoil the order. So it waits until the mail is finished and in order, and is then filed by hand:

    > FEED 1
    OK feeder 2
    > START
    OK feeder-empty
    > SWEEP
    shelf bin 1 letters 2
    finished letters 2 batch 0
    OK swept 1
    > FILE
    filed letter 2 place 3
    OK letters 3 rejects 0

## Commands
A command is one line. Its reply ends with a line that begins with `OK`, or is the one line `ERR code explanation`. After an `ERR` nothing has changed, unless the command was a `ROUTE`. `BYE reason` means that the server is closing the connection.

| Before the first START | |
|-|-|
| `SETUP bins capacity` | Sets 2 to 100 bins, of 1 to 50,000 letters each. The default is 4 bins of 10. |
| `ROUTE name` | Begins a route, or carries on the latest one under its name as first loaded. An earlier one can't be named again. There can be 1,000. |
| `STOP address` | Adds the open route's next stop. 20,000 can be loaded in all. |
| `LETTER address` | Loads a letter for a stop. There can be 50,000. |
| `MAIL count seed [percent-flawed]` | Makes up letters for the stops so far. |
| `FLAW letter kind` | Makes a letter `unreadable`, or has it double or jam in pass 1 or 2: `double1`, `double2`, `jam1`, `jam2`. |

Once a `ROUTE` is refused while loading, no route is open, and `STOP` gets `ERR no-route` until a `ROUTE` is accepted. Stops already loaded stay, and still take letters. **A misspelt command or a line of over 1,024 bytes doesn't count as a `ROUTE`,** so stops that are sent behind `ROUT elm` still join the route that was open.

| At the machine | |
|-|-|
| `START` | Runs the feeder until `feeder-empty`, `bin-full` or `jam`, and lists new rejects and full bins. It's refused if there are more stops than bins × bins. |
| `SWEEP [bin]` | Empties one bin, or all. In pass 1 each makes a tray. In pass 2 its letters join that bin's shelf, and the `shelf` line gives the shelf's total so far. |
| `CLEAR` | Takes a jammed letter out. |
| `FEED tray [tray ...]` | Puts trays on the feeder for pass 2, and reports each that goes ahead of one from a lower bin. |
| `UNFEED tray [tray ...]` | Takes fed trays back off the feeder, if none of their letters has left it, and drops their reports. It then reports any tray that's left ahead of one from a lower bin. |
| `RERUN` | Puts the batch on the feeder for two more passes, after which it goes back into the gaps that it left. |

| With the rejects | |
|-|-|
| `REFEED letter [letter ...]` | Puts doubled or jammed rejects at the back of the feeder. It's too late once the second pass has begun, and in a rerun. |
| `KEY letter address` | Does the same for an unreadable reject, if the address is that letter's own. |
| `FILE [letter ...]` | Puts rejects of any kind into the finished mail by hand, or all of them by letter number, and gives their places. Both passes have to be over, and the batch empty. `LETTERS` then has them at `shelf-by-hand`. |

| Any time | |
|-|-|
| `PLAN` | Lists each stop's two bins, or says that there are too many stops. |
| `STATUS` | Lists the bins, waiting trays and misplaced trays, and counts the letters in each kind of place. |
| `LETTERS` | Says where each letter is. |
| `REJECTS` | Lists the rejects by letter number, each with its latest reason: `unreadable`, `doubled` or `jammed`. |
| `RESULT`, `BATCH` | Once both passes are over, lists the mail as it came out, or just the letters to run again. |
| `RESET`, `HELP` | Begins an empty exercise, or lists the commands. |

## Lines, spellings and pauses
A line is in UTF-8 and has up to 1,024 bytes, so hundreds of trays or rejects take several commands to name. A line that isn't UTF-8 gets `ERR encoding`, and is a refused `ROUTE` if that's its first word.

A line is read as if it didn't have U+00AD, U+200B, U+200E, U+200F, U+2060 or U+FEFF, which are invisible and count only toward its 1,024 bytes. In addresses and route names, U+2018 and U+2019 match a plain apostrophe, and replies keep the one that was loaded. Case and spacing don't matter either, or whether an accent is typed as a character of its own.

**Other look-alikes stay distinct,** such as a backtick and an apostrophe, a dash and a hyphen, or a Cyrillic and a Latin A. **Turkish capitals aren't matched,** so `3 Işık Sk` and `3 IŞIK SK` are different stops.

A first line has a minute to arrive, from its first byte. Once a console has sent a command, it can pause for up to an hour, even partway through a line. An hour of silence closes any connection.

A console may send commands ahead, but it has to read the replies as it goes. A last line with no ending is answered when the console closes its sending side, so a file can be piped in.

## What's proved
The compiler proves these for any mail, and whatever the console sends. They're about what happens inside the machine, and the next section says where they stop.

**Loading**
- A `ROUTE` while loading leaves the route that it names open, or none if it's refused. Short of `RESET`, no other line changes which is open. Only `STOP` adds a stop, and only to the open route.
- `LETTER` gives a letter the stop that has its address.
- The first `START` is accepted exactly when there's mail and there are at most bins × bins stops. No two stops get the same pair of bins.

**Sorting**
- If a run through both passes ends with no report of a misplaced tray, the routes come out one after another, each in the order that its stops were loaded.
- The exercise always holds exactly the letters that were loaded. At the end each is in the finished mail or among the rejects, once.
- No bin holds more than its capacity. The feeder always stops, and only because it's empty, a letter has jammed, or the next letter's bin is full.
- Until a run is finished, there's always mail to run, clear, sweep or feed.
- Finished mail can be rerun exactly when it's out of order. Just the batch is fed, which is the letters that stand where another stop's letter belongs. They fill the gaps that they left, and if the rerun has no misplaced tray, all the mail is then in order. No smaller batch could do that by filling its own gaps.

**Trays**
- A fed tray is reported as misplaced exactly when one from a lower bin is waiting, or was fed behind it. No other tray has a report, and a tray that's taken back counts as never fed. A new report names a waiting tray from the lowest bin, and the reply to `FEED` or `UNFEED` has a line for it.
- `UNFEED` is accepted exactly when it's the second pass, and each tray is named once, has been fed and still has all its letters on the feeder. It changes nothing in the bins, on the shelves, in a jam or among the rejects.
- Each tray that `UNFEED` names is waiting again, with the number, the bin and the letters that it had when it was fed, in the same order. The waiting trays stay in order of their numbers. The trays that stay on the feeder keep their letters, their order and their reports.

**Rejects**
- In the first run, the machine rejects exactly the letters that are unreadable, jam or double, and the one behind each double. A letter only doubles if another is behind it on the feeder, and a rerun rejects nothing. Each reject's reason is true.
- Short of `RESET`, a reject stays one until it's refed, keyed or filed. No reject is in the finished mail, and a letter that's still unreadable or jams is only there if it was filed.
- `REFEED` and `KEY` put just the letters named at the back of the feeder, in that order. They remove a letter's flaw exactly when that flaw got it rejected.
- Only a `KEY` with the letter's own address makes an unreadable letter readable. Until then it's never in a bin or a tray, or in the mail that the machine finishes.
- `FILE` files just the letters named, in that order, and leaves the mail in order. Each stop's filed letters go behind those that the machine sorted, which keep their order.
- Once the mail is finished and in order, a plain `FILE` is accepted if there's any reject, and leaves none. The finished mail then has every letter that was loaded, once, in order.

**Commands**
- Once sorting has begun, the commands under "At the machine" and "With the rejects" are accepted exactly when the stage and what they name allow it.
- A refused command changes nothing, except that a `ROUTE` while loading closes the open route.
- No command panics, short of running out of memory or time, or a 2^56th rerun.

## What's only tested
The proofs leave these to the tests:
- **What a reply tells you is only tested,** including its lists, places, totals and `ERR` code. The one exception is that `FEED` and `UNFEED` have a line for each new report. That no reply blames any other tray is only tested.
- How a line is read as a command is only tested, including which lines count as a `ROUTE`, and which spellings are the same address or route name.
- So is when the other commands are accepted, such as those that load routes and mail, and so are the quotas.
- The tests alone check what `SETUP` and `FLAW` store, how `MAIL` chooses its letters, and that `RESET` empties the exercise.
- They alone check that `SWEEP` and `FEED` move only what they name, in that order, and that a plain `FILE` goes by letter number.
- Which of the lowest bin's trays a report names is only tested, and so is that `UNFEED` never gives a tray a second report.
- It isn't proved that running, clearing, sweeping and feeding will finish a run in the end.
- Everything about connections is only tested, including that a pause of under an hour never costs a trainee the exercise.

`stet prove` checks the proofs, and `stet test --scripts` runs the tests. These are the main ones:
- src/console.tests sends commands at random, with invisible characters and every apostrophe, and compares every reply with a plain model that shares no code with the program. The model has every command but `MAIL` and `HELP`.
- src/trainee.tests fumbles at random, and checks from the replies that just the trays out of sequence are blamed, that `UNFEED` moves only its tray's letters, that one careful rerun still mends the order, and that `FILE` then delivers every letter.
- src/main.tests tries connections on a simulated network, with pauses drawn at random.
- test/run.stet runs a class of consoles and the largest exercises on the built server, one of which files 50,000 letters at once. Another takes back 50,000 trays.
