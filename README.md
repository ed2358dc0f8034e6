# Two-Pass Letter Sorter

A simulated mail sorter, for teaching holiday staff that trays have to go back in the right order. A training console connects over TCP, loads routes and made-up mail, and works the machine. Each connection has a sorter to itself.

The first pass deals the stops out over the bins in turn. Its trays are fed back lowest bin first, and the second pass then gives each bin a stretch of the walk, in order. So 4 bins can sort 16 stops, and 10 can sort 100.

    stet build
    tmp/main --listen 127.0.0.1:9000

Connect with anything that sends lines of text. There's no sign-in, and nothing is saved.

## An exercise
The console sends the lines that are marked `>`. This trainee feeds tray 2 too soon.

    > SETUP 2 3
    OK bins 2 capacity 3
    > ROUTE elm
    OK route elm
    > STOP 1 Elm St
    OK stop 1 route elm address 1 Elm St
    > STOP 3 Elm St
    OK stop 2 route elm address 3 Elm St
    > STOP 4 Elm St
    OK stop 3 route elm address 4 Elm St
    > LETTER 4 Elm St
    OK letter 1 stop 3 route elm address 4 Elm St
    > LETTER 3 Elm St
    OK letter 2 stop 2 route elm address 3 Elm St
    > LETTER 1 Elm St
    OK letter 3 stop 1 route elm address 1 Elm St
    > START
    OK feeder-empty
    > SWEEP
    tray 1 bin 1 letters 2
    tray 2 bin 2 letters 1
    second-pass trays 2
    OK swept 2
    > FEED 2 1
    misplaced tray 2 ahead-of 1
    OK feeder 3
    > START
    OK feeder-empty
    > SWEEP
    shelf bin 1 letters 2
    shelf bin 2 letters 1
    finished letters 3 batch 2
    OK swept 2
    > BATCH
    place 1 letter 2 stop 2 route elm address 3 Elm St
    place 2 letter 3 stop 1 route elm address 1 Elm St
    OK letters 3 batch 2

After `RERUN`, `START`, `SWEEP`, `FEED 1 2`, `START` and `SWEEP`, the mail is right:

    > RESULT
    place 1 letter 3 stop 1 route elm address 1 Elm St
    place 2 letter 2 stop 2 route elm address 3 Elm St
    place 3 letter 1 stop 3 route elm address 4 Elm St
    OK letters 3 batch 0

## Taking a tray back
A fed tray can be lifted off the feeder until one of its letters has left it. The trainee above could have put the slip right before the second `START`:

    > UNFEED 2
    tray 2 bin 2 letters 1
    OK feeder 2
    > FEED 2
    OK feeder 3

Taking a tray from in front of others can leave them out of sequence. They're then reported, and can be taken back too:

    > UNFEED 1
    tray 1 bin 1 letters 2
    misplaced tray 2 ahead-of 1
    OK feeder 1

## Rejects
A reject can go round again in the first pass, by `REFEED` or `KEY`. Later on it would spoil the order, so it waits until the mail is finished and in order, and is then filed by hand. Had letter 2 above been unreadable, `KEY 2 3 Elm St` would have sent it round again after the first `START`. Or, at the end:

    > REJECTS
    letter 2 unreadable stop 2 route elm address 3 Elm St
    OK rejects 1
    > FILE
    filed letter 2 place 2
    OK letters 3 rejects 0

## Commands
A command is one line of UTF-8, of up to 1,024 bytes, so hundreds of trays or rejects take several commands to name. Its reply ends with a line that begins with `OK`, or is the one line `ERR code explanation`, and then nothing has changed, except after a refused `ROUTE`. `BYE reason` means that the server is closing the connection. A console may send commands ahead, but it has to read the replies as it goes.

A line is read as if it didn't have U+00AD, U+200B, U+200E, U+200F, U+2060 or U+FEFF, which are invisible and count only toward its 1,024 bytes. In addresses and route names, U+2018 and U+2019 match a plain apostrophe, and replies keep the one that was loaded. Case and spacing don't matter either, or whether an accent is typed as a character of its own. **Other look-alikes stay distinct,** such as a backtick and an apostrophe, a dash and a hyphen, or a Cyrillic and a Latin A. A line that isn't UTF-8 gets `ERR encoding`, and is a refused `ROUTE` if that's its first word.

A first line has a minute to arrive. Once a console has sent a command, it can pause for up to an hour, even partway through a line. A last line with no ending is answered when the console closes its sending side, so a file can be piped in.

| Before the first START | |
|-|-|
| `SETUP bins capacity` | Sets 2 to 100 bins, of 1 to 50,000 letters each. The default is 4 bins of 10. |
| `ROUTE name` | Begins a route, or carries on the latest one under its name as first loaded. An earlier one can't be named again. There can be 1,000. |
| `STOP address` | Adds the open route's next stop. 20,000 can be loaded in all. |
| `LETTER address` | Loads a letter for a stop. There can be 50,000. |
| `MAIL count seed [percent-flawed]` | Makes up letters for the stops so far. |
| `FLAW letter kind` | Makes a letter `unreadable`, or has it double or jam in pass 1 or 2: `double1`, `double2`, `jam1`, `jam2`. |

Once a `ROUTE` is refused while loading, no route is open, and `STOP` gets `ERR no-route` until a `ROUTE` is accepted. Stops already loaded stay, and still take letters. **A misspelt command or a line of over 1,024 bytes doesn't count as a `ROUTE`,** so stops that are sent behind `ROUT elm` still join the route that was open.

| At the machine | |
|-|-|
| `START` | Runs the feeder until `feeder-empty`, `bin-full` or `jam`, and lists new rejects and full bins. It's refused if there are more stops than bins × bins. |
| `SWEEP [bin]` | Empties one bin, or all. In pass 1 each makes a tray, and in pass 2 its letters go to the carriers' shelves. |
| `CLEAR` | Takes a jammed letter out. |
| `FEED tray [tray ...]` | Puts trays on the feeder for pass 2, and reports those that are misplaced. |
| `UNFEED tray [tray ...]` | Takes fed trays back off the feeder, if none of their letters has left it, and drops their reports. It then reports any tray that's left ahead of one from a lower bin. |
| `RERUN` | Puts the batch on the feeder for two more passes, after which it goes back into the gaps that it left. |

| With the rejects | |
|-|-|
| `REFEED letter [letter ...]` | Puts doubled or jammed rejects at the back of the feeder. It's too late once the second pass has begun, and in a rerun. |
| `KEY letter address` | Does the same for an unreadable reject, if the address is that letter's own. |
| `FILE [letter ...]` | Puts rejects of any kind into the finished mail by hand, or all of them by letter number, and gives their places. Both passes have to be over, and the batch empty. `LETTERS` then has them at `shelf-by-hand`. |

| Any time | |
|-|-|
| `PLAN` | Lists each stop's two bins, or says that there are too many stops. |
| `STATUS` | Lists the bins, waiting trays and misplaced trays, and counts the letters in each kind of place. |
| `LETTERS` | Says where each letter is. |
| `REJECTS` | Lists the rejects by letter number, each with its latest reason: `unreadable`, `doubled` or `jammed`. |
| `RESULT`, `BATCH` | Once both passes are over, lists the mail as it came out, or just the letters to run again. |
| `RESET`, `HELP` | Begins an empty exercise, or lists the commands. |

## What's proved
These hold for any mail, and whatever the console sends. They're numbered as the rules in NOTES.md are.

They're about what happens in the machine. **What a reply tells you of it is only tested,** including its lists, places, totals and `ERR` code. Rule 4 has the one exception.

1. If a run ends with no report of a misplaced tray, the routes come out one after another, each in the order that its stops were loaded. `LETTER` gives a letter the stop that has its address.
2. The exercise always holds exactly the letters that were loaded. At the end each is in the finished mail or among the rejects, once.
3. The first `START` is accepted exactly when there's mail and there are at most bins × bins stops. No two stops get the same pair of bins.
4. A fed tray has a report exactly when one from a lower bin is waiting, or was fed behind it. No other tray has one, and a tray that's taken back counts as never fed. A new report names a waiting tray from the lowest bin, and the reply to `FEED` or `UNFEED` has a line for it. That no reply blames any other tray is only tested.
5. Finished mail can be rerun exactly when it's out of order. Just the batch is fed, which is the letters that stand where another stop's letter belongs. They fill the gaps that they left, and if the rerun has no misplaced tray, all the mail is then in order. No smaller batch could do that by filling its own gaps.
6. No bin holds more than the capacity. The feeder always stops, and only because it's empty, a letter has jammed, or the next letter's bin is full.
7. In the first run, the machine rejects exactly the letters that are unreadable, jam or double, and the one behind each double. A letter only doubles if another is behind it on the feeder, and a rerun rejects nothing. Each reject's reason is true. Refeeding or keying removes a letter's flaw exactly when that flaw got it rejected. No reject is in the finished mail, and a letter that's still unreadable or jams is only there if it was filed.
8. Once the mail is finished and in order, a plain `FILE` is accepted if there's any reject, and leaves none. The finished mail then has every letter that was loaded, once, in order. Until a run is finished there's always mail to run, clear, sweep or feed, but that doing so finishes the run is only tested.
9. `REFEED` and `KEY` put just the letters named at the back of the feeder, in that order. `FILE` files just those named, in that order, and leaves the mail in order. Each stop's filed letters go behind those that the machine sorted, which keep their order.
10. Short of `RESET`, a reject stays one until it's refed, keyed or filed. Only a `KEY` with the letter's own address makes an unreadable letter readable. Until then it's never in a bin or a tray, or in the mail that the machine finishes.
11. Each tray that `UNFEED` names is waiting again, with the number, the bin and the letters that it had when it was fed, in the same order. The waiting trays stay in order of their numbers. The trays that stay on the feeder keep their letters, their order and their reports.
12. `UNFEED` is accepted exactly when it's the second pass, and each tray is named once, has been fed and still has all its letters on the feeder. It changes nothing in the bins, on the shelves, in a jam or among the rejects.
13. Pauses are only tested.
14. A `ROUTE` while loading leaves the route that it names open, or none if it's refused. Short of `RESET`, no other line changes which is open. Only `STOP` adds a stop, and only to the open route. Which lines count as a `ROUTE` is only tested.
15. Which spellings are the same address is only tested.

It's also proved that:
- Once sorting has begun, the commands under "At the machine" and "With the rejects" are accepted exactly when the stage and what they name allow it.
- A refused command changes nothing, except that a `ROUTE` while loading closes the open route.
- No command panics, short of running out of memory or time, or a 2^56th rerun.

## What's only tested
Beside the replies and what's named above, the proofs leave out:
- how a line is read as a command, and which spellings count as the same address or route name
- when the other commands are accepted, such as those that load routes and mail, and the quotas
- what `SETUP` and `FLAW` store, how `MAIL` chooses its letters, and that `RESET` empties the exercise
- that `SWEEP` and `FEED` move only what they name, in that order, and that a plain `FILE` goes by letter number
- which of the lowest bin's trays a report names, and that `UNFEED` never gives a tray a second report
- connections

These are the main tests:
- src/console.tests sends commands at random, with invisible characters and every apostrophe, and compares every reply with a plain model that shares no code with the program. The model has every command but `MAIL` and `HELP`.
- src/trainee.tests fumbles at random, and checks from the replies that just the trays out of sequence are blamed, that `UNFEED` moves only its tray's letters, that one careful rerun still mends the order, and that `FILE` then delivers every letter.
- src/main.tests tries connections on a simulated network, with pauses drawn at random.
- test/run.stet runs a class of consoles and the largest exercises on the built server, one of which files 50,000 letters at once. Another takes back 50,000 trays.
