# Two-Pass Letter Sorter

A simulated mail sorter, for teaching holiday staff that trays have to go back in the right order. A training console connects over TCP, loads routes and made-up mail, and works the machine. Each connection has a sorter to itself.

The first pass deals the stops out over the bins in turn. Its trays are fed back lowest bin first, and the second pass then gives each bin a stretch of the walk, in order. So 4 bins can sort 16 stops, and 10 can sort 100.

    stet build
    tmp/main --listen 127.0.0.1:9000

Connect with anything that sends lines of text. There's no sign-in, and nothing is saved.

## An exercise
The console sends the lines that are marked `>`. This trainee feeds tray 2 too soon.

    > SETUP 2 3
    OK bins 2 capacity 3
    > ROUTE elm
    OK route elm
    > STOP 1 Elm St
    OK stop 1 route elm address 1 Elm St
    > STOP 3 Elm St
    OK stop 2 route elm address 3 Elm St
    > STOP 4 Elm St
    OK stop 3 route elm address 4 Elm St
    > LETTER 4 Elm St
    OK letter 1 stop 3 route elm address 4 Elm St
    > LETTER 3 Elm St
    OK letter 2 stop 2 route elm address 3 Elm St
    > LETTER 1 Elm St
    OK letter 3 stop 1 route elm address 1 Elm St
    > START
    OK feeder-empty
    > SWEEP
    tray 1 bin 1 letters 2
    tray 2 bin 2 letters 1
    second-pass trays 2
    OK swept 2
    > FEED 2 1
    misplaced tray 2 ahead-of 1
    OK feeder 3
    > START
    OK feeder-empty
    > SWEEP
    shelf bin 1 letters 2
    shelf bin 2 letters 1
    finished letters 3 batch 2
    OK swept 2
    > BATCH
    place 1 letter 2 stop 2 route elm address 3 Elm St
    place 2 letter 3 stop 1 route elm address 1 Elm St
    OK letters 3 batch 2

After `RERUN`, `START`, `SWEEP`, `FEED 1 2`, `START` and `SWEEP`, the mail is right:

    > RESULT
    place 1 letter 3 stop 1 route elm address 1 Elm St
    place 2 letter 2 stop 2 route elm address 3 Elm St
    place 3 letter 1 stop 3 route elm address 4 Elm St
    OK letters 3 batch 0

## Taking a tray back
A fed tray can be lifted off the feeder until one of its letters has left it. The trainee above could have put the slip right before the second `START`:

    > UNFEED 2
    tray 2 bin 2 letters 1
    OK feeder 2
    > FEED 2
    OK feeder 3

Taking a tray from in front of others can leave them out of sequence. They're then reported, and can be taken back too:

    > UNFEED 1
    tray 1 bin 1 letters 2
    misplaced tray 2 ahead-of 1
    OK feeder 1

## Rejects
A reject can go round again in the first pass, by `REFEED` or `KEY`. Later on it would spoil the order, so it waits until the mail is finished and in order, and is then filed by hand. Had letter 2 above been unreadable, `KEY 2 3 Elm St` would have sent it round again after the first `START`. Or, at the end:

    > REJECTS
    letter 2 unreadable stop 2 route elm address 3 Elm St
    OK rejects 1
    > FILE
    filed letter 2 place 2
    OK letters 3 rejects 0

## Commands
A command is one line of UTF-8, of up to 1,024 bytes, so hundreds of trays or rejects take several commands to name. Its reply ends with a line that begins with `OK`, or is the one line `ERR code explanation`, and then nothing has changed. `BYE reason` means that the server is closing the connection. A console may send commands ahead, but it has to read the replies as it goes.

| Before the first START | |
|-|-|
| `SETUP bins capacity` | Sets 2 to 100 bins, of 1 to 50,000 letters each. The default is 4 bins of 10. |
| `ROUTE name` | Begins a route. There can be 1,000. |
| `STOP address` | Adds the latest route's next stop. 20,000 can be loaded in all. |
| `LETTER address` | Loads a letter for a stop. There can be 50,000. |
| `MAIL count seed [percent-flawed]` | Makes up letters for the stops so far. |
| `FLAW letter kind` | Makes a letter `unreadable`, or has it double or jam in pass 1 or 2: `double1`, `double2`, `jam1`, `jam2`. |

| At the machine | |
|-|-|
| `START` | Runs the feeder until `feeder-empty`, `bin-full` or `jam`, and lists new rejects and full bins. It's refused if there are more stops than bins × bins. |
| `SWEEP [bin]` | Empties one bin, or all. In pass 1 each makes a tray, and in pass 2 its letters go to the carriers' shelves. |
| `CLEAR` | Takes a jammed letter out. |
| `FEED tray [tray ...]` | Puts trays on the feeder for pass 2, and reports those that are misplaced. |
| `UNFEED tray [tray ...]` | Takes fed trays back off the feeder, if none of their letters has left it, and drops their reports. It then reports any tray that's left ahead of one from a lower bin. |
| `RERUN` | Puts the batch on the feeder for two more passes, after which it goes back into the gaps that it left. |

| With the rejects | |
|-|-|
| `REFEED letter [letter ...]` | Puts doubled or jammed rejects at the back of the feeder. It's too late once the second pass has begun, and in a rerun. |
| `KEY letter address` | Does the same for an unreadable reject, if the address is that letter's own. |
| `FILE [letter ...]` | Puts rejects of any kind into the finished mail by hand, or all of them by letter number, and gives their places. Both passes have to be over, and the batch empty. `LETTERS` then has them at `shelf-by-hand`. |

| Any time | |
|-|-|
| `PLAN` | Lists each stop's two bins, or says that there are too many stops. |
| `STATUS` | Lists the bins, waiting trays and misplaced trays, and counts the letters in each kind of place. |
| `LETTERS` | Says where each letter is. |
| `REJECTS` | Lists the rejects by letter number, each with its latest reason: `unreadable`, `doubled` or `jammed`. |
| `RESULT`, `BATCH` | Once both passes are over, lists the mail as it came out, or just the letters to run again. |
| `RESET`, `HELP` | Begins an empty exercise, or lists the commands. |

## What's proved
These hold for any mail, and whatever the console sends. They're numbered as the rules in NOTES.md are.

1. If a run ends with no tray reported as misplaced, the routes come out one after another, each in the order that its stops were loaded. `LETTER` gives a letter the stop that has its address. Which spellings count as the same address is only tested.
2. The exercise always holds exactly the letters that were loaded, through any reruns, taking back of trays, refeeding, keying and filing. At the end each is in the finished mail or among the rejects, once. The search behind `LETTERS` and `STATUS` finds each once. The place that it gives for a letter, and the totals, are only tested.
3. The first `START` is accepted exactly when there's mail and there are at most bins × bins stops. No two stops get the same pair of bins. That `PLAN` lists those pairs is only tested.
4. A tray has a report exactly when it has been fed, and one from a lower bin is waiting or was fed behind it. A tray that's taken back counts as never fed. A new report names that tray and a waiting one from the lowest bin, and the reply to `FEED` or `UNFEED` has a line for it. Which of that bin's trays it names is only tested, and so is that `UNFEED` never gives a tray a second report.
5. Finished mail can be rerun exactly when it's out of order, and then just its batch is fed. The rerun fills every gap, and if it has no misplaced tray, all the mail is then in order. No letter of the batch could have kept its place. That `BATCH` lists those letters is only tested.
6. No bin holds more than the capacity that was set up. The feeder always stops, and the reason that it gives is true: a bin that stops it is full, and is the one for the next letter's stop.
7. The machine rejects exactly the letters that are unreadable, jam or double, and the one behind each double, and each reject's reason is true. A letter only doubles if another is behind it on the feeder. It loses its flaw exactly when it's refed or keyed after being rejected for that flaw. No reject is in the finished mail, and a letter that's still unreadable or jams is only there if it was filed.
8. Once the mail is finished and in order, which rules 1 and 5 provide for, a plain `FILE` is accepted if there's any reject, and leaves none. The finished mail then has every letter that was loaded, once, in order.
9. `REFEED` and `KEY` put just the letters named at the back of the feeder, in that order, and `FILE` files just those named, in that order. The mail is then in order, with each stop's filed letters behind those that the machine sorted, which keep their order. That a plain `FILE` goes by letter number, and the places in its reply, are only tested.
10. Short of `RESET`, a reject stays one until it's refed, keyed or filed. Only a `KEY` with the letter's own address makes an unreadable letter readable, and until then it's never in a bin or a tray, or in the mail that the machine finishes. That `REJECTS` lists the rejects is only tested.
11. Each tray that `UNFEED` names is waiting again, with the number, the bin and the letters that it had when it was fed, in the same order. The waiting trays stay in order of their numbers. The trays that stay on the feeder keep their letters, their order and their reports. The reply's `tray` lines are only tested.
12. `UNFEED` is accepted exactly when it's the second pass, and each tray is named once, has been fed and still has all its letters on the feeder. It changes nothing in the bins, on the shelves, in a jam or among the rejects.

It's also proved that the machine accepts just the commands that it's ready for, that `REFEED`, `KEY` and `FILE` are accepted exactly when the stage, the letters and the address allow, that until a run is finished there's always mail to run, clear, sweep or feed, that a refused command changes nothing, and that no command panics, short of running out of memory or time, or a 2^56th rerun.

## What's only tested
The proofs begin once a line has been parsed, and end before the reply is worded, but for the lines about misplaced trays. Beside what's named above, they leave out parsing, the wording of replies, which `ERR` a refusal gets, which rejects and full bins `START` lists, what `SETUP` and `FLAW` store, how `MAIL` chooses its letters, that `SWEEP` and `FEED` move only what they name and in that order, the quotas, and connections.

- src/console.tests sends commands at random, and compares every reply with a plain model that shares no code with the program. The model has every command but `MAIL` and `HELP`.
- src/trainee.tests fumbles at random, and checks from the replies that just the trays out of sequence are blamed, that `UNFEED` moves only its tray's letters, that one careful rerun still mends the order, and that `FILE` then delivers every letter.
- src/main.tests tries connections on a simulated network.
- test/run.stet runs a class of consoles and the largest exercises on the built server, one of which files 50,000 letters at once. Another takes back 50,000 trays.
